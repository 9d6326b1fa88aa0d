// The build side of a session. It keeps the backlog of planned builds, the jobs that have been
// ordered and their timing in step with each other.
part lookahead

import ./backlog { Backlog, Candidate, has_no_candidate }
import ./catalog { Catalog, FileId }
import ./jobs { Job, Jobs, is_ordered }
import ./link { Link }
import ./pace { BuildSpeed, build_time }
import ./recipes { Work }
import ./schedule { CoreCount, Micros, Turn }
import ./timing {
  Timing, can_time, expects_no_longer, only_times_running, slows_no_timer, starts_no_timer,
}

pub type Processor {
  pub core_count: CoreCount,
  pub readonly backlog: Backlog = Backlog.new(),
  pub readonly jobs: Jobs = Jobs.new(),
  pub readonly timing: Timing,
}
  claim every method except [follow] { @backlog.planned == old @backlog.planned }
  claim every method except [start_timers] { starts_no_timer(old @timing, @timing) }

// The build is running, behind enough others to fill the cores.
pub spec fn is_surplus(processor: Processor, id: FileId) -> Bool {
  processor.timing.timers.has(id) and any at in processor.core_count..processor.jobs.count() {
    processor.jobs.queue[at].file == id
  }
}

pub spec fn can_time_build(processor: Processor, pieces_answered: Int) -> Bool {
  can_time(processor.timing, processor.jobs, pieces_answered)
}

// A processor that builds, and has fewer orders than cores, has tried all of its candidates.
pub spec fn has_nothing_to_start(processor: Processor) -> Bool {
  if has_free_core(processor) { has_no_candidate(processor.backlog) }
}

pub spec fn has_free_core(processor: Processor) -> Bool {
  processor.speed() > 0 and processor.jobs.count() < processor.core_count
}

pub fn Processor.new(speed: BuildSpeed, core_count: CoreCount) -> Processor {
  Processor { core_count, timing: Timing.new(speed) }
}

pub fn Processor.is_idle(self) -> Bool { @jobs.count() == 0 }

// The speed of a build that hasn't started.
pub fn Processor.speed(self) -> BuildSpeed { @timing.pace.speed }

pub fn Processor.set_speed(edit self, speed: BuildSpeed) { @timing.set_speed(speed) }

pub fn Processor.runs_one_at_a_time(self) -> Bool { @core_count == 1 and @timing.timers.size <= 1 }

// Where each ordered build stands in the workstation's queue.
pub fn Processor.turns(self) -> Map<FileId, Turn> {
  claim every id, turn in result {
    if turn.is_surplus { is_surplus(self, id) }
  }

  var turns = Map<FileId, Turn>()
  for position, job in @jobs.queue {
    turns[job.file] = Turn {
      position,
      is_surplus: position >= @core_count and @timing.timers.has(job.file),
    }
  }

  turns
}

// Replaces the planned builds. Those that have been ordered stay until they end.
pub fn Processor.follow(edit self, builds: [FileId], urgent: Set<FileId>) {
  @backlog.follow(builds, urgent)
}

// The caller passes the candidate on to `add_job` or `block`.
pub fn Processor.next_candidate(edit self, catalog: Catalog, link: Link) -> Candidate? {
  claim if result is none { has_nothing_to_start(self) }

  if @has_room(catalog, link, try @backlog.peek()) { @backlog.pop() } else { none }
}

pub fn Processor.block(edit self, candidate: Candidate, missing_input: FileId) {
  proved require @backlog.planned.has(candidate.file)

  @backlog.block(candidate, missing_input)
}

pub fn Processor.unblock(edit self, verified_input: FileId) {
  @backlog.unblock(verified_input, @core_count)
}

pub fn Processor.add_job(edit self, job: Job) { @jobs.add(job) }

pub fn Processor.remove_job(edit self, file: FileId) {
  claim slows_no_timer(old @timing, @timing)

  @timing.forget(file)
  @jobs.remove(file)
}

// Takes the time of a job that has just been removed, and returns true if the pace changes. The
// build that gets its core hadn't started, so it follows the new pace.
pub fn Processor.record_build(
  edit self,
  work: Work,
  elapsed: Duration,
  pieces_answered: Size,
) -> Bool {
  claim slows_no_timer(old @timing, @timing)

  @timing.record_build(work, elapsed, @jobs, @core_count - 1, pieces_answered)
}

// The cancels go behind `pieces_before` pieces.
pub fn Processor.cancel_jobs(edit self, files: Set<FileId>, pieces_before: Size) {
  claim every id: FileId {
    is_ordered(@jobs, id) == (not files.has(id) and is_ordered(old @jobs, id))
  }

  claim files.is_empty() or @jobs.pieces_before_cancel == pieces_before
  claim slows_no_timer(old @timing, @timing)

  if files.is_empty() { return }
  @timing.forget_all(files)
  @jobs.cancel(files, pieces_before)
}

// Cancels the jobs that a new plan lacks. If any of them is late, it halves the pace and returns
// true. The builds that get their cores hadn't started, so they follow the new pace.
pub fn Processor.cancel_unplanned(edit self, files: Set<FileId>, link: Link) -> Bool {
  claim slows_no_timer(old @timing, @timing)

  is_any_late = files.any(id => @timing.is_late(id))
  if is_any_late { @timing.halve_pace(@jobs, @core_count, link.total_answered) }
  @cancel_jobs(files, link.total_sent())
  is_any_late
}

pub fn Processor.start_timers(edit self, pieces_answered: Size, now: MonotonicTime) {
  claim if can_time_build(old self, pieces_answered) { @timing.timers.size > 0 }
  claim expects_no_longer(old @timing, @timing)
  claim only_times_running(old @timing, @timing, @jobs, @core_count, now)

  @timing.start_timers(@jobs, @core_count, pieces_answered, now)
}

// Returns true if a late build calls for a new plan.
pub fn Processor.check_timers(edit self, now: MonotonicTime) -> Bool {
  claim expects_no_longer(old @timing, @timing)

  @timing.check_timers(@jobs, @core_count, now)
}
