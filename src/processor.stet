// The build side of a session: which build to offer next, which have been ordered, and whether the
// running ones are late.
part lookahead

import ./backlog { Backlog, Candidate, has_no_candidate }
import ./catalog { Catalog, FileId }
import ./jobs { Job, Jobs, has_orders_within, is_ordered }
import ./link { Link }
import ./pace { BuildSpeed, Pace, build_time }
import ./recipes { Work }
import ./schedule { CoreCount, Micros, Turn }

// A build is late once it has taken a quarter longer than expected, and this much more.
const grace = 1s

data Timer {
  started_at: MonotonicTime,
  ends_at: MonotonicTime,  // if the build goes on at `speed`
  speed: BuildSpeed,
  check_at: MonotonicTime,
  is_late: Bool = false,
}

fn Timer.new(started_at: MonotonicTime, ends_at: MonotonicTime, speed: BuildSpeed) -> Timer {
  Timer { started_at, ends_at, speed, check_at: ends_at + (ends_at - started_at) / 4 + grace }
}

// A new speed only applies to the work that's left, so an overdue build stays overdue.
fn Timer.follow_speed(edit self, speed: BuildSpeed, now: MonotonicTime) {
  claim if speed >= old @speed { @ends_at <= old @ends_at and @speed <= speed }

  if speed == @speed or speed == 0 or now >= @ends_at { return }
  time_left = ((@ends_at - now).micros() * @speed).ceil_div(speed) * 1us
  self = Timer.new(@started_at, now + time_left, speed)
}

pub type Processor {
  pub readonly pace: Pace,
  pub core_count: CoreCount,
  pub backlog: Backlog = Backlog.new(),
  pub readonly jobs: Jobs = Jobs.new(),
  timers: Map<FileId, Timer> = Map(),  // for the jobs that are running

  // For each job that was under way when other builds changed the pace, its speed before that.
  kept_speeds: Map<FileId, BuildSpeed> = Map(),
}
  // No kept speed outlasts `speed 0`.
  claim every _, speed in @kept_speeds { speed == 0 or @pace.speed > 0 }

  // Only a build that has a timer can be late, and only `start_timers` starts or restarts one.
  claim every method except [start_timers] {
    every id, timer in @timers { (old @timers).get(id)?.started_at == timer.started_at }
  }

// No build that's being timed is expected to end later than it was, now or at the next check,
// unless it was yet to follow a lower speed that the workstation said.
pub spec fn expects_no_longer(was: Processor, now: Processor) -> Bool {
  every id, timer in now.timers {
    if was.timers.get(id) is some(earlier) {
      if earlier.speed <= was.speed_of(id) {
        timer.ends_at <= earlier.ends_at and timer.speed <= now.speed_of(id)
      }
    } else {
      timer.speed == now.speed_of(id)
    }
  }
}

// Each timer that's left is as it was, and the speed that it's to follow is no lower.
spec fn slows_no_timer(was: Processor, now: Processor) -> Bool {
  every id, timer in now.timers {
    was.timers.get(id) == timer and now.speed_of(id) >= was.speed_of(id)
  }
}

// The build is running, behind enough others to fill the cores.
pub spec fn is_surplus(processor: Processor, id: FileId) -> Bool {
  processor.timers.has(id) and any at in processor.core_count..processor.jobs.count() {
    processor.jobs.queue[at].file == id
  }
}

pub spec fn can_time_build(processor: Processor, pieces_answered: Int) -> Bool {
  processor.jobs.count() > 0
    and processor.speed() > 0
    and has_orders_within(processor.jobs, pieces_answered)
}

// A processor that builds, and has fewer orders than cores, has tried all of its candidates.
pub spec fn has_nothing_to_start(processor: Processor) -> Bool {
  if has_free_core(processor) { has_no_candidate(processor.backlog) }
}

pub spec fn has_free_core(processor: Processor) -> Bool {
  processor.speed() > 0 and processor.jobs.count() < processor.core_count
}

pub fn Processor.new(speed: BuildSpeed, core_count: CoreCount) -> Processor {
  Processor { pace: Pace.new(speed), core_count }
}

pub fn Processor.is_idle(self) -> Bool { @jobs.count() == 0 }

pub fn Processor.speed(self) -> BuildSpeed { @pace.speed }

// If builds only run one at a time, their order makes no difference to a plan, so there are none
// unless it's to prefer them.
pub fn Processor.turns(self, is_preferred: Bool) -> Map<FileId, Turn> {
  claim every id, turn in result {
    if turn.is_surplus { is_surplus(self, id) }
  }

  var turns = Map<FileId, Turn>()
  if @core_count == 1 and @timers.size <= 1 and not is_preferred { return turns }
  for position, job in @jobs.queue {
    turns[job.file] = Turn {
      position,
      is_surplus: position >= @core_count and @timers.has(job.file),
    }
  }

  turns
}

// What the workstation says applies to every build, even one that's running.
pub fn Processor.set_speed(edit self, speed: BuildSpeed) {
  (@pace, @kept_speeds) = (Pace.new(speed), Map())
}

fn expected_speed(pace: Pace, kept_speed: BuildSpeed?) -> BuildSpeed {
  max(pace.speed, kept_speed else 0)
}

fn Processor.speed_of(self, id: FileId) -> BuildSpeed {
  expected_speed(@pace, @kept_speeds.get(id))
}

// A hiccup looks just like a slow machine, so the builds that are under way keep their speed when
// the pace is measured again. One that has its order and a core may be yet to get its timer.
fn Processor.keep_speeds(edit self, busy_count: Size, pieces_answered: Size) {
  claim every id, _ in @timers { @kept_speeds.get(id) == (old self).speed_of(id) }

  var files = @timers.keys()
  for at in 0..min(busy_count, @jobs.count()) {
    if pieces_answered >= @jobs.queue[at].pieces_before { files.push(@jobs.queue[at].file) }
  }

  for at, file in files {
    invariant every id: FileId { @speed_of(id) == (old self).speed_of(id) }
    invariant every id in files[..at] { @kept_speeds.get(id) == (old self).speed_of(id) }

    @kept_speeds[file] = @speed_of(file)
  }
}

// Takes the time of a job that has just been removed, and returns true if the pace changes. The
// build that gets its core hadn't started, so it follows the new pace.
pub fn Processor.record_build(
  edit self,
  work: Work,
  elapsed: Duration,
  pieces_answered: Size,
) -> Bool {
  claim slows_no_timer(old self, self)

  var pace = copy @pace
  has_changed = pace.record(work, elapsed)
  if has_changed { @keep_speeds(@core_count - 1, pieces_answered) }
  @pace = pace
  has_changed
}

// Call this before late builds are canceled.
pub fn Processor.record_abandoned(edit self, pieces_answered: Size) {
  claim slows_no_timer(old self, self)

  @keep_speeds(@core_count, pieces_answered)
  @pace.record_abandoned()
}

// A late build is taken to be half done, so the longer it runs, the better a download looks.
pub fn Processor.time_left(self, id: FileId, work: Work, now: MonotonicTime) -> Micros? {
  whole = try build_time(work, @speed_of(id))
  timer = @timers.get(id) else return whole
  (if timer.is_late { now - timer.started_at } else { max(timer.ends_at - now, 0s) }).micros()
}

// The caller passes the candidate on to `add_job` or `Backlog.block`.
pub fn Processor.next_candidate(edit self, catalog: Catalog, link: Link) -> Candidate? {
  claim if result is none { has_nothing_to_start(self) }

  if @has_room(catalog, link, try @backlog.peek()) { @backlog.pop() } else { none }
}

pub fn Processor.unblock(edit self, verified_input: FileId) {
  @backlog.unblock(verified_input, @core_count)
}

pub fn Processor.add_job(edit self, job: Job) { @jobs.add(job) }

pub fn Processor.remove_job(edit self, file: FileId) {
  claim slows_no_timer(old self, self)

  @timers.swap_remove(file)
  @kept_speeds.swap_remove(file)
  @jobs.remove(file)
}

// The cancels go behind `pieces_before` pieces.
pub fn Processor.cancel_jobs(edit self, files: Set<FileId>, pieces_before: Size) {
  claim every id: FileId {
    is_ordered(@jobs, id) == (not files.has(id) and is_ordered(old @jobs, id))
  }

  claim files.is_empty() or @jobs.pieces_before_cancel == pieces_before
  claim slows_no_timer(old self, self)

  if files.is_empty() { return }
  @timers.retain((id, _) => not files.has(id))
  @kept_speeds.retain((id, _) => not files.has(id))
  @jobs.cancel(files, pieces_before)
}

pub fn Processor.is_late(self, file: FileId) -> Bool { @timers.get(file)?.is_late == true }

// Starts timing each job that has a core once its order has arrived, so that neither a wait for a
// core nor a slow link is taken for a slow build.
pub fn Processor.start_timers(edit self, pieces_answered: Size, now: MonotonicTime) {
  claim if can_time_build(old self, pieces_answered) { @timers.size > 0 }
  claim expects_no_longer(old self, self)

  // A new timer starts now, for a build that has too few ahead of it to fill the cores.
  claim every id, timer in @timers {
    (old @timers).get(id) == timer
      or (timer.started_at == now
        and not timer.is_late
        and any at, job in @jobs.queue { job.file == id and at < @core_count })
  }

  if pieces_answered < @jobs.pieces_before_cancel { return }
  for at in 0..min(@core_count, @jobs.count()) {
    invariant every id, timer in old @timers { @timers.get(id) == timer }
    invariant expects_no_longer(old self, self)

    job = @jobs.queue[at]
    if @timers.has(job.file) or pieces_answered < job.pieces_before { continue }
    speed = @speed_of(job.file)
    expected = (build_time(job.work, speed) else return) * 1us
    @timers[job.file] = Timer.new(now, now + expected, speed)
  }
}

pub fn Processor.next_check(self) -> MonotonicTime? {
  claim (result is none) == (@timers.size == 0)

  @timers.map((_, timer) => timer.check_at).min()
}

// The workstation may have lowered its number of cores before the latest orders reached it, and
// then those builds are waiting. So a surplus one is only taken to be running if it has had its
// grace.
fn Processor.follow_core_count(edit self, now: MonotonicTime) {
  claim slows_no_timer(old self, self)

  timed_count = @timers.size  // The jobs that are timed are the first ones.
  for at in @core_count..timed_count {
    file = @jobs.queue[at].file
    if @timers.get(file) is some(timer) and now - timer.started_at < grace {
      @timers.swap_remove(file)
    }
  }
}

// Brings the timers up to date with the speed and the number of cores. Returns true when a running
// build becomes late, and again whenever it has run half as long more.
pub fn Processor.check_timers(edit self, now: MonotonicTime) -> Bool {
  claim expects_no_longer(old self, self)

  @follow_core_count(now)
  var is_any_due = false
  for id, edit timer in @timers {
    timer.follow_speed(expected_speed(@pace, @kept_speeds.get(id)), now)
    if now < timer.check_at { continue }
    timer.is_late = true
    timer.check_at = now + (now - timer.started_at) / 2
    is_any_due = true
  }

  is_any_due
}
