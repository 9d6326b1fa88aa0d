// How quickly each build is taken to run, and a timer for each one that's running.
import ./catalog { FileId }
import ./jobs { Jobs, has_orders_within }
import ./pace { BuildSpeed, Pace, build_time }
import ./recipes { Work }
import ./schedule { CoreCount, Micros }
import ./timer { Timer, grace, scaled_for }

pub type Timing {
  pub readonly pace: Pace,
  pub readonly timers: Map<FileId, Timer> = Map(),

  // A build that's running when the pace changes gets a floor, below which no pace can slow it.
  floors: Map<FileId, BuildSpeed> = Map(),
}
  // No floor outlasts `speed 0`.
  claim every _, floor in @floors { floor == 0 or @pace.speed > 0 }

  // Only a build that has a timer can be late, and only `start_timers` starts or restarts one.
  claim every method except [start_timers] { starts_no_timer(old self, self) }

pub spec fn starts_no_timer(was: Timing, now: Timing) -> Bool {
  every id, timer in now.timers { was.timers.get(id)?.started_at == timer.started_at }
}

// No build that's being timed is expected to end later than it was, now or at the next check,
// unless it was yet to follow a lower speed that the workstation said.
pub spec fn expects_no_longer(was: Timing, now: Timing) -> Bool {
  every id, timer in now.timers {
    if was.timers.get(id) is some(earlier) {
      if scaled_for(earlier) <= was.speed_of(id) {
        timer.ends_at <= earlier.ends_at and scaled_for(timer) <= now.speed_of(id)
      }
    } else {
      scaled_for(timer) == now.speed_of(id)
    }
  }
}

// Each timer that's left is as it was, and the speed that it's to follow is no lower.
pub spec fn slows_no_timer(was: Timing, now: Timing) -> Bool {
  every id, timer in now.timers {
    was.timers.get(id) == timer and now.speed_of(id) >= was.speed_of(id)
  }
}

pub fn Timing.new(speed: BuildSpeed) -> Timing { Timing { pace: Pace.new(speed) } }

fn speed_above(floor: BuildSpeed?, pace: Pace) -> BuildSpeed { max(pace.speed, floor else 0) }

// The speed of any build, running or not. Its timer is rescaled to this at each check.
fn Timing.speed_of(self, id: FileId) -> BuildSpeed { speed_above(@floors.get(id), @pace) }

pub fn Timing.time_left(self, id: FileId, work: Work, now: MonotonicTime) -> Micros? {
  whole = try build_time(work, @speed_of(id))
  if @timers.get(id) is some(timer) { timer.time_left(now) } else { whole }
}

pub fn Timing.is_late(self, id: FileId) -> Bool { @timers.get(id)?.is_late == true }

// What the workstation says applies to every build, even one that's running.
pub fn Timing.set_speed(edit self, speed: BuildSpeed) {
  (@pace, @floors) = (Pace.new(speed), Map())
}

// A hiccup looks just like a slow machine, so the builds that are running aren't slowed when the
// pace changes. One that has its order and a busy core is running, even if it has no timer yet.
fn Timing.set_floors(edit self, jobs: Jobs, busy_count: Size, pieces_answered: Size) {
  claim every id, _ in @timers { @floors.get(id) == (old self).speed_of(id) }

  var files = @timers.keys()
  for at in 0..min(busy_count, jobs.count()) {
    if pieces_answered >= jobs.queue[at].pieces_before { files.push(jobs.queue[at].file) }
  }

  for at, file in files {
    invariant every id: FileId { @speed_of(id) == (old self).speed_of(id) }
    invariant every id in files[..at] { @floors.get(id) == (old self).speed_of(id) }

    @floors[file] = @speed_of(file)
  }
}

// Takes the time of a build that has ended, and returns true if the pace changes. The first
// `busy_count` jobs have cores.
pub fn Timing.record_build(
  edit self,
  work: Work,
  elapsed: Duration,
  jobs: Jobs,
  busy_count: Size,
  pieces_answered: Size,
) -> Bool {
  claim slows_no_timer(old self, self)

  var pace = copy @pace
  has_changed = pace.record(work, elapsed)
  if has_changed { @set_floors(jobs, busy_count, pieces_answered) }
  @pace = pace
  has_changed
}

pub fn Timing.halve_pace(edit self, jobs: Jobs, busy_count: Size, pieces_answered: Size) {
  claim slows_no_timer(old self, self)

  @set_floors(jobs, busy_count, pieces_answered)
  @pace.halve()
}

pub fn Timing.forget(edit self, id: FileId) {
  claim slows_no_timer(old self, self)

  @timers.swap_remove(id)
  @floors.swap_remove(id)
}

pub fn Timing.forget_all(edit self, files: Set<FileId>) {
  claim slows_no_timer(old self, self)

  @timers.retain((id, _) => not files.has(id))
  @floors.retain((id, _) => not files.has(id))
}

pub spec fn can_time(timing: Timing, jobs: Jobs, pieces_answered: Int) -> Bool {
  jobs.count() > 0 and timing.pace.speed > 0 and has_orders_within(jobs, pieces_answered)
}

// Starts timing each job that has a core once its order has arrived, so that neither a wait for a
// core nor a slow link is taken for a slow build.
pub fn Timing.start_timers(
  edit self,
  jobs: Jobs,
  core_count: CoreCount,
  pieces_answered: Size,
  now: MonotonicTime,
) {
  claim if can_time(old self, jobs, pieces_answered) { @timers.size > 0 }
  claim expects_no_longer(old self, self)
  claim only_times_running(old self, self, jobs, core_count, now)

  if pieces_answered < jobs.pieces_before_cancel { return }
  for at in 0..min(core_count, jobs.count()) {
    invariant every id, timer in old @timers { @timers.get(id) == timer }
    invariant expects_no_longer(old self, self)

    job = jobs.queue[at]
    if @timers.has(job.file) or pieces_answered < job.pieces_before { continue }
    speed = @speed_of(job.file)
    expected = (build_time(job.work, speed) else return) * 1us
    @timers[job.file] = Timer.new(now, now + expected, speed)
  }
}

// Each new timer starts at `moment`, for a build that has too few ahead of it to fill the cores.
pub spec fn only_times_running(
  was: Timing,
  now: Timing,
  jobs: Jobs,
  core_count: CoreCount,
  moment: MonotonicTime,
) -> Bool {
  every id, timer in now.timers {
    was.timers.get(id) == timer
      or (timer.started_at == moment
        and not timer.is_late
        and any at, job in jobs.queue { job.file == id and at < core_count })
  }
}

pub fn Timing.next_check(self) -> MonotonicTime? {
  claim (result is none) == (@timers.size == 0)

  @timers.map((_, timer) => timer.check_at).min()
}

// The workstation may have lowered its number of cores before the latest orders reached it, and
// then those builds are waiting. So a surplus one is only taken to be running if it has had its
// grace.
fn Timing.follow_core_count(edit self, jobs: Jobs, core_count: CoreCount, now: MonotonicTime) {
  claim slows_no_timer(old self, self)

  timed_count = @timers.size  // The jobs that are timed are the first ones.
  for at in core_count..timed_count {
    file = jobs.queue[at].file
    if @timers.get(file) is some(timer) and now - timer.started_at < grace {
      @timers.swap_remove(file)
    }
  }
}

// Brings the timers up to date with the speeds and the number of cores. Returns true if a late
// build calls for a new plan.
pub fn Timing.check_timers(
  edit self,
  jobs: Jobs,
  core_count: CoreCount,
  now: MonotonicTime,
) -> Bool {
  claim expects_no_longer(old self, self)

  @follow_core_count(jobs, core_count, now)
  var is_any_due = false
  for id, edit timer in @timers {
    timer.rescale(speed_above(@floors.get(id), @pace), now)
    if timer.check(now) { is_any_due = true }
  }

  is_any_due
}
