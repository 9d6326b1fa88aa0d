// When one running build should end, and whether it's late. It's told the build's speed.
import ./pace { BuildSpeed }
import ./schedule { Micros }

// A build is late once it has taken a quarter longer than expected, and this much more.
pub const grace = 1s

pub type Timer {
  pub readonly started_at: MonotonicTime,
  pub readonly ends_at: MonotonicTime,
  pub readonly check_at: MonotonicTime,
  pub readonly is_late: Bool = false,

  // What the time left was divided by. It's only kept so that `rescale` can undo that.
  divisor: BuildSpeed,
}

pub spec fn scaled_for(timer: Timer) -> BuildSpeed { timer.divisor }

pub fn Timer.new(started_at: MonotonicTime, ends_at: MonotonicTime, speed: BuildSpeed) -> Timer {
  check_at = ends_at + (ends_at - started_at) / 4 + grace
  Timer { started_at, ends_at, check_at, divisor: speed }
}

// A new speed only applies to the work that's left, so an overdue build stays overdue.
pub fn Timer.rescale(edit self, speed: BuildSpeed, now: MonotonicTime) {
  claim if speed >= old @divisor { @ends_at <= old @ends_at and @divisor <= speed }

  if speed == @divisor or speed == 0 or now >= @ends_at { return }
  time_left = ((@ends_at - now).micros() * @divisor).ceil_div(speed) * 1us
  self = Timer.new(@started_at, now + time_left, speed)
}

// Returns true when the build becomes late, and again whenever it has run half as long more.
pub fn Timer.check(edit self, now: MonotonicTime) -> Bool {
  if now < @check_at { return false }
  @is_late = true
  @check_at = now + (now - @started_at) / 2
  true
}

// A late build is taken to be half done, so the longer it runs, the better a download looks.
pub fn Timer.time_left(self, now: MonotonicTime) -> Micros {
  (if @is_late { now - @started_at } else { max(@ends_at - now, 0s) }).micros()
}
