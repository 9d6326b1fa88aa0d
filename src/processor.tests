// Offers 1,000 builds of this size, and returns how many are ordered before any ends.
fn ordered_count(speed: BuildSpeed, work: Work) -> Size {
  var processor = Processor.new(speed)
  processor.follow(List.filled_by(1000, id => id))
  while processor.next_candidate() is some(id) { processor.add_job(id, work, 0) }

  processor.ordered_files().size
}

// About a second of builds wait behind the running one, up to 256 in all.
test ordered_count {
  100, 5000 => 2
  100, 100  => 11
  100, 1    => 256
  0, 100    => 0
}

type BuildingSpeed = Int where 1 <= it <= 1_000_000

// Each change comes when some 256ths of the remaining work have been done.
test "a build is timed by the work that it has left, however its speed changes" (
  work: Work,
  first_speed: BuildingSpeed,
  changes: List<(u8, BuildingSpeed)>,
) {
  began = Clock.monotonic()
  var processor = Processor.new(first_speed), now = began
  processor.add_job(0, work, 0)
  processor.start_timer(0, began)

  // These are in microseconds at a speed of 1. An estimate may be rounded up once at each speed.
  var work_left: Int = work * 100_000, rounding: Int = first_speed
  for (share, speed) in changes {
    micros = work_left * Int(share) / 256 / processor.pace.speed
    work_left -= micros * processor.pace.speed
    now += micros * 1us
    rounding += speed

    processor.pace = Pace.new(speed)
    expect not processor.check_timer(now)
    estimate = processor.time_left(0, work, now) else panic("it builds")
    expect work_left <= estimate * speed < work_left + rounding
  }

  expected = now - began + (processor.time_left(0, work, now) else panic("it builds")) * 1us
  late_at = began + expected + expected / 4 + 1s
  expect not processor.check_timer(late_at - 1us) and processor.check_timer(late_at)
}
