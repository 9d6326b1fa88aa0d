fn job(file: FileId, work: Work) -> Job { Job { file, work, order_size: 20, pieces_before: 0 } }

test "each build is timed from when a core is free for it" {
  began = Clock.monotonic()
  var processor = Processor.new(100, 2)
  for id in 0..4 { processor.add_job(job(id, 4000)) }

  processor.start_timers(0, began)
  processor.remove_job(1)
  processor.start_timers(0, began + 4s)
  for (seconds, late) in [(5, ""), (6, "0"), (9, "0"), (10, "02"), (99, "02")] {
    _ = processor.check_timers(began + seconds * 1s)
    expect processor.jobs.files()
        .filter(id => processor.timing.is_late(id))
        .map(id => "{id}")
        .join("")
      == late
  }
}

test "a build keeps its speed once it has its order and a core, even if it has no timer yet" {
  now = Clock.monotonic()
  var processor = Processor.new(100, 2)
  for id in 0..4 {
    processor.add_job(Job { ..job(id, 1000), pieces_before: id / 2 })
  }

  // The third starts when the first ends, if its order has arrived. The fourth starts too late.
  (pieces_answered, third_time) = each((1, 1_000_000), (0, 4_000_000))
  processor.start_timers(0, now)
  processor.remove_job(0)
  processor.remove_job(1)
  expect processor.record_build(1000, 4s, pieces_answered)
  for _ in 0..2 {
    expect processor.timing.time_left(2, 1000, now) == third_time
    expect processor.timing.time_left(3, 1000, now) == 4_000_000
    processor.start_timers(1, now)
  }
}

test "a running build follows a higher measured speed, and never a lower one after that" {
  now = Clock.monotonic()
  var processor = Processor.new(100, 2)
  processor.add_job(job(0, 8000))
  processor.start_timers(0, now)
  for (elapsed, seconds_left) in [(8s, 8), (4s, 8), (1s, 4), (8s, 4)] {
    expect processor.record_build(2000, elapsed, 0) and not processor.check_timers(now)
    expect processor.timing.time_left(0, 8000, now) == seconds_left * 1_000_000
  }
}

type BuildingSpeed = Int where 1 <= it <= 1_000_000

// Each change comes when some 256ths of the remaining work have been done.
test "a build is timed by the work that it has left, however its speed changes" (
  work: Work,
  first_speed: BuildingSpeed,
  changes: List<(u8, BuildingSpeed)>,
) {
  began = Clock.monotonic()
  var processor = Processor.new(first_speed, 1), now = began
  processor.add_job(job(0, work))
  processor.start_timers(0, began)

  // These are in microseconds at a speed of 1. An estimate may be rounded up once at each speed.
  var work_left: Int = work * 100_000, rounding: Int = first_speed
  for (share, speed) in changes {
    micros = work_left * Int(share) / 256 / processor.speed()
    work_left -= micros * processor.speed()
    now += micros * 1us
    rounding += speed

    processor.set_speed(speed)
    expect not processor.check_timers(now)
    estimate = processor.timing.time_left(0, work, now) else panic("it builds")
    expect work_left <= estimate * speed < work_left + rounding
  }

  expected = now - began + (processor.timing.time_left(0, work, now) else panic("it builds")) * 1us
  late_at = began + expected + expected / 4 + 1s
  expect not processor.check_timers(late_at - 1us) and processor.check_timers(late_at)
}
