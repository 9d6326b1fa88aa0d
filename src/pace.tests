test "the speed follows the builds, but changes at most fourfold at once" {
  (elapsed, speed) = each((12500ms, 100), (20s, 50), (5s, 200), (1h, 25), (0s, 400))
  var pace = Pace.new(100)
  expect pace.record(10_000, elapsed) == (speed != 100)
  expect pace.speed == speed
}

test "short builds that are all slow add up, even after a long good run" {
  var pace = Pace.new(100)
  for _ in 0..10_000 { expect not pace.record(100, 100ms) }
  for _ in 0..2 { expect not pace.record(100, 300ms) }

  expect pace.record(100, 300ms) and pace.speed == 33
}

test "a workstation that builds never slows to nothing" (reports: List<(u16, Duration?)>) {
  var pace = Pace.new(3)
  for (work, elapsed) in reports {
    if elapsed is some(time) { _ = pace.record(work, time.abs()) } else { pace.halve() }
    expect pace.speed >= 1
  }
}
