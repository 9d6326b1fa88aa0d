type FewCores = Int where 1 <= it <= 5

test "each build starts as soon as it's next, its inputs are there and a core is free" (
  core_count: FewCores,
  running: List<u8>,
  builds: List<(u8, u8)>,
) {
  var timetable = Timetable.new(core_count), ends = List<Int>(), now = 0
  for at, time_left in running {
    ends.push(time_left)
    expect timetable.add(0, time_left, at >= core_count) == time_left
  }

  for (ready_at, build_time) in builds {
    while now < ready_at or ends.count(end => end > now) >= core_count { now += 1 }

    ends.push(now + build_time)
    expect timetable.add(ready_at, build_time, false) == now + build_time
    expect timetable.done_at == ends.max()
  }
}
