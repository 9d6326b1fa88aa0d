type FewCores = Int where 1 <= it <= 5

test "each build starts as soon as it's next, its inputs are there and a core is free" (
  core_count: FewCores,
  builds: List<(u8, u8)>,
) {
  var timetable = Timetable.new(core_count), ends = List<Int>(), now = 0
  for (ready_at, build_time) in builds {
    while now < ready_at or ends.count(end => end > now) >= core_count { now += 1 }

    ends.push(now + build_time)
    expect timetable.add(ready_at, build_time) == now + build_time
    expect timetable.done_at == ends.max()
  }
}
