// Reorders a schedule for several cores. On one, the order of builds that are ready makes no
// difference. On several, a long build or a chain that starts late runs on alone at the end.
import ./schedule { ItemId, Micros, Problem, Schedule }
import ./timetable { Timetable }

pub fn spread(problem: Problem, outline: Schedule) -> Schedule {
  due_times = find_due_times(problem, outline)
  order_builds(problem, order_downloads(problem, outline, due_times), outline.builds, due_times)
}

// When each item should be started, to leave twice the time of the longest chain of builds that
// begins with it or waits for it. The margin is for other inputs, and for waits for a core.
fn find_due_times(problem: Problem, outline: Schedule) -> List<Int> {
  link_load = outline.downloads.sum(id => problem.items[id].download_time)
  core_load = outline.builds.sum(id => problem.build_time(id)) / problem.core_count
  var times = List<Int>.filled(problem.items.size, max(link_load, core_load))
  for _, id in reverse outline.builds {
    times[id] -= 2 * problem.build_time(id)
    for input in problem.items[id].inputs { times[input] = min(times[input], times[id]) }
  }

  times
}

// Brings a download forward if it would start after it's due.
fn order_downloads(problem: Problem, outline: Schedule, due_times: [Int]) -> List<ItemId> {
  var starts = List.filled(problem.items.size, 0), link_free_at = 0
  for id in outline.downloads {
    starts[id] = min(link_free_at, due_times[id])
    link_free_at += problem.items[id].download_time
  }

  var downloads = copy outline.downloads
  downloads.sort_by_int(id => starts[id])
  downloads
}

// A build in a queue, where the lowest key is first.
data Entry { key: Int, id: ItemId }

fn is_ahead(a: Entry, b: Entry) -> Bool { a.key < b.key or (a.key == b.key and a.id < b.id) }

// Whenever a core is free, it takes the build that's due first of those that are ready, once
// those that have been ordered have had their turns.
fn order_builds(
  problem: Problem,
  take downloads: List<ItemId>,
  builds: [ItemId],
  due_times: [Int],
) -> Schedule {
  var arrivals = List<Micros?>.filled(problem.items.size, none), link_free_at: Micros = 0
  for id in downloads {
    link_free_at += problem.items[id].download_time
    arrivals[id] = link_free_at
  }

  // A build is `coming` once all of its inputs have their times.
  var coming = Heap<Entry>(), ready_times = List<Micros>.filled(problem.items.size, 0)
  var users = List.filled(problem.items.size, List<ItemId>())
  var untimed_counts = List.filled(problem.items.size, 0)
  for id in builds {
    for input in problem.items[id].inputs {
      if arrivals[input] is some(time) {
        ready_times[id] = max(ready_times[id], time)
      } else {
        users[input].push(id)
        untimed_counts[id] += 1
      }
    }

    if untimed_counts[id] == 0 { coming.push(Entry { key: ready_times[id], id }, is_ahead) }
  }

  var timetable = Timetable.new(problem.core_count), ready = Heap<Entry>()
  var schedule = Schedule { downloads, builds: [] }
  loop {
    var now = timetable.next_start()
    while coming.peek() is some(Entry { key, id }) and (key <= now or ready.is_empty()) {
      now = max(now, ready_times[id])
      ready.push(Entry { key: problem.items[id].turn_or(due_times[id]), id }, is_ahead)
      coming.pop(is_ahead)
    }

    id = ready.pop(is_ahead)?.id else return schedule
    schedule.builds.push(id)
    if now > due_times[id] { schedule.urgent.push(id) }
    ends_at = timetable.add(ready_times[id], problem.build_time(id), problem.items[id].is_surplus())
    for user in users[id] {
      ready_times[user] = max(ready_times[user], ends_at)
      untimed_counts[user] -= 1
      if untimed_counts[user] == 0 {
        coming.push(Entry { key: ready_times[user], id: user }, is_ahead)
      }
    }
  }
}
