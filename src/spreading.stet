// Reorders a schedule for several cores. On one, the order of builds that are ready makes no
// difference. On several, a long build or a chain that starts late runs on alone at the end.
import graph
import ./schedule { ItemId, Micros, Problem, Schedule }
import ./timetable { Timetable }

pub fn spread(problem: Problem, outline: Schedule) -> Schedule {
  due_times = find_due_times(problem, outline)
  order_builds(problem, order_downloads(problem, outline, due_times), outline.builds, due_times)
}

// When each item should be started, to leave twice the time of the longest chain of builds that
// begins with it or waits for it. The margin is for other inputs, and for waits for a core.
fn find_due_times(problem: Problem, outline: Schedule) -> List<Int> {
  link_load = outline.downloads.sum(id => problem.items[id].download_time)
  core_load = outline.builds.sum(id => problem.build_time(id)) / problem.core_count
  var times = List<Int>.filled(problem.items.size, max(link_load, core_load))
  for _, id in reverse outline.builds {
    times[id] -= 2 * problem.build_time(id)
    for input in problem.items[id].inputs { times[input] = min(times[input], times[id]) }
  }

  times
}

// Brings a download forward if it would start after it's due.
fn order_downloads(problem: Problem, outline: Schedule, due_times: [Int]) -> List<ItemId> {
  var starts = List.filled(problem.items.size, 0), link_free_at = 0
  for id in outline.downloads {
    starts[id] = min(link_free_at, due_times[id])
    link_free_at += problem.items[id].download_time
  }

  var downloads = copy outline.downloads
  downloads.sort_by_int(id => starts[id])
  downloads
}

// A build, with when the last of its inputs arrives, and its place in the order of due times.
data Entry { ready_at: Micros, rank: Size }

fn is_ready_sooner(a: Entry, b: Entry) -> Bool { a.ready_at < b.ready_at }

fn is_lower(a: Size, b: Size) -> Bool { a < b }

// Whenever a core is free, it takes the build that's due first of those that are ready, once those
// that have been ordered have had their turns.
fn order_builds(
  problem: Problem,
  take downloads: List<ItemId>,
  builds: [ItemId],
  due_times: [Int],
) -> Schedule {
  var arrivals = List<Micros?>.filled(problem.items.size, none), link_free_at: Micros = 0
  for id in downloads {
    link_free_at += problem.items[id].download_time
    arrivals[id] = link_free_at
  }

  var ranked = copy builds
  ranked.sort_by_int(id => problem.items[id].turn_or(due_times[id]))

  // These hold ranks. A build is `coming` once all of its inputs have their times.
  var coming = Heap<Entry>(), ready = Heap<Size>()
  var uses = List<(Int, Int)>()
  var ready_times = List<Micros>.filled(builds.size, 0)
  var untimed_counts = List.filled(builds.size, 0)
  for rank, id in ranked {
    for input in problem.items[id].inputs {
      if arrivals[input] is some(time) {
        ready_times[rank] = max(ready_times[rank], time)
      } else {
        uses.push((input, rank))
        untimed_counts[rank] += 1
      }
    }

    if untimed_counts[rank] == 0 {
      coming.push(Entry { ready_at: ready_times[rank], rank }, is_ready_sooner)
    }
  }

  users = graph.Graph.from_edges(problem.items.size, uses) else panic("each input is an item")
  var timetable = Timetable.new(problem.core_count), schedule = Schedule { downloads, builds: [] }
  loop {
    var now = timetable.next_start()
    while coming.peek() is some(next) and (next.ready_at <= now or ready.is_empty()) {
      now = max(now, next.ready_at)
      ready.push(next.rank, is_lower)
      coming.pop(is_ready_sooner)
    }

    rank = ready.pop(is_lower) else return schedule
    id = ranked[rank]
    schedule.builds.push(id)
    if now > due_times[id] { schedule.urgent.push(id) }
    ends_at =
      timetable.add(ready_times[rank], problem.build_time(id), problem.items[id].is_surplus())
    for user in users.successors(id) {
      ready_times[user] = max(ready_times[user], ends_at)
      untimed_counts[user] -= 1
      if untimed_counts[user] == 0 {
        coming.push(Entry { ready_at: ready_times[user], rank: user }, is_ready_sooner)
      }
    }
  }
}
