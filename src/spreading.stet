// Reorders a schedule for several cores. On one, the order of builds that are ready makes no
// difference. On several, a long build or a chain that starts late runs on alone at the end.
import ./schedule { ItemId, Micros, Problem, Schedule }
import ./timetable { Timetable }

pub fn spread(problem: Problem, outline: Schedule) -> Schedule {
  chain_times = longest_chains(problem, outline.builds)
  downloads = order_downloads(problem, outline, chain_times)
  Schedule { builds: order_builds(problem, downloads, outline.builds, chain_times), downloads }
}

// For each item, the longest run of builds that begins with it or waits for it.
fn longest_chains(problem: Problem, builds: [ItemId]) -> List<Micros> {
  var times = List<Micros>.filled(problem.items.size, 0)
  for _, id in reverse builds {
    times[id] += problem.build_time(id)
    for input in problem.items[id].inputs { times[input] = max(times[input], times[id]) }
  }

  times
}

// Brings a download forward if that's needed to leave its chain twice the time that it takes. The
// margin is for the other inputs, and for the wait for a core.
fn order_downloads(problem: Problem, outline: Schedule, chain_times: [Micros]) -> List<ItemId> {
  var starts = List.filled(problem.items.size, 0), link_free_at = 0
  for id in outline.downloads {
    starts[id] = link_free_at
    link_free_at += problem.items[id].download_time
  }

  ends_at = max(link_free_at, outline.builds.sum(id => problem.build_time(id)) / problem.core_count)
  var downloads = copy outline.downloads
  downloads.sort_by_int(id => min(starts[id], ends_at - 2 * chain_times[id]))
  downloads
}

// A build in a queue, where the lowest key is first.
data Entry { key: Int, id: ItemId }

fn is_ahead(a: Entry, b: Entry) -> Bool { a.key < b.key or (a.key == b.key and a.id < b.id) }

// Whenever a core is free, it takes the build with the longest chain of those that are ready, once
// those that have been ordered have had their turns.
fn order_builds(
  problem: Problem,
  downloads: [ItemId],
  builds: [ItemId],
  chain_times: [Micros],
) -> List<ItemId> {
  var arrivals = List<Micros?>.filled(problem.items.size, none), link_free_at: Micros = 0
  for id in downloads {
    link_free_at += problem.items[id].download_time
    arrivals[id] = link_free_at
  }

  // A build is `coming` once all of its inputs have their times.
  var coming = Heap<Entry>(), ready_times = List<Micros>.filled(problem.items.size, 0)
  var users = List.filled(problem.items.size, List<ItemId>())
  var untimed_counts = List.filled(problem.items.size, 0)
  for id in builds {
    for input in problem.items[id].inputs {
      if arrivals[input] is some(time) {
        ready_times[id] = max(ready_times[id], time)
      } else {
        users[input].push(id)
        untimed_counts[id] += 1
      }
    }

    if untimed_counts[id] == 0 { coming.push(Entry { key: ready_times[id], id }, is_ahead) }
  }

  var timetable = Timetable.new(problem.core_count), ready = Heap<Entry>(), order = List<ItemId>()
  loop {
    var now = timetable.next_start()
    while coming.peek() is some(Entry { key, id }) and (key <= now or ready.is_empty()) {
      now = max(now, ready_times[id])
      ready.push(Entry { key: problem.items[id].turn_or(-chain_times[id]), id }, is_ahead)
      coming.pop(is_ahead)
    }

    id = ready.pop(is_ahead)?.id else return order
    order.push(id)
    ends_at = timetable.add(ready_times[id], problem.build_time(id), problem.items[id].is_surplus())
    for user in users[id] {
      ready_times[user] = max(ready_times[user], ends_at)
      untimed_counts[user] -= 1
      if untimed_counts[user] == 0 {
        coming.push(Entry { key: ready_times[user], id: user }, is_ahead)
      }
    }
  }
}
