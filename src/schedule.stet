// What a plan has to achieve, and how long one takes. The link downloads one file at a time, while
// each of the processor's cores builds one at a time.
import ./spreading { spread }
import ./timetable { Timetable, booked_time, cores_in, count_after }

pub type Micros = Int where it >= 0

pub type CoreCount = Int where 1 <= it <= 256

// A position in Problem.items.
pub type ItemId = Size

// Where a build stands among those that have been ordered, which no plan can rearrange. A surplus
// one is still running on a core that the workstation has since taken back.
pub data Turn { position: Size, is_surplus: Bool }

// A file that the workstation doesn't have yet.
pub data Item {
  download_time: Micros,
  build_time: Micros? = none,  // none if it can only be downloaded
  inputs: List<ItemId> = [],   // only those that are missing too, which all have lower ids
  turn: Turn? = none,
}

pub fn Item.is_surplus(self) -> Bool { @turn?.is_surplus == true }

// Sorts a build that has a turn by that, and any other behind those by `key`.
pub fn Item.turn_or(self, key: Int) -> Int {
  if @turn is some(turn) { Int.min_value() + turn.position } else { key }
}

pub data Problem {
  items: List<Item>,
  wanted: List<ItemId>,
  core_count: CoreCount = 1,

  // The plan that follows a `want` spares the builds of the plan before it. It only cancels one
  // that has a turn if that's quicker than carrying on with them all.
  builds_to_spare: List<ItemId> = [],
}

pub fn Problem.build_time(self, id: ItemId) -> Micros {
  @items[id].build_time else panic("only an item with a build time is built")
}

// What the link does and what the processor does, each in the order that it's started.
pub data Schedule {
  downloads: List<ItemId>,
  builds: List<ItemId>,
  urgent: List<ItemId> = [],  // the builds that have little time to spare, on several cores
}

pub spec fn link_time(problem: Problem, downloads: [ItemId]) -> Int {
  downloads.sum(id => problem.items.get(id)?.download_time else 0)
}

// What the builds ask of the cores that the workstation has now.
spec fn processor_time(problem: Problem, builds: [ItemId]) -> Int {
  builds.sum(id => if problem.items.get(id) is some(item) and not item.is_surplus() {
    item.build_time else 0
  } else {
    0
  })
}

// Whether the item is downloaded, or is built before position `at` of the builds.
pub spec fn comes_before(schedule: Schedule, id: Int, at: Size) -> Bool {
  schedule.downloads.has(id) or schedule.builds.first_items(at).has(id)
}

pub spec fn can_start(problem: Problem, schedule: Schedule, at: Size) -> Bool {
  schedule.builds.get(at) is some(id)
    and problem.items.get(id) is some(item)
    and item.build_time is not none
    and every input in item.inputs { comes_before(schedule, input, at) }
}

// Every wanted file arrives, and each build's inputs are downloaded or built before it.
pub spec fn is_workable(problem: Problem, schedule: Schedule) -> Bool {
  (every id in problem.wanted { schedule.downloads.has(id) or schedule.builds.has(id) })
    and every at in 0..schedule.builds.size { can_start(problem, schedule, at) }
}

// The item has been downloaded by then, or built by one of the builds that end at these times.
spec fn arrives_by(
  problem: Problem,
  schedule: Schedule,
  ends: [Micros],
  id: Int,
  time: Int,
) -> Bool {
  (any at, download in schedule.downloads {
    download == id and link_time(problem, schedule.downloads[..at + 1]) <= time
  }) or any at, end in ends { schedule.builds.get(at) == id and end <= time }
}

spec fn start_time(problem: Problem, schedule: Schedule, end: Int, at: Int) -> Int {
  end - (problem.items.get(schedule.builds.get(at) else -1)?.build_time else 0)
}

// The next build can end at `end`, if those before it end at these times. It starts no sooner than
// they do, with its inputs there. A core is free then, unless it's running on a surplus one
// already.
spec fn can_end_at(problem: Problem, schedule: Schedule, earlier: [Micros], end: Micros) -> Bool {
  at = earlier.size
  start = start_time(problem, schedule, end, at)
  problem.items.get(schedule.builds.get(at) else -1) is some(item)
    and start >= (if at == 0 { 0 } else { start_time(problem, schedule, earlier[at - 1], at - 1) })
    and (every input in item.inputs { arrives_by(problem, schedule, earlier, input, start) })
    and (item.is_surplus() or count_after(earlier, start) < problem.core_count)
}

spec fn is_achievable(problem: Problem, schedule: Schedule, ends: [Micros], time: Int) -> Bool {
  ends.size == schedule.builds.size and every at, end in ends {
    end <= time and can_end_at(problem, schedule, ends[..at], end)
  }
}

// Returns when the last download or build ends, or none if the schedule doesn't work. Builds
// start in order, each once a core is free and its last input has arrived.
pub fn finish_time(problem: Problem, schedule: Schedule) -> Micros? {
  claim if result is not none { is_workable(problem, schedule) }
  claim if result is some(time) { time >= link_time(problem, schedule.downloads) }
  claim if result is some(time) {
    time * problem.core_count >= processor_time(problem, schedule.builds)
  }

  // It counts on no build starting before its inputs are there and a core is free.
  claim if result is some(time) {
    any ends: List<Micros> { is_achievable(problem, schedule, ends, time) }
  }

  claim if result is some(time) and schedule.builds.is_empty() {
    time == link_time(problem, schedule.downloads)
  }

  if not schedule.builds.map(id => problem.items[id].turn_or(0)).is_sorted() { return none }

  var arrivals = List<Micros?>.filled(problem.items.size, none)
  var link_free_at: Micros = 0
  for at, id in schedule.downloads {
    invariant link_free_at == link_time(problem, schedule.downloads[..at])
    invariant every other, time in arrivals {
      if time is some(arrival) { arrives_by(problem, schedule, [], other, arrival) }
    }

    link_free_at += problem.items[id].download_time
    arrivals[id] = link_free_at
  }

  var timetable = Timetable.new(problem.core_count)
  for at, id in schedule.builds {
    invariant every other, time in arrivals { time is none or comes_before(schedule, other, at) }
    invariant every earlier in 0..at { can_start(problem, schedule, earlier) }
    invariant cores_in(timetable) == problem.core_count
    invariant booked_time(timetable) >= processor_time(problem, schedule.builds[..at])
    invariant timetable.ends.size == at
    invariant if at > 0 {
      timetable.latest_start == start_time(problem, schedule, timetable.ends[at - 1], at - 1)
    }

    invariant every earlier, end in timetable.ends {
      can_end_at(problem, schedule, timetable.ends[..earlier], end)
    }

    invariant every other, time in arrivals {
      if time is some(arrival) {
        arrives_by(problem, schedule, timetable.ends, other, arrival)
      }
    }

    item = problem.items[id]
    var ready_at: Micros = 0
    for seen, input in item.inputs {
      invariant every other in item.inputs[..seen] {
        arrivals.get(other) is some(some(time)) and time <= ready_at
      }

      ready_at = max(ready_at, try arrivals[input])
    }

    spec before = timetable.ends
    ends_at = timetable.add(ready_at, try item.build_time, item.is_surplus())
    prove can_end_at(problem, schedule, before, ends_at)
    prove every earlier in 0..=at { timetable.ends[..earlier] == before[..earlier] }

    arrivals[id] = ends_at
  }

  if problem.wanted.any(id => arrivals[id] is none) { return none }
  done_at = max(link_free_at, timetable.done_at)
  prove is_achievable(problem, schedule, timetable.ends, done_at)

  done_at
}

// Returns the items that have to arrive if those marked in `builds` are built.
pub fn needed_items(problem: Problem, builds: [Bool]) -> List<Bool> {
  var is_needed = List.filled(problem.items.size, false)
  for id in problem.wanted { is_needed[id] = true }
  for id, item in reverse problem.items {
    if is_needed[id] and builds[id] {
      for input in item.inputs { is_needed[input] = true }
    }
  }

  is_needed
}

// What it takes to get an item. The two shares split each input evenly among the builds using it.
data Demand { link_share: Int, processor_share: Int, largest_download: Int }

// Sorts builds by Johnson's rule for two machines. Those that give the processor more work than
// they give the link come first, the quickest to start at the front. The rest follow, longest
// first.
fn Demand.urgency(self) -> (Int, Int) {
  if @link_share < @processor_share { (0, @largest_download) } else { (1, -@processor_share) }
}

fn demands(problem: Problem, built: [ItemId]) -> List<Demand> {
  var user_counts = List.filled(problem.items.size, 0)
  for id in built {
    for input in problem.items[id].inputs { user_counts[input] += 1 }
  }

  var all = problem.items.map(item => Demand {
    link_share: item.download_time,
    processor_share: 0,
    largest_download: item.download_time,
  })

  for id in built {
    processor_share = problem.build_time(id) / problem.core_count
    var demand = Demand { link_share: 0, processor_share, largest_download: 0 }
    for input in problem.items[id].inputs {
      demand.link_share += all[input].link_share / user_counts[input]
      demand.processor_share += all[input].processor_share / user_counts[input]
      demand.largest_download = max(demand.largest_download, all[input].largest_download)
    }

    all[id] = demand
  }

  all
}

// Orders the work, given which items to build if they're needed.
pub fn arrange(problem: Problem, builds: [Bool]) -> Schedule {
  schedule = outline(problem, builds)
  if problem.core_count == 1 { schedule } else { spread(problem, schedule) }
}

// Orders it as if all the cores worked on one build at a time. Inputs are downloaded first, so that
// the processor works while the link fetches the rest.
pub fn outline(problem: Problem, builds: [Bool]) -> Schedule {
  var downloaded = List<ItemId>(), built = List<ItemId>()
  for id, is_needed in needed_items(problem, builds) {
    if is_needed and builds[id] { built.push(id) } else if is_needed { downloaded.push(id) }
  }

  // Each download takes the rank of the most urgent build that depends on it.
  item_demands = demands(problem, built)
  var ranks = List.filled(problem.items.size, built.size)
  for rank, id in built.sorted_by(id => item_demands[id].urgency()) { ranks[id] = rank }
  for _, id in reverse built {
    for input in problem.items[id].inputs { ranks[input] = min(ranks[input], ranks[id]) }
  }

  downloaded.sort_by_int(id => ranks[id])

  // Each build comes in the order of the last download that it depends on, so the processor never
  // waits while there's something that it could build. The sort is stable, so inputs stay first.
  var last_downloads = List.filled(problem.items.size, -1)
  for position, id in downloaded { last_downloads[id] = position }
  for id in built {
    for input in problem.items[id].inputs {
      last_downloads[id] = max(last_downloads[id], last_downloads[input])
    }
  }

  built.sort_by_int(id => problem.items[id].turn_or(last_downloads[id]))
  Schedule { downloads: downloaded, builds: built }
}
