import ./problems { Sketch, derived, problem_from, source }

// A model, a hull that's built from it, a tree that's built from the hull, and a texture.
fn chain() -> Problem {
  Problem {
    items: [source(10), derived(100, 20, [0]), derived(100, 30, [1]), source(45)],
    wanted: [2, 3],
  }
}

expect finish_time(chain(), Schedule { downloads: [2, 3], builds: [] }) == 145
expect finish_time(chain(), Schedule { downloads: [0, 3], builds: [1, 2] }) == 60
expect finish_time(chain(), Schedule { downloads: [3, 0], builds: [1, 2] }) == 105
expect finish_time(chain(), Schedule { downloads: [1, 3], builds: [2] }) == 145

test "more cores run builds side by side, but don't shorten a chain" {
  (core_count, time) = each((1, 4000), (2, 2000), (3, 2000), (4, 1000), (256, 1000))
  problem = Problem { items: List.filled(4, derived(9999, 1000, [])), wanted: [], core_count }
  expect finish_time(problem, Schedule { downloads: [], builds: [0, 1, 2, 3] }) == time

  schedule = Schedule { downloads: [0, 3], builds: [1, 2] }
  expect finish_time(Problem { ..chain(), core_count }, schedule) == 60
}

test "a schedule that doesn't work has no time" {
  expect finish_time(chain(), Schedule { downloads: [3], builds: [1, 2] }) is none
  expect finish_time(chain(), Schedule { downloads: [0, 3], builds: [2, 1] }) is none
  expect finish_time(chain(), Schedule { downloads: [2], builds: [3] }) is none
  expect finish_time(chain(), Schedule { downloads: [2], builds: [] }) is none
}

test "inputs are downloaded first, and only if they're needed" {
  expect arrange(chain(), [false, true, true, false])
    == Schedule { downloads: [0, 3], builds: [1, 2] }
  expect arrange(chain(), [false, true, false, false]) == Schedule { downloads: [2, 3], builds: [] }
}

test "a long build with a small input starts before a short build with a large one" {
  problem = Problem {
    items: [source(50), source(5), derived(999, 5, [0]), derived(999, 50, [1])],
    wanted: [2, 3],
  }

  schedule = arrange(problem, [false, false, true, true])
  expect schedule == Schedule { downloads: [1, 0], builds: [3, 2] }
  expect finish_time(problem, schedule) == 60
}

// Builds all of these that can be built, on two cores.
fn time_on_two_cores(take items: List<Item>) -> Micros? {
  wanted: List<ItemId> = List.filled_by(items.size, id => id)
  problem = Problem { items, wanted, core_count: 2 }
  finish_time(problem, arrange(problem, problem.items.map(item => item.build_time is not none)))
}

test "a long build starts first, wherever it's listed" {
  var items = List.filled(3, derived(999, 10, []))
  items.insert(each(0..=3), derived(999, 30, []))
  expect time_on_two_cores(items) == 30
}

test "a chain of short builds starts first, and no core waits for its next step" {
  var items = List.filled(2, derived(999, 20, [])) + List.filled(1, derived(999, 10, []))
  for id in 3..6 { items.push(derived(999, 10, [id - 1])) }

  expect time_on_two_cores(items) == 40
}

test "a long build's input is downloaded first, even if it's the largest" {
  var items: List<Item> = [source(50), derived(999, 200, [0])]
  for _ in 0..10 { items += [source(5), derived(999, 15, [items.size])] }

  expect time_on_two_cores(items) == 250
}

test "builds that have been ordered keep their turns, even ahead of a long one" {
  var items = List.filled(1, derived(999, 30, [])) + List.filled(2, derived(999, 10, []))
  for id in [1, 2] {
    items[id].turn = Turn { position: 2 - id, is_surplus: false }
  }

  problem = Problem { items, wanted: [0, 1, 2], core_count: each(1, 2) }
  expect arrange(problem, [true, true, true]).builds == [2, 1, 0]
  expect finish_time(problem, Schedule { downloads: [], builds: [0, 2, 1] }) is none
  expect finish_time(problem, Schedule { downloads: [], builds: [1, 2, 0] }) is none
}

test "any choice of builds is arranged into a schedule that works, with each file once" (
  sketches: List<Sketch>,
  choices: u64,
  core_count: CoreCount,
) {
  problem = Problem { ..problem_from(sketches), core_count: each(1, 2, core_count) }
  builds = List.filled_by(problem.items.size, id => {
    problem.items[id].build_time is not none and ((choices >> (id % 64)) & 1) == 1
  })

  schedule = arrange(problem, builds)
  expect finish_time(problem, schedule) is not none
  all = schedule.downloads + schedule.builds
  expect Set.of(all).size == all.size == needed_items(problem, builds).count(each => each)
}
