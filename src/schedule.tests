import ./problems { Sketch, derived, problem_from, source }

// A model, a hull that's built from it, a tree that's built from the hull, and a texture.
fn chain() -> Problem {
  Problem {
    items: [source(10), derived(100, 20, [0]), derived(100, 30, [1]), source(45)],
    wanted: [2, 3],
  }
}

expect finish_time(chain(), Schedule { downloads: [2, 3], builds: [] }) == 145
expect finish_time(chain(), Schedule { downloads: [0, 3], builds: [1, 2] }) == 60
expect finish_time(chain(), Schedule { downloads: [3, 0], builds: [1, 2] }) == 105
expect finish_time(chain(), Schedule { downloads: [1, 3], builds: [2] }) == 145

test "more cores run builds side by side, but don't shorten a chain" {
  (core_count, time) = each((1, 4000), (2, 2000), (3, 2000), (4, 1000), (256, 1000))
  problem = Problem { items: List.filled(4, derived(9999, 1000, [])), wanted: [], core_count }
  expect finish_time(problem, Schedule { downloads: [], builds: [0, 1, 2, 3] }) == time

  schedule = Schedule { downloads: [0, 3], builds: [1, 2] }
  expect finish_time(Problem { ..chain(), core_count }, schedule) == 60
}

test "a schedule that doesn't work has no time" {
  expect finish_time(chain(), Schedule { downloads: [3], builds: [1, 2] }) is none
  expect finish_time(chain(), Schedule { downloads: [0, 3], builds: [2, 1] }) is none
  expect finish_time(chain(), Schedule { downloads: [2], builds: [3] }) is none
  expect finish_time(chain(), Schedule { downloads: [2], builds: [] }) is none
}

test "inputs are downloaded first, and only if they're needed" {
  expect arrange(chain(), [false, true, true, false])
    == Schedule { downloads: [0, 3], builds: [1, 2] }
  expect arrange(chain(), [false, true, false, false]) == Schedule { downloads: [2, 3], builds: [] }
}

test "a long build with a small input starts before a short build with a large one" {
  problem = Problem {
    items: [source(50), source(5), derived(999, 5, [0]), derived(999, 50, [1])],
    wanted: [2, 3],
  }

  schedule = arrange(problem, [false, false, true, true])
  expect schedule == Schedule { downloads: [1, 0], builds: [3, 2] }
  expect finish_time(problem, schedule) == 60
}

test "any choice of builds is arranged into a schedule that works, with each file once" (
  sketches: List<Sketch>,
  choices: u64,
) {
  problem = problem_from(sketches)
  builds = List.filled_by(problem.items.size, id => {
    problem.items[id].build_time is not none and ((choices >> (id % 64)) & 1) == 1
  })

  schedule = arrange(problem, builds)
  expect finish_time(problem, schedule) is not none
  all = schedule.downloads + schedule.builds
  expect Set.of(all).size == all.size
}
