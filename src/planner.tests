import random
import sim
import ./problems { Sketch, derived, problem_from, source }
import ./schedule { CoreCount, Item, Turn }

// Wants every item but the first `source_count`.
fn wanting_rest(source_count: Size, take items: List<Item>, core_count: CoreCount = 1) -> Problem {
  wanted: List<ItemId> = List.filled_by(items.size - source_count, i => source_count + i)
  Problem { items, wanted, core_count }
}

expect choose(Problem { items: [], wanted: [] }).time == 0

test "a file is built if that's quicker, and downloaded if it's slower or a tie" {
  (build_time, time, build_count) = each((20, 30, 1), (90, 100, 0), (500, 100, 0))
  plan = choose(wanting_rest(1, [source(10), derived(100, build_time, [0])]))
  expect plan.time == time and plan.schedule.builds.size == build_count
  expect plan.download_only_time == 100
}

test "identical files are split between the link and the processor" {
  plan = choose(wanting_rest(0, List.filled(900, derived(10, 20, []))))
  expect plan.schedule.builds.size == 300 and plan.time == 6000
}

test "more cores take a larger share of identical files" {
  (core_count, build_count, time) = each((2, 450, 4500), (8, 720, 1800), (178, 890, 100))
  plan = choose(wanting_rest(0, List.filled(900, derived(10, 20, [])), core_count))
  expect plan.schedule.builds.size == build_count and plan.time == time
}

test "a shared input is downloaded once, if enough files use it" {
  few = choose(wanting_rest(1, List.filled(1, source(500)) + List.filled(4, derived(100, 1, [0]))))
  expect few.schedule.builds.is_empty() and few.time == 400

  many = choose(wanting_rest(1, List.filled(1, source(500)) + List.filled(9, derived(100, 1, [0]))))
  expect many.schedule.downloads == [0] and many.time == 509
}

test "an input that's wanted anyway costs nothing more" {
  plan = choose(wanting_rest(0, [source(500), derived(100, 10, [0])]))
  expect plan.schedule == Schedule { downloads: [0], builds: [1] } and plan.time == 510
}

test "the middle of a chain is downloaded if it's small and slow to build" {
  items: List<Item> = [source(5), derived(10, 900, [0]), derived(800, 20, [1])]
  expect choose(wanting_rest(2, items)).schedule == Schedule { downloads: [1], builds: [2] }
}

// These have too many files for `polish` to put a bad choice right.
test "long builds are downloaded while short ones are built, however good their prices" {
  items = List.filled(20, derived(3000, 90_000, [])) + List.filled(4000, derived(100, 4000, []))
  plan = choose(wanting_rest(0, items, 256))
  expect plan.time <= 64_000 and plan.schedule.builds.all(id => id >= 20)
}

test "the end of a long chain is downloaded while short builds are built" {
  var problem = wanting_rest(0, List.filled(4000, derived(100, 4000, [])), 256)
  for _ in 0..20 {
    problem.items.push(derived(9000, 3000, []))
    for _ in 0..30 {
      problem.items.push(derived(3000, 3000, [problem.items.size - 1]))
    }

    problem.wanted.push(problem.items.size - 1)
  }

  expect choose(problem).time <= 64_000
}

test "a chain whose files are all wanted is split by a download" {
  var items = List.filled(3000, derived(100, 1, []))
  items.push(derived(1000, 1000, []))
  for _ in 0..40 { items.push(derived(1000, 1000, [items.size - 1])) }

  expect choose(wanting_rest(0, items, 64)).time <= 13_000
}

test "more is built if that makes room on the link for a long build's file" {
  // At first the short builds don't look worth their price, and one of them holds the long one up.
  var items: List<Item> = [source(10), derived(50_000, 100_000, [0])]
  items += List.filled(500, derived(100, 100, [])) + List.filled(3000, derived(18, 160, []))
  expect choose(wanting_rest(1, items, 8)).time <= 60_000
}

test "a build that's too long doesn't pay for a shared input" {
  var items: List<Item> = [source(50_000), derived(100_000, 400_000, [0])]
  items += List.filled(100, derived(100, 1, [0])) + List.filled(3000, derived(20, 1, []))
  expect choose(wanting_rest(1, items, 64)).time == 110_000
}

test "no ordered build is canceled for a plan that's no faster" {
  var items = List.filled(1, derived(900_000, 90_000, [])) + List.filled(3000, derived(1, 100, []))
  for id in 0..100 { items[id].turn = Turn { position: id, is_surplus: false } }

  plan = choose(wanting_rest(0, items, 8))
  expect plan.time == 90_000
    and plan.schedule.builds.first_items(100) == List.filled_by(100, id => id)
}

test "no plan is slower than downloading, or fetches a file twice" (
  sketches: List<Sketch>,
  core_count: CoreCount,
) {
  problem = Problem { ..problem_from(sketches), core_count: each(1, 2, core_count) }
  plan = choose(problem)
  expect plan.time <= problem.wanted.sum(id => problem.items[id].download_time)
  all = plan.schedule.downloads + plan.schedule.builds
  expect Set.of(all).size == all.size
}

// Small models, and shapes that are built from one or two earlier files.
fn random_problem(seed: u64, source_count: Size, shape_count: Size) -> Problem {
  var rng = random.new(seed), problem = Problem { items: [], wanted: [] }
  for _ in 0..source_count { problem.items.push(source(1 + rng.below(400))) }
  for id in source_count..source_count + shape_count {
    inputs: List<Size> = List.filled_by(1 + rng.below(2), _ => rng.below(id))
    problem.items.push(derived(1 + rng.below(1000), 1 + rng.below(600), inputs))
    if rng.below(4) > 0 { problem.wanted.push(id) }
  }

  problem
}

test "a large plan keeps the link and the processor busy to the end" {
  problem = Problem { ..random_problem(each(1, 2, 3), 300, 1500), core_count: each(1, 2, 4) }
  plan = choose(problem)
  link_busy = plan.schedule.downloads.sum(id => problem.items[id].download_time)
  processor_busy = plan.schedule.builds.sum(id => problem.items[id].build_time else panic("built"))
  expect min(link_busy, processor_busy / problem.core_count) * 100 >= plan.time * 99
  expect plan.time * 2 < plan.download_only_time
}

test "small plans are close to the best of all the choices of builds" {
  (core_count, max_miss_count, max_excess) = each((1, 14, 90), (2, 11, 190), (8, 12, 190))
  var excess = List<Int>()  // in thousandths
  for seed in 0..200 {
    problem = Problem { ..random_problem(u64(seed), 3, 8), core_count }
    times = List.filled_by(256, choices => {
      try_out(problem, List.filled_by(11, id => id >= 3 and ((choices >> (id - 3)) & 1) == 1)).time
    })

    best = times.min() else panic("there are choices")
    excess.push((choose(problem).time - best) * 1000 / max(best, 1))
  }

  // The search is a heuristic. These bounds are what it achieves today, to catch it getting worse.
  expect excess.count(each => each > 0) <= max_miss_count and excess.all(each => each <= max_excess)
}

test "a search that takes too long gives way to downloading" {
  var items: List<Item> = [source(1000)]
  for id in 1..5000 { items.push(derived(1000 + 3 * id, 2, [id - 1])) }

  sim.allow_panics(2)  // The limit stops the search, and then the task that waits for it.
  plan = choose_within(50ms, Problem { items, wanted: [4999] }) else panic("it isn't canceled")
  expect plan.schedule == Schedule { downloads: [4999], builds: [] }
}
