// Builds and links that are slower or faster than was said.
import random
import ../catalog { File }
import ../catalogs { derived, source }
import ./conditions { Change, Conditions, Fault }
import ./shapes { sync_shapes }
import ./simulator { Outcome, is_about, sync, sync_from_source }

test "the work is shared out again if builds are slower or faster than was said" {
  // At best, 100 shapes take 80 s at 1.25 a second, and 25 s at 4 a second, besides the models.
  (build_speed, limit) = each((25, 84s), (300, 27s))
  expect sync_shapes(:none_at_all, build_speed: build_speed).took < limit
}

test "a tool that always goes wrong costs little more than downloading" {
  outcome = sync_shapes(each(Fault.wrong, Fault.crashes, Fault.hangs))
  expect outcome.built.is_empty() and outcome.took < 103s
}

test "a link that's slower than was said doesn't make builds look late" {
  outcome = sync_shapes(:none_at_all, link_speed: 50_000)
  expect outcome.plan_count == 1 and outcome.built.size == 50
}

test "the work is shared out again when the workstation reports a new speed" {
  // At best, 100 shapes take 25 s at 4 a second, and 100 s on the link alone, besides the models.
  (change, limit) =
    each<(Change, Duration)>((:link(3_000_000), 27s), (:speed(300), 27s), (:speed(0), 102s))
  expect sync_shapes(:none_at_all, changes: [(0, change)]).took < limit
}

test "a good build isn't canceled while a cancel of the one before it is still on its way" {
  files: List<File> = [
    derived(0, 2_000_000, 100, []),
    derived(1, 2_000_000, 100, []),
    source(2, 200_000),
  ]

  // The source file takes up the link for the first 20 s.
  conditions = Conditions { faults: [:hangs], link_speed: 10_000 }
  expect sync(files, [0, 1, 2], conditions).built.keys() == [1]
}

// A level, and small files that each take 1.1 s to build in place of 0.1 s, as on a cold start.
fn sync_after_cold_start(level: File, fault: Fault, small_count: Size) -> Outcome {
  var files: List<File> = [source(0, 1), level], faults: List<Fault> = [:none_at_all, fault]
  for at in 0..small_count {
    files.push(derived(2 + at, 1_000_000, 100, [0]))
    faults.push(:slow(11))
  }

  sync_from_source(files, Conditions { faults, core_count: 1 + small_count })
}

test "a delay in small builds doesn't cancel a long one that's on time" {
  (size, work, small_count) = each((150_000_000, 20_000, 3), (10_000_000, 4000, 1))
  outcome = sync_after_cold_start(derived(1, size, work, [0]), :none_at_all, small_count)
  expect outcome.first_estimate == work * 1ms and is_about(outcome.took, work * 1ms)
  expect outcome.canceled.is_empty() and outcome.built.size == 1 + small_count
}

test "a long build that hangs beside delayed small ones is canceled, but not before it's late" {
  outcome = sync_after_cold_start(derived(1, 10_000_000, 4000, [0]), :hangs, 1)
  expect outcome.built.keys() == [2] and outcome.canceled.keys() == [1]
  expect is_about(outcome.canceled[1], 13_500ms) and is_about(outcome.took, 23_500ms)
}

// Builds keep ending and being canceled while pieces are on their way, so some start before the
// server can time them, and it hears of several at once.
test "no build that's on time is expected to take longer because of the others" (seed: u64) {
  var rng = random.new(seed)
  files = List.filled_by(40, id => {
    if id == 0 { return source(0, 1) }
    work = if rng.below(3) == 0 { 1 + rng.below(20_000) } else { 1 + rng.below(500) }
    derived(id, 1 + rng.below(100 * work), work, [0])
  })

  kinds: List<Fault> = [:slow(3), :slow(11), :slow(0), :hangs]
  conditions = Conditions {
    faults: List.filled_by(40, _ => kinds.get(rng.below(10)) else :none_at_all),
    changes: [(0, :link(10_000)), (u8(rng.below(100)), :speed(50 + rng.below(100)))],
    core_count: 2 + rng.below(4),
    planning_time: 1ms * rng.below(500),
    report_delay: 1ms * rng.below(300),
  }

  _ = sync_from_source(files, conditions)
}
