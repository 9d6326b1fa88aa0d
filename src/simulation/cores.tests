// Sessions on several cores.
import random
import ../catalog { File, FileId }
import ../catalogs { derived, source }
import ../recipes { Work }
import ../schedule { CoreCount }
import ./conditions { Change, Conditions }
import ./shapes { large_shapes }
import ./simulator { is_about, sync, sync_from_source }

// A chain of ten builds of a second, and enough others to keep three more cores as busy.
fn chain_among_others(work: Work) -> List<File> {
  List.filled_by(11 + 30_000 / work, id => {
    if id == 0 { return source(0, 1) }
    if id <= 10 {
      derived(id, 50_000_000, 1000, [id - 1])
    } else {
      derived(id, 20_000 * work, work, [0])
    }
  })
}

test "a chain keeps its place among builds that could be ordered ahead of it" {
  (work, limit) = each((2000, 10_100ms), (1000, 10_100ms), (50, 11s))
  outcome = sync_from_source(chain_among_others(work), Conditions { core_count: 4 })
  expect outcome.first_estimate == 10s and outcome.plan_count == 1 and outcome.took < limit
}

test "a long build doesn't run on alone at the end, however the files are listed" {
  var works = List<Work>.filled(3, 1000), wanted: List<FileId> = [1, 2, 3, 4]
  works.insert(each(0..=3), 3000)
  for at in 0..3 { wanted.swap(at, each(at..4)) }

  outcome = sync_from_source(large_shapes(works), Conditions { core_count: 2 }, wanted)
  expect outcome.first_estimate == 3s and outcome.built.size == 4
  expect outcome.plan_count == 1 and is_about(outcome.took, 3s)
}

test "builds that wait for a core aren't late, and side by side they look no slower" {
  outcome = sync_from_source(large_shapes(List.filled(6, 1000)), Conditions { core_count: 2 })
  expect outcome.first_estimate == 3s and outcome.built.size == 6
  expect outcome.plan_count == 1 and is_about(outcome.took, 3s)
}

test "a hung build holds only its own core, and is canceled when it would be if it were alone" {
  conditions = Conditions { faults: [:none_at_all, :none_at_all, :hangs], core_count: 2 }
  outcome = sync_from_source(large_shapes(List.filled(6, 1000)), conditions)
  expect outcome.built.keys() == [1, 3, 4, 5, 6] and is_about(outcome.built[6], 5s)
  expect outcome.canceled.keys() == [2] and is_about(outcome.canceled[2], 11_400ms)

  alone = sync_from_source(large_shapes([1000]), Conditions { faults: [:none_at_all, :hangs] })
  expect alone.canceled[1] == outcome.canceled[2]
}

test "more cores are used at once, and fewer stop no running build" {
  // The change comes after the plan and the first orders have arrived.
  (core_count, change) = each<(CoreCount, (u8, Change))>((1, (3, :cores(4))), (4, (5, :cores(1))))
  conditions = Conditions { core_count, changes: [change] }
  outcome = sync_from_source(large_shapes(List.filled(4, 2000)), conditions)
  expect outcome.plan_count == 2 and outcome.built.size == 4 and is_about(outcome.took, 2s)
}

test "a build isn't late if its order crossed with a lower number of cores" {
  files = List.filled_by(4, id => derived(id, 10_000_000, 2000, []))
  outcome = sync(files, [0, 1, 2, 3], Conditions {
    changes: [(0, :cores(1))],
    report_delay: each(0ms, 900ms),
    core_count: 4,
  })

  expect outcome.plan_count == 2 and outcome.built.size == 4 and outcome.took > 8s
}

test "the link and eight cores share a level's hulls" {
  files = List.filled_by(128, id => {
    if id < 64 { source(id, 100_000) } else { derived(id, 2_000_000, 400, [id - 64]) }
  })

  wanted: List<FileId> = List.filled_by(64, at => 64 + at)
  (core_count, estimate, limit) = each((1, 8810ms, 9100ms), (8, 2850ms, 3200ms))
  conditions = Conditions { link_speed: 10_000_000, core_count }

  outcome = sync(files, wanted, conditions, said_link_speed: 10_000_000)
  expect outcome.first_estimate == estimate and outcome.took < limit and outcome.canceled.is_empty()
}

test "eight cores come near one that's eight times as fast" {
  var rng = random.new(u64(each(0..3)))
  files = List.filled_by(320, id => {
    if id < 160 { return source(id, 1000 + rng.below(10_000)) }
    derived(id, 50_000 + rng.below(150_000), 100 + rng.below(600), [id - 160])
  })

  eight = sync_from_source(files, Conditions { core_count: 8 })
  fast = sync_from_source(files, Conditions { changes: [(0, :speed(800))] })
  expect eight.took < fast.took * 11 / 10 and eight.plan_count == 1
}
