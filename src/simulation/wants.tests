// Asking for more files after `start`.
import ../catalog { File, FileId }
import ../catalogs { derived, source }
import ../recipes { Work }
import ../schedule { CoreCount }
import ./conditions { Conditions }
import ./simulator { Outcome, is_about, sync_from_source }

// The files of `with_level` in scenes/wants.tests. The source s is held.
type LevelFile = s | m | n | a | b | c | d | e | f | g

fn LevelFile.published(self) -> File {
  match self {
    :s => source(Int(self), 1)
    :m | :n => source(Int(self), 1_000_000)
    :a | :b => @built_from(:s, 2000)
    :c | :d => @built_from(:m, 1000)
    :e => @built_from(:n, 1000)
    :f => @built_from(:s, 1000)
    :g => @built_from(:f, 1000)
  }
}

fn LevelFile.built_from(self, input: LevelFile, work: Work) -> File {
  derived(Int(self), 10_000_000, work, [Int(input)])
}

// Asks for the first file, and for the others after this many steps.
fn sync_level(first: LevelFile, steps: u8, later: [LevelFile], core_count: CoreCount) -> Outcome {
  var conditions = Conditions { core_count }
  for at, file in later {
    conditions.changes.push((if at == 0 { steps } else { 0 }, :want(u8(Int(file)))))
  }

  wanted: List<FileId> = [Int(first)]
  sync_from_source(LevelFile.all.map(file => file.published()), conditions, wanted)
}

test "a file that's asked for partway only adds its own work" {
  // Each is asked for once the first order to build has arrived.
  (outcome, time, build_count) = each(
    (sync_level(:a, 2, [:b], 1), 4s, 2),
    (sync_level(:a, 2, [:b], 2), 2s, 2),
    (sync_level(:c, 19, [:d, :m], 1), 3s, 2),
    (sync_level(:g, 2, [:f], 1), 2s, 2),
    (sync_level(:a, 2, [:m], 1), 2s, 1),
  )

  expect is_about(outcome.took, time) and outcome.built.size == build_count
  expect outcome.plan_count == 2 and outcome.canceled.is_empty()
}
