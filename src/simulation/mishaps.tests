// Whatever goes wrong, a session ends with its files. The simulator checks each step on the way.
import random
import ../catalog { File, FileId, piece_size }
import ../catalogs { derived, source }
import ../link { LinkSpeed, Piece }
import ../schedule { CoreCount }
import ./conditions { Change, Conditions, Drive, Fault, Holding, KeptPiece }
import ./simulator { sync }

// A fifth time would end the session, if the file is wanted.
type DamageCount = Int where 0 <= it <= 4

data Sketch {
  kilobytes: u8,
  work: u8?,
  inputs: List<u8>,
  fault: Fault,
  damage: List<DamageCount>,  // for each piece, from the last one back
  is_wanted: Bool,
  extra_damage: u8,  // for each of those pieces, if the file isn't wanted
  holding: Holding,
  kept: List<KeptPiece>,
}

test "whatever goes wrong, every wanted file arrives and no build has a bad input" (
  sketches: List<Sketch>,
  link_speed: LinkSpeed,
  more_cores: CoreCount?,
  slowness: u8,
  planning_ms: u8,
  report_ms: u16,
  changes: List<(u8, Change)>,
) {
  var files = List<File>(), wanted = List<FileId>(), disk = Drive {}, damage = Map<Piece, Size>()
  for id, sketch in sketches {
    size = Int(sketch.kilobytes) * 4096
    inputs: List<FileId> = if id == 0 { [] } else { sketch.inputs.map(n => Int(n) % id) }
    files.push(match sketch.work {
      some(work) => derived(id, size, 1 + Int(work), inputs)
      none => source(id, size)
    })

    if sketch.is_wanted { wanted.push(id) }
    disk.hold(files[id], id, sketch.holding, sketch.kept)

    piece_count = files[id].piece_checksums.size
    for at, count in sketch.damage.first_items(piece_count) {
      extra = if sketch.is_wanted { 0 } else { Int(sketch.extra_damage) }
      damage[Piece { file: id, index: piece_count - 1 - at }] = count + extra
    }
  }

  conditions = Conditions {
    faults: sketches.map(sketch => sketch.fault),
    damage,
    changes,
    link_speed,
    build_speed: 256 - Int(slowness),
    core_count: more_cores else 1,
    planning_time: Int(planning_ms) * 1ms,
    report_delay: Int(report_ms) * 1ms,
  }

  _ = sync(files, wanted, conditions, disk)
}

fn random_change(edit rng: random.Rng, max_cores: CoreCount) -> Change {
  if max_cores > 1 and rng.below(2) == 0 { return :cores(1 + rng.below(max_cores)) }
  match rng.below(5) {
    0 => :reconnect
    1 => :speed(0)
    2 => :speed(1 + rng.below(1000))
    3 => :speed(100)
    else => :link(10_000 + rng.below(3_000_000))
  }
}

// A troubled workstation starts with old files and unfinished downloads, and changes as it goes.
// Pieces of the first 15 files, which it doesn't want, may be unreadable or always damaged.
fn sync_busily(seed: u64, is_troubled: Bool, core_count: CoreCount, want_count: Size = 0) {
  var rng = random.new(seed)
  files = List.filled_by(30, id => {
    size = rng.below(30 * piece_size)
    if id < 4 { return source(id, size / 10) }
    inputs: List<FileId> = List.filled_by(1 + rng.below(2), _ => rng.below(id))
    derived(id, size, 1 + rng.below(1000), inputs)
  })

  kinds: List<Fault> = [:slow(9), :hangs, :wrong, :crashes]
  var conditions = Conditions {
    faults: List.filled_by(30, _ => kinds.get(rng.below(10)) else :none_at_all),
    planning_time: 1ms * rng.below(50),
    report_delay: 1ms * rng.below(300),
    core_count,
  }

  for id, file in files {
    for index in 0..file.piece_checksums.size {
      if rng.below(10) == 0 {
        conditions.damage[Piece { file: id, index }] = 1 + rng.below(4)
      }
    }
  }

  var disk = Drive {}
  if is_troubled {
    for _ in 0..rng.below(8) {
      conditions.damage[Piece { file: rng.below(15), index: rng.below(3) }] = 5 + rng.below(20)
      conditions.unreadable.add(Piece { file: rng.below(15), index: rng.below(3) })
    }

    conditions.changes =
      List.filled_by(8, _ => (u8(rng.below(100)), random_change(edit rng, core_count)))
    for id, file in files {
      kept = List.filled_by(rng.below(40), _ => KeptPiece.all.get(rng.below(40)) else :intact)
      disk.hold(file, id, Holding.all.get(rng.below(8)) else :out_of_date, kept)
    }
  }

  // If it asks for more partway, it starts with fewer.
  for _ in 0..want_count {
    change: (u8, Change) = (u8(rng.below(30)), :want(u8(rng.below(30))))
    conditions.changes.insert(rng.below(conditions.changes.size + 1), change)
  }

  _ = sync(files, List.filled_by(15 - want_count, at => 15 + at), conditions, disk)
}

test "every wanted file arrives in busy sessions with deep recipes" {
  sync_busily(u64(each(0..40)), each(false, true), each(1, 4))
}

test "every wanted file arrives in a troubled session with any seed" (seed: u64) {
  sync_busily(seed, true, each(1, 2, 6))
}

test "every wanted file arrives while a busy workstation asks for more" (seed: u64) {
  sync_busily(seed, each(false, true), each(1, 4), want_count: 10)
}

// A model, a hull of three pieces that's built from it, and a tree that's built from the hull.
test "every wanted file arrives when each change, at each step, meets each fault of a build" {
  files: List<File> = [
    source(0, 1000),
    derived(1, 3 * piece_size, 50, [0]),
    derived(2, 9 * piece_size, 50, [1]),
  ]

  faults: List<Fault> = [:none_at_all, :slow(30), :hangs, :wrong, :crashes]
  change = each(
    Change.reconnect,
    :speed(0),
    :speed(1),
    :link(10_000),
    :link(1_000_000_000),
    :want(0),
    :want(1),
    :want(2),
  )
  wanted: List<FileId> = if each(false, true) { [1, 2] } else { [2] }
  var disk = Drive {}
  for id, file in files { disk.hold(file, id, :out_of_date, [:intact, :torn]) }

  for hull_fault in faults {
    for tree_fault in faults {
      for step in 0..30 {
        conditions = Conditions {
          faults: [:none_at_all, hull_fault, tree_fault],
          damage: Map.of_pairs([(Piece { file: 1, index: 2 }, 2)]),
          changes: [(u8(step), change)],
          report_delay: 20ms,
        }

        _ = sync(files, wanted, conditions, disk)
      }
    }
  }
}

test "only one piece's fifth damaged arrival ends a session" {
  files: List<File> = [source(0, 3 * piece_size)]
  var conditions = Conditions {}

  // A copy that follows a damaged piece is ignored, so just four of each piece's copies count.
  for index in 0..3 {
    conditions.damage[Piece { file: 0, index }] = 4 * (index + 1)
  }

  expect sync(files, [0], conditions) succeeds

  conditions.damage = Map.of_pairs([(Piece { file: 0, index: each(0..3) }, 5)])
  expect sync(files, [0], conditions) fails :damaged(0)
}

test "a file that lost its input is still downloaded and built from, if that pays" {
  files: List<File> = [
    source(0, 1000),
    derived(1, 3 * piece_size, 10, [0]),
    derived(2, 90 * piece_size, 10, [1]),
  ]

  var conditions = Conditions {}
  expect sync(files, [2], conditions).built.keys() == [1, 2]
  conditions.unreadable.add(Piece { file: 0, index: 0 })
  expect sync(files, [2], conditions).built.keys() == [2]
}

test "a damaged piece is sent again at once if there's nothing else to do" {
  conditions = Conditions {
    damage: Map.of_pairs([(Piece { file: 0, index: 0 }, 1)]),
    planning_time: 5s,
  }

  // That's time for two plans.
  expect sync([source(0, 1000)], [0], conditions).took < 11s
}
