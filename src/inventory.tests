import random
import tasks
import ./catalogs { derived, file_checksum, piece_checksum, source, wrong_checksum }

// File 0 has two pieces. File 1 is built from it, and file 2 from both.
fn chain() -> Catalog {
  Catalog.new([source(0, 70_000), derived(1, 10, 5, [0]), derived(2, 10, 5, [0, 1])])
}

test "a held file only counts if its checksum is right" {
  var inventory = Inventory.new()
  inventory.hold(chain(), 0, file_checksum(1))
  expect inventory.start_build(chain(), 1) == :waits_for(0)

  inventory.hold(chain(), 0, file_checksum(0))
  expect inventory.start_build(chain(), 1) == :started
  expect inventory.start_build(chain(), 1) == :not_buildable
  expect inventory.start_build(chain(), 2) == :waits_for(1)
}

test "a download is verified by all of its pieces, in order" {
  var inventory = Inventory.new()
  expect inventory.confirm_piece(chain(), 0, 0, wrong_checksum) == :damaged
  expect inventory.confirm_piece(chain(), 0, 1, piece_checksum(0, 1)) == :ignored
  expect inventory.confirm_piece(chain(), 0, 0, piece_checksum(0, 0)) == :confirmed
  expect not inventory.has(0)
  expect inventory.confirm_piece(chain(), 0, 1, piece_checksum(0, 1)) == :completed
  expect inventory.has(0)
}

test "a bad build isn't an input until it has been downloaded" {
  var inventory = Inventory.new()
  inventory.hold(chain(), 0, file_checksum(0))
  expect inventory.start_build(chain(), 1) == :started
  inventory.end_build(chain(), 1, wrong_checksum)

  inventory.hold(chain(), 1, file_checksum(1))
  expect inventory.start_build(chain(), 1) == :not_buildable
  expect inventory.start_build(chain(), 2) == :waits_for(1)

  expect inventory.confirm_piece(chain(), 1, 0, piece_checksum(1, 0)) == :completed
  expect inventory.start_build(chain(), 2) == :started
}

const input_count = 40_000

// Brings the inputs of one build in this order, and tries it again whenever a session would.
fn build_promptly(arrivals: [FileId]) {
  inputs: List<FileId> = List.filled_by(input_count, id => id)
  catalog = Catalog.new(inputs.map(id => source(id, 1)) + [derived(input_count, 1, 1, inputs)])
  tasks.isolated(limits: tasks.Limits { cpu: :total(2s) }, () => {
    var inventory = Inventory.new()
    var start = inventory.start_build(catalog, input_count)
    for id in arrivals {
      expect start is :waits_for(_)
      _ = inventory.confirm_piece(catalog, id, 0, piece_checksum(id, 0))
      if start == :waits_for(id) { start = inventory.start_build(catalog, input_count) }
    }

    expect start is :started
  })
}

test "inputs that arrive backward don't keep the server busy" {
  build_promptly(List.filled_by(input_count, at => input_count - 1 - at))
}

test "inputs that arrive in runs from any place in a recipe don't keep the server busy" {
  var shuffled: List<FileId> = List.filled_by(input_count, id => id), rng = random.new(1)
  rng.shuffle(edit shuffled)

  // They come outward from one place in the recipe, or inward to it, in runs of some length.
  (center, direction) = (each(0, input_count / 2, input_count), each(1, -1))
  run_size = each(1, 10, 1000, 2 * input_count)
  build_promptly(shuffled.sorted_by(id => direction * (id - center).abs() / run_size))
}
