import ./catalogs { source }

fn files() -> Catalog {
  Catalog.new([source(0, 100 << 20), source(1, 70_000), source(2, 0)])
}

fn Link.drain(edit self) -> List<(Int, Int)> {
  var pieces = List<(Int, Int)>()
  while @next_piece(files()) is some(piece) { pieces.push((piece.file, piece.index)) }

  pieces
}

test "the window is a quarter of a second, from 2 pieces to 256" {
  (speed, count) = each((10_000, 2), (40 * piece_size, 10), (1_000_000_000_000, 256))
  var link = Link.new(speed)
  link.follow([0])
  expect link.drain().size == count

  expect not link.take_answer(files(), Piece { file: 0, index: 1 })
  expect link.take_answer(files(), Piece { file: 0, index: 0 })
  expect link.drain() == [(0, count)]
}

test "a new plan interrupts a file, which later carries on" {
  var link = Link.new(10_000)
  link.follow([0])
  expect link.drain() == [(0, 0), (0, 1)]
  for index in 0..2 { expect link.take_answer(files(), Piece { file: 0, index }) }

  link.follow([2, 1, 0])
  expect link.drain() == [(2, 0), (1, 0), (1, 1), (0, 2)]
}

test "an answered piece gives back all of its room in the window" {
  var link = Link.new(10_000)
  link.follow([1, 2])
  for (file, index) in link.drain() { expect link.take_answer(files(), Piece { file, index }) }

  expect link.is_quiet() and link.bytes_in_flight == 0
}

test "a file that's given up is passed over, and what's left of it still counts as unsent" {
  var link = Link.new(1_000_000)
  link.follow([2, 1])
  link.take_back(files(), link.next_piece(files()) else panic("the link is quiet"))
  link.give_up(2)
  expect link.drain() == [(1, 0), (1, 1)] and not link.has_sent_all(2, files().files[2])
}

test "only the unsent part of a file takes time" {
  var link = Link.new(10_000)
  expect link.download_time(1, files().files[1]) == 7_000_000
  link.continue_from(Piece { file: 1, index: 1 })
  expect link.download_time(1, files().files[1]) == 446_400
  link.continue_from(Piece { file: 1, index: 2 })
  expect link.download_time(1, files().files[1]) == 0
}
