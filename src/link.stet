// The download side of a session: which piece goes next, and how many may be on their way.
import ./catalog { Catalog, File, FileId, piece_size }
import ./schedule { Micros }

// Bytes per second. On a slower link, one piece would take so long that it looked like silence.
pub type LinkSpeed = Int where 10_000 <= it <= 1_000_000_000_000

// An order to build waits behind the pieces that were sent before it, so only about a quarter of a
// second's worth may be unanswered. That's enough to keep the link busy over a round trip.
const windows_per_second = 4
const min_window_size = 2 * piece_size
pub const max_pieces_in_flight = 256

pub data Piece { file: FileId, index: Size }

pub fn Piece.offset(self) -> Size { @index * piece_size }

pub fn Piece.size(self, catalog: Catalog) -> Size {
  min(piece_size, catalog.files[@file].size - @offset())
}

pub type Link {
  pub speed: LinkSpeed,
  pub readonly planned: ProofOnly<List<FileId>> = proof_only([]),  // the latest plan's downloads
  queue: Deque<FileId> = Deque(),                                  // what's left of them
  sent_counts: Map<FileId, Size> = Map(),
  given_up: Set<FileId> = Set(),  // These are passed over, even if they're in the queue.
  in_flight: Deque<Piece> = Deque(),
  bytes_in_flight: Size = 0,
  pub readonly total_answered: Size = 0,
}
  claim @queue.size <= @planned.size and @queue.items() == @planned[@planned.size - @queue.size..]
  claim every method except [follow] { @planned == old @planned }

spec fn size_of(piece: Piece, catalog: Catalog) -> Int {
  min(piece_size, (catalog.files.get(piece.file)?.size else 0) - piece.index * piece_size)
}

// The window is only taken up by pieces that haven't been answered.
pub spec fn has_true_window(link: Link, catalog: Catalog) -> Bool {
  link.bytes_in_flight == link.in_flight.items().sum(piece => size_of(piece, catalog))
}

// If the file has been sent past piece `first`, that one is on its way, and the rest follow it.
pub spec fn carries(link: Link, id: FileId, first: Size) -> Bool {
  pieces = link.in_flight.items()
  sent = link.sent_pieces(id)
  (if first < sent {
    any piece in pieces { piece.file == id and piece.index == first }
  })
    and every at, piece in pieces {
      if piece.file == id and first <= piece.index and piece.index + 1 < sent {
        any later in at + 1..pieces.size {
          pieces[later].file == id and pieces[later].index == piece.index + 1
        }
      }
    }
}

pub spec fn pieces_sent(link: Link) -> Int { link.total_answered + link.in_flight.size }

pub spec fn is_queued(link: Link, id: FileId) -> Bool { link.queue.items().has(id) }

pub spec fn passes_over(link: Link, id: FileId) -> Bool { link.given_up.has(id) }

pub spec fn is_latest(link: Link, piece: Piece) -> Bool { link.in_flight.items().last() == piece }

pub fn Link.new(speed: LinkSpeed) -> Link { Link { speed } }

pub fn Link.is_quiet(self) -> Bool { @in_flight.is_empty() }

pub fn Link.in_flight_count(self) -> Size { @in_flight.size }

pub fn Link.oldest_in_flight(self) -> Piece? { @in_flight.first() }

pub fn Link.total_sent(self) -> Size { @total_answered + @in_flight.size }

pub fn Link.sent_pieces(self, id: FileId) -> Size { @sent_counts.get(id) else 0 }

pub fn Link.has_sent_all(self, id: FileId, file: File) -> Bool {
  @sent_pieces(id) == file.piece_checksums.size
}

pub fn Link.has_more_to_send(self, id: FileId, file: File) -> Bool {
  not @has_sent_all(id, file) and not @given_up.has(id)
}

// The fewest whole microseconds in which a link of this speed carries these bytes.
pub spec fn transfer_time(bytes: Int, speed: LinkSpeed) -> Int {
  claim result * speed >= bytes * 1_000_000 > (result - 1) * speed

  (bytes * 1_000_000 + speed - 1).floor_div(speed)
}

pub spec fn unsent_time(link: Link, catalog: Catalog, id: FileId) -> Int {
  size = catalog.files.get(id)?.size else 0
  transfer_time(size - min(size, link.sent_pieces(id) * piece_size), link.speed)
}

// How long the unsent part of the file would take.
pub fn Link.download_time(self, id: FileId, file: File) -> Micros {
  claim result == transfer_time(file.size - min(file.size, @sent_pieces(id) * piece_size), @speed)

  unsent = max(file.size - @sent_pieces(id) * piece_size, 0)
  (unsent * 1_000_000).ceil_div(@speed)
}

// Replaces the queue. A file that was partly sent carries on from where it stopped.
pub fn Link.follow(edit self, take downloads: List<FileId>) {
  @planned = proof_only(downloads)
  @queue = Deque.of(downloads)
}

// Makes this the next piece of its file to be sent.
pub fn Link.continue_from(edit self, piece: Piece) { @sent_counts[piece.file] = piece.index }

// Sends no more of the file.
pub fn Link.give_up(edit self, id: FileId) { @given_up.add(id) }

fn Link.window_size(self) -> Size { max(@speed / windows_per_second, min_window_size) }

// The longest that an order could wait behind pieces, or none if the downloads are over.
pub fn Link.order_delay(self) -> Micros? {
  if @is_quiet() and @queue.is_empty() { return none }
  ((@window_size() + piece_size) * 1_000_000).ceil_div(@speed)
}

pub fn Link.next_piece(edit self, catalog: Catalog) -> Piece? {
  claim if result is some(piece) { @planned.has(piece.file) and is_latest(self, piece) }
  claim if has_true_window(old self, catalog) { has_true_window(self, catalog) }

  claim every id: FileId {
    every first: Size {
      if carries(old self, id, first) { carries(self, id, first) }
    }
  }

  // A file only leaves the queue when it has all been sent or is given up, and nothing more of it
  // is sent then.
  claim every id: FileId {
    if catalog.files.get(id) is some(file) and is_queued(old self, id) {
      is_queued(self, id) or not @has_more_to_send(id, file)
    }
  }

  claim every id: FileId {
    if catalog.files.get(id) is some(file) and (old self).has_sent_all(id, file) {
      @has_sent_all(id, file) and result?.file != id
    }
  }

  claim if result is some(piece) { not passes_over(self, piece.file) }
  claim pieces_sent(self) == pieces_sent(old self) + if result is none { 0 } else { 1 }

  // A quiet link always has room.
  claim if result is none and @is_quiet() and has_true_window(old self, catalog) {
    @queue.is_empty()
  }

  // It's the next piece of the first file in the queue that has more to send.
  claim if result is some(piece) {
    piece.index == (old self).sent_pieces(piece.file)
      and @queue.first() == piece.file
      and @queue.size <= old @queue.size
      and every id in (old @queue).items()[..old @queue.size - @queue.size] {
        catalog.files.get(id) is some(file) and not (old self).has_more_to_send(id, file)
      }
  }

  if @bytes_in_flight >= @window_size() or @in_flight.size >= max_pieces_in_flight { return none }

  loop {
    id = try @queue.first()
    if not @has_more_to_send(id, catalog.files[id]) {
      @queue.pop_front()
      continue
    }

    piece = Piece { file: id, index: @sent_pieces(id) }
    @sent_counts[id] = piece.index + 1
    @in_flight.push_back(piece)
    @bytes_in_flight += piece.size(catalog)
    return piece
  }
}

// Stops expecting an answer to the latest piece, which couldn't be sent after all.
pub fn Link.take_back(edit self, catalog: Catalog, piece: Piece) {
  proved require is_latest(self, piece)
  claim if has_true_window(old self, catalog) { has_true_window(self, catalog) }
  claim every id: FileId {
    every first: Size {
      if id != piece.file and carries(old self, id, first) { carries(self, id, first) }
    }
  }

  @in_flight.pop_back()
  @continue_from(piece)
  @bytes_in_flight -= piece.size(catalog)
}

// Pieces are answered in the order that they were sent. Returns false for any other.
pub fn Link.take_answer(edit self, catalog: Catalog, piece: Piece) -> Bool {
  claim if has_true_window(old self, catalog) { has_true_window(self, catalog) }
  claim every id: FileId {
    every first: Size {
      if carries(old self, id, first) {
        if result and piece.file == id and piece.index == first {
          carries(self, id, first + 1)
        } else {
          carries(self, id, first)
        }
      }
    }
  }

  if @oldest_in_flight() != piece { return false }
  @in_flight.pop_front()
  @total_answered += 1
  @bytes_in_flight -= piece.size(catalog)
  true
}
