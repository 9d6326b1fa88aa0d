// Makes catalogs for tests, with made-up checksums and no contents.
import ./catalog { Checksum, File, FileId, piece_size }
import ./recipes { Recipe, Work }

pub const wrong_checksum: Checksum = [255; 32]

fn made_up_checksum(id: FileId, part: Size) -> Checksum {
  var checksum: Checksum = [0; 32]
  for at, byte in u64(id).be_bytes() { checksum[at] = byte }
  for at, byte in u64(part).be_bytes() { checksum[8 + at] = byte }

  checksum
}

pub fn file_checksum(id: FileId) -> Checksum { made_up_checksum(id, 0) }

pub fn piece_checksum(id: FileId, index: Size) -> Checksum { made_up_checksum(id, index + 1) }

pub fn source(id: FileId, size: Size) -> File {
  File {
    name: "file{id}",
    size,
    checksum: file_checksum(id),
    piece_checksums: List.filled_by(
      max(size.ceil_div(piece_size), 1),
      at => piece_checksum(id, at),
    ),
    recipe: none,
  }
}

pub fn derived(id: FileId, size: Size, work: Work, inputs: [FileId]) -> File {
  File { ..source(id, size), recipe: Recipe { tool: "tool", work, inputs: copy inputs } }
}
