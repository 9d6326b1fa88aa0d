// Reads pieces from the disk, and checks each against the catalog.
import io
import sha256
import ./catalog { Catalog, FileId }
import ./link { Piece }

// Keeps the latest file open, since its next piece usually follows.
pub type PieceReader { latest: (FileId, io.File)? = none }

pub fn PieceReader.new() -> PieceReader { PieceReader {} }

// Logs why, and returns none, if the piece has changed or can't be read.
pub fn PieceReader.read(edit self, folder: io.Folder, catalog: Catalog, piece: Piece) -> List<u8>? {
  claim if result is some(bytes) {
    sha256.sha256(bytes) == catalog.files[piece.file].piece_checksums[piece.index]
  }

  file = catalog.files[piece.file]
  found = @read_unchecked(folder, catalog, piece) catch e {
    Log.line("can't read a published file: {e}")
    return none
  }

  if found is some(bytes) and sha256.sha256(bytes) == file.piece_checksums[piece.index] {
    return bytes
  }

  Log.line("the file {file.name} has changed since the server started")
  none
}

fn PieceReader.read_unchecked(
  edit self,
  folder: io.Folder,
  catalog: Catalog,
  piece: Piece,
) -> List<u8>? {
  if @latest is some((id, opened)) and id == piece.file {
    return opened.read_exact(piece.offset(), piece.size(catalog))
  }

  @latest = none
  opened = folder.open(catalog.files[piece.file].name)
  bytes = opened.read_exact(piece.offset(), piece.size(catalog))
  @latest = (piece.file, opened)
  bytes
}
