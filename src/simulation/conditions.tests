// What a simulated workstation starts with, and what happens to it.
import ../catalog { Checksum, File, FileId }
import ../catalogs { file_checksum, piece_checksum, wrong_checksum }
import ../link { LinkSpeed, Piece }
import ../messages { Refusal }
import ../pace { BuildSpeed }
import ../schedule { CoreCount }

pub data Drive {
  placed: Map<FileId, Checksum> = Map(),   // files in their real places
  pieces: Map<Piece, Checksum> = Map(),    // unfinished downloads
  outputs: Map<FileId, Checksum> = Map(),  // builds that haven't been accepted or rejected
}

pub fn Drive.is_good(self, id: FileId) -> Bool { @placed.get(id) == file_checksum(id) }

pub fn Drive.is_intact(self, piece: Piece) -> Bool {
  @pieces.get(piece) == piece_checksum(piece.file, piece.index)
}

pub type Holding = nothing | current | out_of_date
pub type KeptPiece = intact | torn | lost

pub fn Drive.hold(edit self, file: File, id: FileId, holding: Holding, kept: [KeptPiece]) {
  match holding {
    :nothing => {}
    :current => @placed[id] = file_checksum(id)
    :out_of_date => @placed[id] = wrong_checksum
  }

  for index, piece in kept.first_items(file.piece_checksums.size) {
    match piece {
      :intact => @pieces[Piece { file: id, index }] = piece_checksum(id, index)
      :torn => @pieces[Piece { file: id, index }] = wrong_checksum
      :lost => {}
    }
  }
}

pub type Fault = none_at_all | slow(factor: u8) | hangs | wrong | crashes

// Something that the workstation does partway. Its real speeds change to those that it reports.
// A `want` picks one of the catalog's files.
pub type Change = link(LinkSpeed) | speed(BuildSpeed) | cores(CoreCount) | want(u8) | reconnect

pub data Conditions {
  faults: List<Fault> = [],           // of each file's build. Those past the end have none.
  damage: Map<Piece, Size> = Map(),   // how many times each piece arrives damaged
  unreadable: Set<Piece> = Set(),     // on the server
  changes: List<(u8, Change)> = [],   // each with the number of steps since the one before
  link_speed: LinkSpeed = 1_000_000,  // the real speeds, which may not be the reported ones
  build_speed: Int = 100,
  core_count: CoreCount = 1,
  planning_time: Duration = 0s,
  report_delay: Duration = 0s,
}

pub fn Conditions.fault_of(self, id: FileId) -> Fault { @faults.get(id) else :none_at_all }

pub fn Conditions.can_cause(self, refusal: Refusal) -> Bool {
  match refusal {
    :damaged(id) => @damage.any((piece, count) => piece.file == id and count >= 5)
    :unavailable(id) => @unreadable.any(piece => piece.file == id)
    else => false
  }
}
