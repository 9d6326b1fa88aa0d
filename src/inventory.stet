// What one workstation is known to have. Only this module can mark a file as verified.
import ./catalog { Catalog, Checksum, FileId }

// A file is `download_only` once its build has gone wrong or been canceled, and `replaced` when it
// has then been downloaded.
pub table Stage | is_verified: Bool {
  missing       | false
  building      | false
  download_only | false
  held          | true
  downloaded    | true
  replaced      | true
  built         | true
}

// Why a file can't be downloaded.
pub type DownloadFailure = damaged | unavailable

pub type Inventory {
  stages: Map<FileId, Stage> = Map(),
  confirmed_counts: Map<FileId, Size> = Map(),
  unchecked_counts: Map<FileId, Size> = Map(),  // A build's inputs after this many were verified.
  given_up: Map<FileId, DownloadFailure> = Map(),
}
  // A file that was given up is never verified, so it's never an input, and it's never being built.
  claim every id, _ in @given_up { @stage(id) is :missing | :download_only }

  claim every method { only_moves_forward(old self, self) }
  claim every method except [confirm_piece] { keeps_piece_counts(old self, self) }
  claim every method except [give_up] { identical(@given_up, old @given_up) }

// A file that's verified or given up stays so, and one whose build went wrong can only be verified
// by a download.
pub spec fn only_moves_forward(was: Inventory, now: Inventory) -> Bool {
  every id: FileId {
    (if was.has(id) { now.stage(id) == was.stage(id) })
      and (if was.is_given_up(id) { now.is_given_up(id) })
      and if was.stage(id) is :download_only { now.stage(id) is :download_only | :replaced }
  }
}

pub spec fn keeps_other_stages(was: Inventory, now: Inventory, id: FileId) -> Bool {
  every other: FileId { other == id or now.stage(other) == was.stage(other) }
}

pub spec fn keeps_piece_counts(was: Inventory, now: Inventory) -> Bool {
  every id: FileId { now.confirmed_pieces(id) == was.confirmed_pieces(id) }
}

pub fn Inventory.new() -> Inventory {
  claim every id: FileId {
    result.stage(id) is :missing and result.confirmed_pieces(id) == 0 and not result.is_given_up(id)
  }

  Inventory {}
}

pub fn Inventory.stage(self, id: FileId) -> Stage { @stages.get(id) else :missing }

pub fn Inventory.has(self, id: FileId) -> Bool {
  claim result == (@stage(id) is :held | :downloaded | :replaced | :built)

  @stage(id).is_verified
}

pub fn Inventory.is_given_up(self, id: FileId) -> Bool { @given_up.has(id) }

pub fn Inventory.why_given_up(self, id: FileId) -> DownloadFailure? { @given_up.get(id) }

// Rules the file out for good, unless it's verified already.
pub fn Inventory.give_up(edit self, id: FileId, reason: DownloadFailure) {
  require @stage(id) is not :building
  claim every other: FileId {
    @stage(other) == (old self).stage(other)
      and @is_given_up(other) == ((old self).is_given_up(other) or (other == id and not @has(id)))
  }

  if not @has(id) { @given_up[id] = reason }
}

// How many of the file's pieces have arrived intact, counting from its start.
pub fn Inventory.confirmed_pieces(self, id: FileId) -> Size { @confirmed_counts.get(id) else 0 }

// Records a file that the workstation had already. An out-of-date copy doesn't count.
pub fn Inventory.hold(edit self, catalog: Catalog, id: FileId, checksum: Checksum) {
  require not @is_given_up(id)
  spec counts = (old self).stage(id) is :missing and checksum == catalog.files[id].checksum
  claim @stage(id) == if counts { :held } else { (old self).stage(id) }
  claim keeps_other_stages(old self, self, id)

  if @stage(id) is :missing and checksum == catalog.files[id].checksum { @stages[id] = :held }
}

pub type Receipt = ignored | damaged | confirmed | completed

// Pieces only count in order, so those that follow a damaged one are ignored, and sent again.
pub fn Inventory.confirm_piece(
  edit self,
  catalog: Catalog,
  id: FileId,
  index: Size,
  checksum: Checksum,
) -> Receipt {
  spec expected = catalog.files[id].piece_checksums
  spec was_confirmed = (old self).confirmed_pieces(id)
  spec counts = not (old self).has(id)
    and not (old self).is_given_up(id)
    and index == was_confirmed
    and expected.get(index) == checksum
  claim @confirmed_pieces(id) == was_confirmed + if counts { 1 } else { 0 }
  claim every other: FileId {
    other == id or @confirmed_pieces(other) == (old self).confirmed_pieces(other)
  }

  claim (result is :completed) == (counts and index == expected.size - 1)
  claim if result is not :completed { @stage(id) == (old self).stage(id) }
  claim if result is :completed {
    @stage(id) == if (old self).stage(id) is :download_only { :replaced } else { :downloaded }
  }

  claim keeps_other_stages(old self, self, id)

  checksums = catalog.files[id].piece_checksums
  if @has(id) or @is_given_up(id) or index != @confirmed_pieces(id) { return :ignored }
  if checksums.get(index) != checksum { return :damaged }

  @confirmed_counts[id] = index + 1
  if index + 1 < checksums.size { return :confirmed }
  @stages[id] = if @stage(id) is :download_only { :replaced } else { :downloaded }
  :completed
}

pub type BuildStart = started | waits_for(FileId) | not_buildable

pub spec fn has_all_inputs(inventory: Inventory, catalog: Catalog, id: FileId) -> Bool {
  catalog.files.get(id)?.recipe is some(recipe)
    and every input in recipe.inputs { inventory.has(input) }
}

// A file is built at most once, and only when all of its inputs are verified.
pub fn Inventory.start_build(edit self, catalog: Catalog, id: FileId) -> BuildStart {
  claim (result is :started)
    == ((old self).stage(id) is :missing
      and not @is_given_up(id)
      and has_all_inputs(old self, catalog, id))
  claim if result is :waits_for(input) {
    not @has(input) and catalog.files[id].recipe is some(recipe) and recipe.inputs.has(input)
  }

  claim @stage(id) == if result is :started { :building } else { (old self).stage(id) }
  claim keeps_other_stages(old self, self, id)

  recipe = catalog.files[id].recipe else return :not_buildable
  if @stage(id) is not :missing or @is_given_up(id) { return :not_buildable }

  // Inputs tend to arrive in order, so the last is the best one to wait for. The search carries on
  // from where it stopped, and only looks at them all again when it's about to start the build.
  unchecked = recipe.inputs.first_items(@unchecked_counts.get(id) else recipe.inputs.size)
  missing_at = unchecked.find_last_where(input => not @has(input))
    else recipe.inputs.find_last_where(input => not @has(input))
  if missing_at is some(at) {
    @unchecked_counts[id] = at + 1
    return :waits_for(recipe.inputs[at])
  }

  @stages[id] = :building
  :started
}

// Ends a build, which has no checksum if it failed or was canceled.
pub fn Inventory.end_build(edit self, catalog: Catalog, id: FileId, checksum: Checksum?) {
  require @stage(id) is :building
  claim @stage(id) == if checksum == catalog.files[id].checksum { :built } else { :download_only }
  claim keeps_other_stages(old self, self, id)

  @stages[id] = if checksum == catalog.files[id].checksum { :built } else { :download_only }
}
