// The files that the server publishes, with their recipes and checksums. It's read once, at the
// start, and never changes.
import cores
import io
import sha256 { Sha256 }
import ./recipes { Listing, Recipe }

pub const piece_size = 64 << 10
const max_total_size = 1 << 40

pub type Checksum = [u8; 32]  // SHA-256

// A file's position in the catalog. A recipe's inputs have lower ids than its output.
pub type FileId = Size

pub data File {
  name: Text,
  size: Size,
  checksum: Checksum,
  piece_checksums: List<Checksum>,  // An empty file has one piece, which is empty.
  recipe: Recipe?,
}

pub type Catalog {
  pub readonly files: List<File>,
  pub readonly total_name_size: Size,
  ids: Map<Text, FileId>,
}
  claim every id, file in @files { is_well_formed(id, file) }

// The file has a checksum for each of its pieces, and comes after its inputs.
fn is_well_formed(id: FileId, file: File) -> Bool {
  if file.piece_checksums.size != max(file.size.ceil_div(piece_size), 1) { return false }
  recipe = file.recipe else return true
  recipe.inputs.all(input => input < id)
}

pub fn Catalog.new(take files: List<File>) -> Catalog {
  require every id, file in files { is_well_formed(id, file) }

  var ids = Map<Text, FileId>()
  for id, file in files { ids[file.name] = id }

  total_name_size = files.sum(file => file.name.size)
  Catalog { files, total_name_size, ids }
}

pub fn Catalog.find(self, name: Str) -> FileId? { @ids.get(name) }

pub fn Catalog.recipe(self, id: FileId) -> read Recipe {
  @files[id].recipe else panic("only a file with a recipe is built")
}

pub type LoadError = too_large | shrank(name: Text)

pub LoadError is Shown {
  fn text(self) -> LogLine {
    match self {
      :too_large => "the files add up to over 1 TiB"
      :shrank(name) => "the file {name} shrank while it was being read"
    }
  }
}

fn scan(folder: io.Folder, listing: Listing) -> File {
  opened = folder.open(listing.name)
  size = opened.size()
  if size > max_total_size { fail LoadError.too_large }

  var whole = Sha256.new(), piece_checksums = List<Checksum>()
  for offset in 0..max(size, 1) by piece_size {
    piece = opened.read_exact(offset, min(piece_size, size - offset))
      else fail LoadError.shrank(listing.name)
    whole.add(piece)
    piece_checksums.push(sha256.sha256(piece))
  }

  File {
    name: listing.name,
    size,
    checksum: whole.digest(),
    piece_checksums,
    recipe: listing.recipe,
  }
}

pub fn load(folder: io.Folder, recipes_text: Str) -> Catalog {
  files = cores.map(recipes.parse(recipes_text), listing => scan(folder, listing))
  if files.sum(file => file.size) > max_total_size { fail LoadError.too_large }
  Catalog.new(files)
}
