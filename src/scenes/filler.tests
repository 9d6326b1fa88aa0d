// Catalogs of files whose sizes are all that matter.
import server/scenarios
import ../main { with_files }
import ./client { piece, send, sum }

// What a file holds if only its size matters.
pub fn filler(name: Str, size: Size) -> Text { name.repeat(size.ceil_div(name.size))[..size] }

// Publishes files of filler. Each size comes with the names of the files that have it.
pub fn with_sizes(recipes: Str, sizes: [(Text, Size)], scene: fn()) {
  var files = List<(Text, Text)>()
  for (names, size) in sizes {
    for name in names.words() { files.push((name, filler(name, size))) }
  }

  with_files(recipes, files, scene)
}

// Publishes a source s of one byte, and a file of this size for each recipe.
pub fn with_shapes(recipes: [Text], size: Size, scene: fn()) {
  names = recipes.map(recipe => recipe.cut(' ').0).join(" ")
  with_sizes(recipes.join("\n"), [("s", 1), (names, size)], scene)
}

// On the link that `ask_for` reports, a small file takes a second, and a large one ten.
pub const small = 1_000_000
pub const large = 10_000_000

// Says these lines and wants these files. It has s, and a link of 1 MB a second.
pub fn ask_for(connection: Str, lines: Str, names: Str) -> Text {
  wants = names.words().map(name => "want {name}\n").join("")
  send(connection, "link 1000000\nspeed 100\nhave s {sum("s")}\n{lines}{wants}start\n")
}

// What the server sends for a whole piece of filler.
pub fn filler_piece(name: Str, index: Size) -> Text {
  offset = index * 65_536
  piece(name, offset, filler(name, offset + 65_536)[offset..])
}

pub fn small_pieces(name: Str) -> List<Text> {
  List.filled_by(16, index => "piece {name} {index * 65_536}")
}

// The report of a good build of filler.
pub fn built(name: Str, size: Size, ms: Int) -> Text {
  "built {name} {sum(filler(name, size))} {ms}\n"
}
