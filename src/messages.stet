// The protocol's lines, which README.md describes.
import codec
import ./catalog { Catalog, Checksum, FileId, piece_size }
import ./link { LinkSpeed, Piece }
import ./pace { BuildSpeed }
import ./schedule { CoreCount, Micros }

pub const max_line_size = 512

// What a workstation says before its session starts.
pub type Command =
  | stat(FileId)
  | link(LinkSpeed)
  | speed(BuildSpeed)
  | cores(CoreCount)
  | have(FileId, Checksum)
  | part(Piece, Checksum)
  | unknown_holding
  | want(FileId)
  | start

// What it says during the session.
pub type Report =
  | got(Piece, Checksum)
  | built(FileId, Checksum, elapsed: Duration)
  | failed(FileId)
  | link(LinkSpeed)
  | speed(BuildSpeed)
  | cores(CoreCount)
  | want(FileId)

// What the server tells it has happened.
pub type Notice =
  | plan(time: Micros, download_only_time: Micros, download_count: Size, build_count: Size)
  | added(FileId)
  | complete(FileId)
  | accept(FileId)
  | reject(FileId)
  | cancel(FileId)

// Why the server ends a connection.
pub type Refusal =
  | bad_line
  | unknown_file(name: Text)
  | no_link_speed
  | unexpected
  | damaged(FileId)
  | unavailable(FileId)

fn words_of(line: [u8]) -> List<Str> fails Refusal {
  (line.utf8() else fail :bad_line).words().list()
}

fn parse_file(catalog: Catalog, name: Str) -> FileId fails Refusal {
  catalog.find(name) else fail :unknown_file(name)
}

fn parse_number(digits: Str) -> Int fails Refusal { digits.parse_digits(10) else fail :bad_line }

fn parse_link_speed(digits: Str) -> LinkSpeed fails Refusal {
  LinkSpeed.of(parse_number(digits)) else fail :bad_line
}

fn parse_build_speed(digits: Str) -> BuildSpeed fails Refusal {
  BuildSpeed.of(parse_number(digits)) else fail :bad_line
}

fn parse_core_count(digits: Str) -> CoreCount fails Refusal {
  CoreCount.of(parse_number(digits)) else fail :bad_line
}

fn parse_checksum(hex: Str) -> Checksum fails Refusal {
  bytes = codec.from_hex(hex) else fail :bad_line
  if bytes.size != 32 { fail :bad_line }
  var checksum: Checksum = [0; 32]
  for at, byte in bytes { checksum[at] = byte }

  checksum
}

fn parse_piece_index(digits: Str) -> Size fails Refusal {
  offset = parse_number(digits)
  if offset % piece_size != 0 { fail :bad_line }
  offset / piece_size
}

pub fn parse_command(catalog: Catalog, line: [u8]) -> Command fails Refusal {
  match words_of(line) {
    ["stat", name] => :stat(parse_file(catalog, name))
    ["link", speed] => :link(parse_link_speed(speed))
    ["speed", speed] => :speed(parse_build_speed(speed))
    ["cores", count] => :cores(parse_core_count(count))
    ["have", name, hex] => {
      checksum = parse_checksum(hex)
      if catalog.find(name) is some(id) { :have(id, checksum) } else { :unknown_holding }
    }
    ["part", name, offset, hex] => {
      (index, checksum) = (parse_piece_index(offset), parse_checksum(hex))
      file = catalog.find(name) else return :unknown_holding
      :part(Piece { file, index }, checksum)
    }
    ["want", name] => :want(parse_file(catalog, name))
    ["start"] => :start
    else => fail :bad_line
  }
}

pub fn parse_report(catalog: Catalog, line: [u8]) -> Report fails Refusal {
  claim if fails Refusal(refusal) { refusal is :bad_line | :unknown_file(_) }

  match words_of(line) {
    ["got", name, offset, hex] => {
      piece = Piece { file: parse_file(catalog, name), index: parse_piece_index(offset) }
      :got(piece, parse_checksum(hex))
    }
    ["built", name, hex, ms] =>
      :built(parse_file(catalog, name), parse_checksum(hex), Duration.from_ms(parse_number(ms)))
    ["failed", name] => :failed(parse_file(catalog, name))
    ["link", speed] => :link(parse_link_speed(speed))
    ["speed", speed] => :speed(parse_build_speed(speed))
    ["cores", count] => :cores(parse_core_count(count))
    ["want", name] => :want(parse_file(catalog, name))
    else => fail :bad_line
  }
}

// How many bytes it takes to ask for every file.
pub fn size_of_all_wants(catalog: Catalog) -> Size {
  "want \r\n".size * catalog.files.size + catalog.total_name_size
}

fn describe(catalog: Catalog, id: FileId) -> Text {
  file = catalog.files[id]
  "{file.name} {file.size} {codec.hex(file.checksum)}"
}

pub fn file_line(catalog: Catalog, id: FileId) -> Text { "file {describe(catalog, id)}\n" }

// The piece's bytes follow this line.
pub fn piece_line(catalog: Catalog, piece: Piece) -> Text {
  file = catalog.files[piece.file]
  checksum = codec.hex(file.piece_checksums[piece.index])
  "piece {file.name} {piece.offset()} {piece.size(catalog)} {checksum}\n"
}

// Passes the line to `write` a little at a time, so that it can be measured without being made.
fn write_build_line(catalog: Catalog, id: FileId, write: fn(Str)) {
  recipe = catalog.recipe(id)
  write("build ")
  write(catalog.files[id].name)
  write(" ")
  write(recipe.tool)
  for input in recipe.inputs {
    write(" ")
    write(catalog.files[input].name)
  }

  write("\n")
}

pub fn build_line(catalog: Catalog, id: FileId) -> Text {
  var line = ""
  write_build_line(catalog, id, text => line.add(text))
  line
}

pub fn size_of_build_line(catalog: Catalog, id: FileId) -> Size {
  var size: Size = 0
  write_build_line(catalog, id, text => { size += text.size })
  size
}

pub fn done_line() -> Text { "done\n" }

pub fn Notice.line(self, catalog: Catalog) -> Text {
  match self {
    :plan(time, download_only_time, downloads, builds) =>
      "plan {time.ceil_div(1000)} {download_only_time.ceil_div(1000)} {downloads} {builds}\n"
    :added(id) => "added {catalog.files[id].name}\n"
    :complete(id) => "complete {describe(catalog, id)}\n"
    :accept(id) => "accept {catalog.files[id].name}\n"
    :reject(id) => "reject {catalog.files[id].name}\n"
    :cancel(id) => "cancel {catalog.files[id].name}\n"
  }
}

pub fn Refusal.line(self, catalog: Catalog) -> Text {
  match self {
    :bad_line => "error bad_line\n"
    :unknown_file(name) => "error unknown_file {name}\n"
    :no_link_speed => "error no_link_speed\n"
    :unexpected => "error unexpected\n"
    :damaged(id) => "error damaged {catalog.files[id].name}\n"
    :unavailable(id) => "error unavailable {catalog.files[id].name}\n"
  }
}
