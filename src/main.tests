// These tests run the real main on a simulated network, disk and clock.
import codec
import random
import sha256
import tasks
import server/scenarios {
  checkpoint, remove_file, run_command, send_sigterm, start, wait, write_bytes, write_bytes_until,
  write_file,
}

with scenarios

const arguments = "--listen 127.0.0.1:8090 --files files --recipes recipes.txt"

// Runs the scene against a server that publishes these files, each a name and its contents.
fn with_files(recipes: Str, files: [(Text, Text)], scene: fn()) {
  paths = files.map(file => "files/{file.0}")
  var disk: List<(Str, [u8])> = [("recipes.txt", recipes)]
  for at, file in files { disk.push((paths[at], file.1)) }

  scenarios.run(main, settings: arguments.words().list(), files: disk, scene)
}

// The hull is two full pieces and a short one.
const model = "v 0 0 0"
const hull: Text = "a".repeat(65_536) + "b".repeat(65_536) + "end"

fn with_car(scene: fn()) {
  files: List<(Text, Text)> = [
    ("car.obj", model),
    ("car.hull", hull),
    ("car.tags", ""),
    ("secret", "x"),
  ]
  with_files("car.hull hull 1000 car.obj\ncar.tags tag 1000 car.hull\n", files, scene)
}

// What a file holds if only its size matters.
fn filler(name: Str, size: Size) -> Text { name.repeat(size.ceil_div(name.size))[..size] }

// Publishes files of filler. Each size comes with the names of the files that have it.
fn with_sizes(recipes: Str, sizes: [(Text, Size)], scene: fn()) {
  var files = List<(Text, Text)>()
  for (names, size) in sizes {
    for name in names.words() { files.push((name, filler(name, size))) }
  }

  with_files(recipes, files, scene)
}

// On the link that `ask_for` reports, a small file takes a second, and a large one ten.
const small = 1_000_000
const large = 10_000_000

// What the server sends for a whole piece of filler.
fn filler_piece(name: Str, index: Size) -> Text {
  offset = index * 65_536
  piece(name, offset, filler(name, offset + 65_536)[offset..])
}

// The report of a good build of filler.
fn built(name: Str, size: Size, ms: Int) -> Text { "built {name} {sum(filler(name, size))} {ms}\n" }

// Sends text on the named connection, which stays open, and returns what arrives within a second.
fn send(connection: Str, text: Str) -> Text {
  write_bytes(connection, text, 1s).bytes().utf8_lossy()
}

// The same, for text that should make the server close the connection.
fn send_last(connection: Str, text: Str) -> Text {
  reply = write_bytes(connection, text, 1s)
  expect reply.is_closed()
  reply.bytes().utf8_lossy()
}

// One of the server's lines, and the piece that follows it, if it's a `piece` line.
data Message { line: Text, piece: PieceSent? }
data PieceSent { name: Text, offset: Int, contents: Text }

// Expects whole messages, and pieces that have the checksums that they're sent with.
fn messages_in(reply: Str) -> List<Message> {
  var messages = List<Message>(), rest = reply
  while not rest.is_empty() {
    (line, after) = rest.cut('\n')
    rest = after else panic("a reply has whole lines")
    var sent: PieceSent? = none
    if line.words().list() is ["piece", name, offset, size_digits, checksum] {
      size = size_digits.to_int() else panic("it's a number")
      expect sum(rest[..size]) == checksum
      sent = PieceSent {
        name,
        offset: offset.to_int() else panic("it's a number"),
        contents: rest[..size],
      }

      rest = rest[size..]
    }

    messages.push(Message { line, piece: sent })
  }

  messages
}

fn sum(contents: Str) -> Text { codec.hex(sha256.sha256(contents)) }

// What the server sends for a piece, and the workstation's answer to it.
fn piece(name: Str, offset: Int, contents: Str) -> Text {
  "piece {name} {offset} {contents.size} {sum(contents)}\n{contents}"
}

fn got(name: Str, offset: Int, contents: Str) -> Text { "got {name} {offset} {sum(contents)}\n" }

fn complete(name: Str, contents: Str) -> Text {
  "complete {name} {contents.size} {sum(contents)}\n"
}

fn hull_part(index: Size) -> Text { hull[index * 65_536..min(hull.size, (index + 1) * 65_536)] }

fn hull_piece(index: Size) -> Text { piece("car.hull", index * 65_536, hull_part(index)) }

fn got_hull(index: Size) -> Text { got("car.hull", index * 65_536, hull_part(index)) }

test "stat gives a file's size and checksum" {
  with_car(() => {
    expect send("a", "stat car.hull\n") == "file car.hull 131075 {sum(hull)}\n"
    expect send("a", "stat car.tags\n")
      == "file car.tags 0 e3b0c44298fc1c149afbf4c8996fb92427ae41e4649b934ca495991b7852b855\n"
  })
}

test "only the files that the recipes name are published" {
  with_car(() => {
    expect send_last("a", "stat secret\n") == "error unknown_file secret\n"
    expect send_last("b", "want ../recipes.txt\n") == "error unknown_file ../recipes.txt\n"
  })
}

test "a bad line closes the connection" {
  with_car(() => {
    expect send_last("a", "hello\nstat car.obj\n") == "error bad_line\n"
    expect send_last("b", "stat {"x".repeat(600)}\n") == "error bad_line\n"
  })
}

test "the server doesn't start with a missing file or a bad recipe" {
  (recipes, reason) = each(("a hull 5 lost", "lost"), ("a hull 5 a", "a is built from itself"))
  scenarios.run(main, autostart: false, files: [("recipes.txt", recipes), ("files/a", "")], () => {
    since = checkpoint()
    _ = run_command(arguments)
    expect since.exit_codes() == [1] and since.was_logged(reason)
  })
}

test "a shutdown doesn't wait for an idle workstation" {
  with_car(() => {
    _ = send("a", "stat car.obj\n")
    since = checkpoint()
    send_sigterm()
    expect since.exit_codes() == [0] and checkpoint().at - since.at < 3000
    expect send("a", "") == "error stopping\n"
  })
}

test "files are sent in pieces, as the earlier ones are answered" {
  with_car(() => {
    expect send("a", "link 10000\nwant car.hull\nwant car.tags\nwant car.hull\nstart\n")
      == "plan 13108 13108 2 0\n" + hull_piece(0) + hull_piece(1)
    expect send("a", got_hull(0)) == hull_piece(2) + piece("car.tags", 0, "")
    expect send("a", got_hull(1) + got_hull(2)) == complete("car.hull", hull)
    expect send_last("a", got("car.tags", 0, "")) == complete("car.tags", "") + "done\n"
  })
}

test "a held file isn't sent, unless it's out of date" {
  with_car(() => {
    request = "link 10000\nwant car.obj\nhave notes.txt {sum("")}\nhave car.obj {sum(model)}\n"
    expect send_last("a", "{request}start\n") == "plan 0 0 0 0\ndone\n"
    expect send("b", "{request}have car.obj {sum("old")}\nstart\n")
      == "plan 1 1 1 0\n" + piece("car.obj", 0, model)
  })
}

test "a damaged piece is sent again, but not forever" {
  with_car(() => {
    offer = "plan 1 1 1 0\n" + piece("car.obj", 0, model)
    for name in ["a", "b"] {
      expect send(name, "link 10000\nwant car.obj\nstart\n") == offer
      for _ in 0..4 { expect send(name, got("car.obj", 0, "noise")) == offer }
    }

    expect send_last("a", got("car.obj", 0, model)) == complete("car.obj", model) + "done\n"
    expect send_last("b", got("car.obj", 0, "noise")) == "error damaged car.obj\n"
  })
}

test "a file that has changed on the server's disk isn't sent" {
  with_car(() => {
    match each("v 1 1 1", "v", "gone") {
      "gone" => remove_file("files/car.obj")
      contents => write_file("files/car.obj", contents)
    }

    reply = send_last("a", "link 10000\nwant car.obj\nstart\n")
    expect reply.ends_with("error unavailable car.obj\n") and not reply.contains("piece")
  })
}

test "a request or an answer that makes no sense is refused" {
  with_car(() => {
    expect send_last("a", "want car.obj\nstart\n") == "error no_link_speed\n"
    expect send_last("b", "link 9999\n") == "error bad_line\n"
    expect send_last("c", "have car.obj 12ab\n") == "error bad_line\n"
    _ = send("d", "link 10000\nwant car.hull\nstart\n")
    expect send_last("d", got_hull(1)) == "error unexpected\n"
  })
}

test "a line with a bad number or checksum is refused, before the start or after it" {
  with_car(() => {
    line = each(
      "speed -1",
      "speed 1000001",
      "cores 0",
      "cores 257",
      "cores two",
      "cores",
      "cores 2 2",
      "link 1000000000001",
      "link 99999999999999999999",
      "part car.hull 1 {sum("")}",
      "have car.obj {"g".repeat(64)}",
      "got car.obj 1 {sum(model)}",
      "got car.obj 0 {sum(model)}00",
      "built car.hull {sum(hull)} soon",
      "",
    )

    expect send_last("a", "{line}\n") == "error bad_line\n"
    _ = send("b", "link 10000\nwant car.obj\nstart\n")
    expect send_last("b", "{line}\n") == "error bad_line\n"
  })
}

test "a line may have 512 bytes and end in CR LF, before the start or after it" {
  with_car(() => {
    opening = each("", "link 10000\nwant car.obj\nstart\n")
    longest = "speed 0".pad_end(512)
    _ = send("a", opening + longest + "\r")
    expect not send("a", "\n").contains("error")
    expect send_last("a", longest + each(" \n", "  ")) == "error bad_line\n"
  })
}

test "an answer may come right behind the start" {
  with_car(() => {
    expect send_last("a", "link 10000\nwant car.obj\nstart\n" + got("car.obj", 0, model))
      == "plan 1 1 1 0\n" + piece("car.obj", 0, model) + complete("car.obj", model) + "done\n"
  })
}

const builder = "link 10000\nspeed 100\n"

test "a build is ordered once its input has arrived" {
  with_car(() => {
    expect send("a", "{builder}want car.hull\nstart\n")
      == "plan 1001 13108 1 1\n" + piece("car.obj", 0, model)
    expect send("a", got("car.obj", 0, model))
      == complete("car.obj", model) + "build car.hull hull car.obj\n"
    expect send_last("a", "built car.hull {sum(hull)} 1000\n") == "accept car.hull\ndone\n"
  })
}

test "a build that fails or has the wrong checksum is downloaded instead" {
  with_car(() => {
    expect send("a", "{builder}have car.obj {sum(model)}\nwant car.hull\nstart\n")
      == "plan 1000 13108 0 1\nbuild car.hull hull car.obj\n"
    expect send("a", each("built car.hull {sum("bent")} 1000\n", "failed car.hull\n"))
      == "reject car.hull\nplan 13108 13108 1 0\n" + hull_piece(0) + hull_piece(1)

    // It's too late to change its story.
    expect send("a", "built car.hull {sum(hull)} 1000\n" + got_hull(0)) == hull_piece(2)
    expect send_last("a", got_hull(1) + got_hull(2)) == complete("car.hull", hull) + "done\n"
  })
}

test "a build that wasn't ordered is refused" {
  with_car(() => {
    _ = send("a", "{builder}want car.hull\nstart\n")
    expect send_last("a", "built car.hull {sum(hull)} 1\n") == "error unexpected\n"
  })
}

test "a build that wasn't ordered is refused even if its file was downloaded" {
  with_car(() => {
    _ = send("a", "{builder}want car.hull\nstart\n")
    _ = send("a", got("car.obj", 0, model))
    report = each("built car.obj {sum(model)} 1\n", "failed car.obj\n")
    expect send_last("a", report) == "error unexpected\n"
  })
}

test "workstations that ask at the same time each get their own plan" {
  with_car(() => {
    requests = ["link 10000\n", builder, "{builder}have car.obj {sum(model)}\n"]
    replies = simulate(only: [], () => {
      tasks.map_index(3, i => send("client-{i}", "{requests[i]}want car.hull\nstart\n"))
    })

    expect replies == [
      "plan 13108 13108 1 0\n" + hull_piece(0) + hull_piece(1),
      "plan 1001 13108 1 1\n" + piece("car.obj", 0, model),
      "plan 1000 13108 0 1\nbuild car.hull hull car.obj\n",
    ]
  })
}

// Starts a session in which the hull is being built.
fn start_building(connection: Str) {
  request = "{builder}have car.obj {sum(model)}\nwant car.hull\nstart\n"
  expect send(connection, request).ends_with("build car.hull hull car.obj\n")
}

test "a build is accepted however long it says that it took" {
  with_car(() => {
    start_building("a")
    reply = send_last("a", "built car.hull {sum(hull)} {each(0, Int.max_value())}\n")
    expect reply == "accept car.hull\nplan 0 0 0 0\ndone\n"
  })
}

test "a good build is accepted even if the next line is refused" {
  with_car(() => {
    start_building("a")
    expect send_last("a", "built car.hull {sum(hull)} 1000\nfailed car.tags\n")
      == "accept car.hull\nerror unexpected\n"
  })
}

test "each report is answered, whatever ends the session straight after it" {
  with_car(() => {
    (report, answer) = each(
      ("built car.hull {sum(hull)} 1000\n", "accept car.hull\n"),
      ("failed car.hull\n", "reject car.hull\n"),
      (got("car.tags", 0, ""), complete("car.tags", "")),
    )

    (last_line, reason) = each(
      ("hello\n", "bad_line"),
      ("{"x".repeat(600)}\n", "bad_line"),
      ("failed secret\n", "unknown_file secret"),
      (got_hull(0), "unexpected"),
    )

    _ = send("a", "{builder}have car.obj {sum(model)}\nwant car.hull\nwant car.tags\nstart\n")
    expect send_last("a", report + last_line) == "{answer}error {reason}\n"
  })
}

test "a finished download is completed even if the next file is unavailable" {
  with_car(() => {
    _ = send("a", "{builder}want car.hull\nwant car.tags\nstart\n")
    remove_file("files/car.hull")
    expect send_last("a", "speed 0\n" + got("car.obj", 0, model))
      == complete("car.obj", model) + "error unavailable car.hull\n"
  })
}

test "a late build carries on while it's still the better bet" {
  with_car(() => {
    start_building("a")
    wait(2500ms)
    expect send("a", "") == "plan 2250 13108 0 1\n"
    expect send_last("a", "built car.hull {sum(hull)} 2600\n").ends_with("done\n")
  })
}

test "a build that hangs is canceled, and its file is downloaded" {
  with_car(() => {
    start_building("a")
    wait(15s)
    expect not send("a", "").contains("cancel")
    wait(3s)
    reply = send("a", "")
    expect reply.starts_with("plan 13108 13108 1 0\ncancel car.hull\n")
    expect reply.ends_with(hull_piece(1))

    // This report crossed with the cancel.
    expect send("a", "built car.hull {sum(hull)} 18000\n" + got_hull(0)) == hull_piece(2)
  })
}

test "a report that crosses with a cancel has no answer, even once the file is downloaded" {
  with_car(() => {
    report = each(
      "built car.hull {sum(hull)} 1\n",
      "built car.hull {sum("bent")} 1\n",
      "failed car.hull\n",
    )
    start_building("a")
    expect send("a", "speed 0\n").contains("cancel car.hull\n")
    expect send("a", report) == ""
    expect send("a", got_hull(0)) == hull_piece(2)
    expect send_last("a", got_hull(1) + got_hull(2) + report)
      == complete("car.hull", hull) + "done\n"
  })
}

test "a workstation can change its speeds partway" {
  with_car(() => {
    start_building("a")
    (change, plan) = each(("speed 0", "plan 13108 13108"), ("link 1000000", "plan 132 132"))
    expect send("a", "{change}\n").starts_with("{plan} 1 0\ncancel car.hull\n" + hull_piece(0))
  })
}

test "a running build is timed by the speed that the workstation said last" {
  with_car(() => {
    _ = send("a", "link 10000\nspeed 10\nhave car.obj {sum(model)}\nwant car.hull\nstart\n")

    // The build had nearly 10 s to go. Now it has 10 ms, so it's late in about a second.
    expect send("a", "speed 10000\nlink 1000000\n") == "plan 10 132 0 1\n"
    wait(1s)
    expect send("a", "").starts_with("plan 132 132 1 0\ncancel car.hull\n")
  })
}

test "a workstation that doesn't answer a piece is dropped" {
  with_car(() => {
    _ = send("a", "link 10000\nwant car.obj\nstart\n")
    wait(55s)
    expect send("a", "") == ""
    wait(5s)
    expect send_last("a", "") == "error silent\n"
  })
}

test "a workstation may be silent through a long build" {
  with_sizes("terrain erode 150000", [("terrain", 2 << 20)], () => {
    expect send("a", "{builder}want terrain\nstart\n").ends_with("build terrain erode\n")
    wait(150s)
    expect send_last("a", built("terrain", 2 << 20, 150_000)) == "accept terrain\ndone\n"
  })
}

test "a shutdown doesn't wait for a build" {
  with_car(() => {
    start_building("a")
    since = checkpoint()
    send_sigterm()
    expect since.exit_codes() == [0] and checkpoint().at - since.at < 3000
    expect send("a", "") == "error stopping\n"
  })
}

test "an unfinished download carries on from its first bad piece" {
  with_car(() => {
    first = "link 10000\nwant car.hull\npart car.hull 0 {sum(hull_part(0))}\n"
    second = "part car.hull 65536 {sum(hull_part(1))}\n"
    rest = "part car.hull 131072 {sum("end")}\npart other 0 {sum("")}\nstart\n"
    expect send("a", first + second + rest) == "plan 1 1 1 0\n" + hull_piece(2)
    expect send_last("a", got_hull(2)) == complete("car.hull", hull) + "done\n"

    expect send("b", "{first}part car.hull 65536 {sum("torn")}\n{rest}")
      == "plan 6554 6554 1 0\n" + hull_piece(1) + hull_piece(2)
    expect send("c", "link 10000\nwant car.hull\n{second}start\n")
      == "plan 13108 13108 1 0\n" + hull_piece(0) + hull_piece(1)
  })
}

test "a download whose pieces were all kept still ends with its last piece and complete" {
  with_car(() => {
    parts = "part car.obj 0 {sum(model)}\npart car.obj 65536 {sum("")}\n"
    expect send("a", "{builder}want car.hull\n{parts}start\n")
      == "plan 1001 13108 1 1\n" + piece("car.obj", 0, model)
    expect send("a", got("car.obj", 0, model))
      == complete("car.obj", model) + "build car.hull hull car.obj\n"
  })
}

// A chain whose files end just past a piece, exactly on one, and just short of one.
const chain_recipes = "mesh weld 500 obj\nhull hull 500 mesh\ntree pack 500 hull mesh\n"

const chain: List<(Text, Text)> = [
  ("obj", model),
  ("mesh", "m".repeat(65_536) + "!"),
  ("hull", "h".repeat(65_536) + "H".repeat(65_536)),
  ("tree", "t".repeat(65_536) + "T".repeat(65_535)),
]

fn published(name: Str) -> Text {
  (chain.first_where(file => file.0 == name) else panic("it's in the chain")).1
}

// Follows README.md with real bytes, and goes wrong at random while it has mishaps left.
type Workstation {
  rng: random.Rng,
  mishaps_left: Size,
  wanted: List<Text>,
  placed: Map<Text, Text>,
  pieces: Map<(Text, Int), Text> = Map(),
  noisy_pieces: Set<(Text, Int)> = Set(),  // These never arrive intact.
  outputs: Map<Text, Text> = Map(),
  unsent: Text = "",
}

fn Workstation.has_mishap(edit self) -> Bool {
  if @mishaps_left == 0 or @rng.below(4) > 0 { return false }
  @mishaps_left -= 1
  true
}

fn Workstation.begin(edit self) {
  (@unsent, @outputs) = (builder, Map())
  for name in @wanted { @unsent.add("want {name}\n") }
  for name, contents in @placed { @unsent.add("have {name} {sum(contents)}\n") }
  for (name, offset), bytes in @pieces { @unsent.add("part {name} {offset} {sum(bytes)}\n") }

  @unsent.add("start\n")
}

fn Workstation.build(edit self, name: Str) {
  match if @has_mishap() { @rng.below(3) } else { -1 } {
    0 => return  // It hangs.
    1 => return @unsent.add("failed {name}\n")
    2 => @outputs[name] = "bent"
    else => @outputs[name] = published(name)
  }

  @unsent.add("built {name} {sum(@outputs[name])} 500\n")
}

// Returns true if the server has said `done`.
fn Workstation.obey(edit self, reply: Str) -> Bool {
  for Message { line, piece: sent } in messages_in(reply) {
    if sent is some(PieceSent { name, offset, contents }) {
      expect contents == published(name)[offset..offset + contents.size]
      is_damaged = @noisy_pieces.has((name, offset)) or @has_mishap()
      @pieces[(name, offset)] = if is_damaged { "noise" } else { contents }
      @unsent.add(got(name, offset, @pieces[(name, offset)]))
      continue
    }

    words = line.words().list()
    match words {
      ["complete", name, ..] => {
        var whole = ""
        while @pieces.swap_remove((name, whole.size)) is some(bytes) { whole.add(bytes) }

        expect "{line}\n" == complete(name, whole)
        @placed[name] = whole
      }
      ["build", name, tool, ..] => {
        expect chain_recipes.contains("{name} {tool} 500 {words[3..].join(" ")}\n")
        expect words[3..].all(input => @placed.get(input) == published(input))
        @build(name)
      }
      ["accept", name] => {
        @placed[name] = @outputs.swap_remove(name) else panic("it was built")
        expect @placed[name] == published(name)
      }
      ["reject" | "cancel", name] => _ = @outputs.swap_remove(name)
      ["done"] => return true
      else => expect words[0] == "plan"
    }
  }

  false
}

// What can happen to a file that isn't wanted.
type Harm = overwritten(at: Int) | cut_short | deleted | always_damaged(piece: u8)
type ChainFile = obj | mesh | hull
type ReplyCount = Int where 0 <= it <= 3

fn Workstation.suffer(edit self, name: Str, harm: Harm) {
  contents = published(name)
  match harm {
    :overwritten(at) => {
      var bytes = copy contents.bytes
      bytes[at.floor_mod(bytes.size)] = '?'
      write_file("files/{name}", bytes)
    }
    :cut_short => write_file("files/{name}", contents[..contents.size - 1])
    :deleted => remove_file("files/{name}")
    :always_damaged(piece) =>
      @noisy_pieces.add((name, Int(piece) % contents.size.ceil_div(65_536) * 65_536))
  }
}

// Each harm comes with the number of replies that go before it.
fn sync_chain(seed: u64, wanted: [Text], harms: [(ReplyCount, ChainFile, Harm)]) {
  with_files(chain_recipes, chain, () => {
    // Four mishaps are too few to end a session.
    placed = Map.of(chain, file => (file.0, "old {file.0}"))
    var station = Workstation { rng: random.new(seed), mishaps_left: 4, wanted, placed }
    var connection = 0, reply_count = 0
    station.begin()
    loop {
      for (after, file, harm) in harms {
        if after == reply_count and not wanted.has(file.name) { station.suffer(file.name, harm) }
      }

      reply_count += 1
      if station.obey(send("client-{connection}", replace(edit station.unsent, ""))) { break }
      if not station.has_mishap() { continue }
      match station.rng.below(4) {
        0 => station.unsent.add("speed 0\n")
        1 => station.unsent.add("link 1000000\n")
        else => {
          connection += 1
          station.begin()
        }
      }
    }

    expect wanted.all(name => station.placed.get(name) == published(name))
  })
}

test "a workstation that keeps going wrong ends up with the published bytes" (seed: u64) {
  sync_chain(seed, ["tree", "hull"], [])
}

test "and does so whatever happens to the files that it didn't ask for" (
  seed: u64,
  also_wanted: ChainFile?,
  harms: List<(ReplyCount, ChainFile, Harm)>,
) {
  var wanted: List<Text> = ["tree"]
  if also_wanted is some(file) { wanted.push(file.name) }
  sync_chain(seed, wanted, harms)
}

const obj_size = 100_000
const hull_size = 4_000_000

fn with_two_hulls(scene: fn()) {
  recipes = "car.hull t 200 car.obj\nrock.hull t 200 rock.obj\n"
  with_sizes(recipes, [("car.obj rock.obj", obj_size), ("car.hull rock.hull", hull_size)], scene)
}

fn change_car_model() {
  write_file("files/car.obj", "oops" + filler("car.obj", obj_size)[4..])
}

// Runs a session to its end, and returns the server's lines. Each build makes its hull, and
// the piece that's named by `damaged`, as "NAME OFFSET", never arrives intact.
fn transcript(connection: Str, request: Str, damaged: Str = "") -> List<Text> {
  var lines = List<Text>(), unsent = "link 2000000\nspeed 100\n{request}start\n"
  loop {
    reply = write_bytes(connection, replace(edit unsent, ""), 1s)
    for Message { line, piece: sent } in messages_in(reply.bytes().utf8_lossy()) {
      lines.push(line)
      if sent is some(PieceSent { name, offset, contents }) {
        unsent.add(got(name, offset, if damaged == "{name} {offset}" { "noise" } else { contents }))
      } else if line.words().list() is ["build", name, ..] {
        unsent.add(built(name, hull_size, 200))
      }
    }

    if reply.is_closed() { return lines }
  }
}

fn starting(lines: [Text], prefix: Str) -> List<Text> {
  lines.filter(line => line.starts_with(prefix))
}

fn expect_car_hull_downloaded(lines: [Text]) {
  expect lines.last() == "done" and starting(lines, "build").is_empty()
  expect starting(lines, "plan").last() == "plan 2000 2000 1 0"
  expect starting(lines, "piece car.hull").size == 62
  expect starting(lines, "complete")
    == ["complete car.hull 4000000 {sum(filler("car.hull", hull_size))}"]
}

test "a session does without an input that has changed or gone, and a later one tries it again" {
  with_two_hulls(() => {
    is_deleted = each(false, true)
    if is_deleted { remove_file("files/car.obj") } else { change_car_model() }
    since = checkpoint()
    expect_car_hull_downloaded(transcript("a", "want car.hull\n"))
    expect since.log_lines().count(line => line.contains("car.obj")) == 1

    write_file("files/car.obj", filler("car.obj", obj_size))
    lines = transcript("b", "want car.hull\n")
    expect lines[0] == "plan 250 2000 1 1"
    expect lines.last_items(3) == ["build car.hull t car.obj", "accept car.hull", "done"]
  })
}

test "a session does without an input whose piece arrives damaged five times" {
  with_two_hulls(() => {
    lines = transcript("a", "want car.hull\n", damaged: "car.obj 0")
    expect starting(lines, "piece car.obj 0 ").size == 5
    expect_car_hull_downloaded(lines)
  })
}

test "a build that doesn't need the changed input is still used" {
  with_two_hulls(() => {
    change_car_model()
    lines = transcript("a", "want car.hull\nwant rock.hull\n")
    expect lines.last() == "done"
    expect starting(lines, "complete").map(line => line.words().list()[1]).sorted()
      == ["car.hull", "rock.obj"]
    expect starting(lines, "build") == ["build rock.hull t rock.obj"]
    expect starting(lines, "accept") == ["accept rock.hull"]
  })
}

test "a held input is used even if the server's copy has changed" {
  with_two_hulls(() => {
    change_car_model()
    expect transcript("a", "have car.obj {sum(filler("car.obj", obj_size))}\nwant car.hull\n")
      == ["plan 200 2000 0 1", "build car.hull t car.obj", "accept car.hull", "done"]
  })
}

test "an input that's wanted too still ends the session if it's changed or damaged" {
  with_two_hulls(() => {
    request = "want car.hull\nwant car.obj\n"
    expect transcript("a", request, damaged: "car.obj 0").last() == "error damaged car.obj"
    change_car_model()
    expect transcript("b", request).last() == "error unavailable car.obj"
  })
}

// Returns all that arrives until `ending` does, or the server closes the connection.
fn read_until(connection: Str, text: Str, ending: Str) -> Text {
  reply = write_bytes_until(connection, text, 10m, so_far => so_far.bytes().ends_with(ending))
  reply.bytes().utf8_lossy()
}

// Sends nothing more, and expects to be dropped a minute from now.
fn expect_silent_in_a_minute(connection: Str) {
  since = checkpoint()
  expect read_until(connection, "", "error silent\n").ends_with("error silent\n")
  expect (checkpoint().at - since.at - 60_000).abs() <= 200
}

fn slow_builder() -> Text { "link 100000\nspeed 100\nhave s {sum("s")}\n" }

test "new plans don't keep a dead workstation connected" {
  with_sizes("a t 1000 s\nbig t 86400000\n", [("s", 1), ("a big", 30_000_000)], () => {
    expect send("a", "{slow_builder()}want a\nwant big\nstart\n")
      == "plan 300000 600000 1 1\nbuild a t s\n" + filler_piece("big", 0) + filler_piece("big", 1)
    expect_silent_in_a_minute("a")
  })
}

test "a workstation that dies in a build has a minute from the pieces that replace it" {
  with_sizes("a t 50000 s\n", [("s", 1), ("a", large)], () => {
    since = checkpoint()
    expect send("a", "{slow_builder()}want a\nstart\n").ends_with("build a t s\n")
    pieces = filler_piece("a", 0) + filler_piece("a", 1)
    expect read_until("a", "", pieces).ends_with("cancel a\n" + pieces)
    expect (checkpoint().at - since.at - 143_000).abs() < 1000
    expect_silent_in_a_minute("a")
  })
}

// Its builds never end. It keeps its own account of when it's due to be dropped, in milliseconds.
type Dawdler {
  spoke_at: Int,
  owed: Deque<(Int, Text)> = Deque(),  // when each unanswered piece came, and its answer
  has_ended: Bool = false,
}

fn Dawdler.due_at(self) -> Int? { max(@spoke_at, (try @owed.first()).0) + 60_000 }

// Sends the text, and then only listens for this long.
fn Dawdler.say_and_pause(edit self, text: Str, pause_ms: Int) {
  // It sees things up to 150 ms late, so its minute may be over already, with the error on its way.
  if not text.is_empty() and @due_at() is some(due_at) and due_at <= checkpoint().at + 250 {
    @say_and_pause("", 1000)
    expect @has_ended
  }

  if @has_ended { return }
  if not text.is_empty() { @spoke_at = checkpoint().at }
  ends_at = checkpoint().at + pause_ms
  var unsent: Text = text
  while not @has_ended and checkpoint().at < ends_at {
    reply = write_bytes("a", replace(edit unsent, ""), 1ms * (ends_at - checkpoint().at))
    now = checkpoint().at
    if @due_at() is some(due_at) { expect now <= due_at + 250 }

    for Message { line, piece: sent } in messages_in(reply.bytes().utf8_lossy()) {
      if sent is some(PieceSent { name, offset, contents }) {
        @owed.push_back((now, got(name, offset, contents)))
      } else if line.starts_with("error") {
        expect line == "error silent" and @due_at() is some(due_at) and now >= due_at - 250
        @has_ended = true
      } else if line == "done" {
        @has_ended = true
      }
    }

    expect @has_ended or not reply.is_closed()
  }
}

type Seconds = Int where 1 <= it <= 100

// It answers a piece, if it can, or says its speed again. It may pause in the middle of the line.
data Remark { is_answer: Bool, pause_within: Seconds?, pause_after: Seconds }
type Remarks = List<Remark> where it.size <= 8

fn dawdle(build_time: Seconds, wants_download: Bool, remarks: [Remark]) {
  with_sizes("a t {1000 * build_time}\nb t 86400000\n", [("a", 1_200_000), ("b", 200_000)], () => {
    var station = Dawdler { spoke_at: checkpoint().at }
    wants = if wants_download { "want a\nwant b\n" } else { "want a\n" }
    station.say_and_pause("{builder}{wants}start\n", 1000)

    // With the extra half second, a pause can end just short of the minute, or just past it.
    for remark in remarks {
      is_answer = remark.is_answer and not station.owed.is_empty()
      line: Text = if is_answer { station.owed[0].1 } else { "speed 100\n" }
      cut_at = if remark.pause_within is none { 0 } else { 5 }
      if remark.pause_within is some(pause) {
        station.say_and_pause(line[..cut_at], 1000 * pause + 500)
      }

      if is_answer { station.owed.pop_front() }
      station.say_and_pause(line[cut_at..], 1000 * remark.pause_after + 500)
    }

    station.say_and_pause("", 590_000)
    expect station.has_ended
  })
}

test "a workstation is dropped after a minute of owing an answer in silence, and no sooner" (
  build_time: Seconds,
  wants_download: Bool,
  remarks: Remarks,
) {
  dawdle(build_time, wants_download, remarks)
}

test "half a line is no reason to drop it, and a pause may end just as its minute does" {
  dawdle(6, false, [
    Remark { is_answer: false, pause_within: 100, pause_after: 1 },
    Remark { is_answer: false, pause_within: none, pause_after: 4 },
    Remark { is_answer: false, pause_within: 97, pause_after: 1 },
  ])
}

test "a send that it doesn't read gives a dead workstation no more time" {
  with_sizes("a t 1000\nb t 86400000\n", [("a", 350_000), ("b", 1)], () => {
    expect send("a", "{builder}want a\nwant b\nstart\n")
      .ends_with("build a t\n" + piece("b", 0, "b"))

    // After 38 s the build is canceled, and a's pieces are more than the connection holds.
    wait(60500ms)
    expect write_bytes("a", "", 1s).is_closed()
  })
}

// Publishes a source s of one byte, and a file of this size for each recipe.
fn with_shapes(recipes: [Text], size: Size, scene: fn()) {
  names = recipes.map(recipe => recipe.cut(' ').0).join(" ")
  with_sizes(recipes.join("\n"), [("s", 1), (names, size)], scene)
}

// Says these lines and wants these files. It has s, and a link of 1 MB a second.
fn ask_for(connection: Str, lines: Str, names: Str) -> Text {
  wants = names.words().map(name => "want {name}\n").join("")
  send(connection, "link 1000000\nspeed 100\nhave s {sum("s")}\n{lines}{wants}start\n")
}

const four_orders = "build a t s\nbuild b t s\nbuild c t s\nbuild d t s\n"

test "the plan is for the number of cores that was said last" {
  with_shapes(["a t 1000 s", "b t 1000 s", "c t 1000 s", "d t 1000 s"], large, () => {
    cases: List<(Text, Text)> = [
      ("", "plan 4000 40000 0 4"),
      ("cores 1\n", "plan 4000 40000 0 4"),
      ("cores 2\n", "plan 2000 40000 0 4"),
      ("cores 4\ncores 3\n", "plan 2000 40000 0 4"),
      ("cores 4\nspeed 0\n", "plan 40000 40000 4 0"),
    ]

    for at, (lines, plan) in cases { expect ask_for("{at}", lines, "a b c d").cut('\n').0 == plan }

    for count in ["4", "256"] {
      name = "with {count}"
      expect ask_for(name, "cores {count}\n", "a b c d") == "plan 1000 40000 0 4\n" + four_orders
      for file in ["d", "c", "b"] {
        expect send(name, built(file, large, 1000)) == "accept {file}\n"
      }

      expect send_last(name, built("a", large, 1000)) == "accept a\ndone\n"
    }
  })
}

test "more cores build more of the files" {
  names = "a b c d e f g h i"
  recipes = names.words().map(name => "{name} t 2000 s")
  with_shapes(recipes, small, () => {
    expect ask_for("a", "", names).starts_with("plan 6000 9000 6 3\n")
    expect ask_for("b", "cores 7\n", names).starts_with("plan 2000 9000 2 7\n")
  })
}

test "more cores don't shorten one build" {
  with_shapes(["a t 8000 s"], 5_000_000, () => {
    expect ask_for("a", "cores 8\n", "a").starts_with("plan 5000 5000 1 0\npiece")
  })
}

test "or a chain of builds" {
  with_shapes(["a t 1000 s", "b t 1000 a", "c t 1000 b"], large, () => {
    expect ask_for("a", "cores 8\n", "c") == "plan 3000 10000 0 3\nbuild a t s\n"
    expect send("a", built("a", large, 1000)) == "accept a\nbuild b t a\n"
    expect send("a", built("b", large, 1000)) == "accept b\nbuild c t b\n"
    expect send_last("a", built("c", large, 1000)) == "accept c\ndone\n"
  })
}

test "a core waits for its build's input" {
  with_sizes("a t 3000 m\nb t 3000 n\n", [("m n", small), ("a b", large)], () => {
    expect ask_for("a", "", "a b").starts_with("plan 7000 20000 2 2\n")
    expect ask_for("b", "cores 2\n", "a b").starts_with("plan 5000 20000 2 2\n")
  })
}

test "the number of cores can be raised or lowered partway" {
  with_shapes(["a t 2000 s", "b t 2000 s", "c t 2000 s", "d t 2000 s"], large, () => {
    if each(false, true) {
      expect ask_for("a", "", "a b c d") == "plan 8000 40000 0 4\nbuild a t s\nbuild b t s\n"
      expect send("a", "cores 4\n") == "plan 2000 40000 0 4\nbuild c t s\nbuild d t s\n"
    } else {
      expect ask_for("a", "cores 4\n", "a b c d") == "plan 2000 40000 0 4\n" + four_orders
      wait(each(0s, 1s))
      reply = send("a", "cores 1\n")
      expect reply.lines().size == 1 and reply.starts_with("plan") and reply.ends_with(" 0 4\n")
    }

    wait(1s)
    reports = ["a", "b", "c", "d"].map(name => built(name, large, 2000)).join("")
    expect send_last("a", reports) == "accept a\naccept b\naccept c\naccept d\ndone\n"
  })
}

test "a running build is slowed by a speed line, and not by another build's time" {
  with_sizes("level t 4000 s\np0 t 100 s\n", [("s", 1), ("level", large), ("p0", small)], () => {
    expect ask_for("a", "cores 2\n", "level p0")
      == "plan 4000 11000 0 2\nbuild level t s\nbuild p0 t s\n"

    // After 1100 ms, 25 is the speed that has been measured already.
    reply = send("a", built("p0", small, each(100, 1100)))
    expect reply.starts_with("accept p0\n") and not reply.contains("cancel")
    expect send("a", "speed 25\n").starts_with("plan 10000 10000 1 0\ncancel level\npiece level")
  })
}

// Publishes the shapes a to g, the models m and n, and these sources of one byte each.
fn with_level(sources: [Text], scene: fn()) {
  var recipes =
    "a t 2000 s\nb t 2000 s\nc t 1000 m\nd t 1000 m\ne t 1000 n\nf t 1000 s\ng t 1000 f\n"
  var sizes: List<(Text, Size)> = [("s", 1), ("m n", small), ("a b c d e f g", large)]
  if not sources.is_empty() {
    recipes.add("pack t 1000 {sources.join(" ")}\n")
    sizes += [(sources.join(" "), 1), ("pack", 0)]
  }

  with_sizes(recipes, sizes, scene)
}

// Answers the pieces in this reply and those that follow, until no more come. Returns the server's
// lines, with just the name and offset of a piece or the name of a complete file.
fn take_pieces(connection: Str, take reply: Text) -> List<Text> {
  var lines = List<Text>()
  loop {
    var answers = ""
    for Message { line, piece: sent } in messages_in(reply) {
      if sent is some(PieceSent { name, offset, contents }) {
        lines.push("piece {name} {offset}")
        answers.add(got(name, offset, contents))
      } else if line.words().list() is ["complete", name, ..] {
        lines.push("complete {name}")
      } else {
        lines.push(line)
      }
    }

    if answers.is_empty() { return lines }
    reply = send(connection, answers)
  }
}

fn small_pieces(name: Str) -> List<Text> {
  List.filled_by(16, index => "piece {name} {index * 65_536}")
}

test "a file that's asked for partway is planned with the others" {
  with_level([], () => {
    expect ask_for("a", "", "a") == "plan 2000 10000 0 1\nbuild a t s\n"
    reply = send("a", "want b\n")
    words = reply.words().list()
    expect words[..3] == ["added", "b", "plan"]
    expect words[3].to_int() is some(estimate) and 3800 <= estimate <= 4000
    expect words[4..].join(" ") == "20000 0 2 build b t s"
    wait(1700ms)
    expect send("a", built("a", large, 2000)) == "accept a\n"
    wait(1800ms)
    expect send_last("a", built("b", large, 2000)) == "accept b\ndone\n"

    expect ask_for("b", "cores 2\n", "a") == "plan 2000 10000 0 1\nbuild a t s\n"
    expect send("b", "want b\n") == "added b\nplan 2000 20000 0 2\nbuild b t s\n"
    wait(1700ms)
    expect send_last("b", built("a", large, 2000) + built("b", large, 2000))
      == "accept a\naccept b\ndone\n"
  })
}

test "asking for a file that's wanted or held only gets its answer" {
  with_level([], () => {
    _ = ask_for("a", "", "a")
    expect send("a", "want a\nwant s\nwant a\n") == "added a\nadded s\nadded a\n"
    expect send_last("a", built("a", large, 2000)) == "accept a\ndone\n"
  })
}

test "an input that has arrived isn't sent again, whatever is asked for" {
  with_level([], () => {
    lines = take_pieces("a", ask_for("a", "", "c"))
    expect lines == ["plan 2000 10000 1 1"] + small_pieces("m") + ["complete m", "build c t m"]
    later = take_pieces("a", send("a", "want d\nwant m\n"))
    expect later.size == 4 and later[..2] == ["added d", "added m"] and later[3] == "build d t m"
    expect later[2].starts_with("plan") and later[2].ends_with(" 20000 0 2")
    expect send("a", built("c", large, 1000)) == "accept c\n"
    expect send_last("a", built("d", large, 1000)) == "accept d\ndone\n"
  })
}

test "a file that's asked for partway is resumed from the pieces that were listed" {
  with_level([], () => {
    checksum = sum(filler("m", 65_536))
    parts = List.filled_by(8, index => "part m {index * 65_536} {checksum}\n").join("")
    _ = ask_for("a", parts, "a")
    lines = take_pieces("a", send("a", "want m\n"))
    expect lines[0] == "added m" and lines[1].ends_with(" 10476 1 1")
    expect lines[2..] == small_pieces("m")[8..] + ["complete m"]
    expect send_last("a", built("a", large, 2000)) == "accept a\ndone\n"
  })
}

test "an input that's asked for while it builds is only ordered once" {
  with_level([], () => {
    expect ask_for("a", "", "g") == "plan 2000 10000 0 2\nbuild f t s\n"
    reply = send("a", "want f\n")
    expect reply.starts_with("added f\nplan") and reply.ends_with(" 20000 0 2\n")
    expect reply.lines().size == 2
    expect send("a", built("f", large, 1000)) == "accept f\nbuild g t f\n"
    expect send_last("a", built("g", large, 1000)) == "accept g\ndone\n"
  })
}

test "a download carries on when another is asked for" {
  with_level([], () => {
    first = ask_for("a", "speed 0\n", "m")
    lines = take_pieces("a", first + send("a", "want n\n"))
    expect starting(lines, "plan") == ["plan 1000 1000 1 0", "plan 1738 1738 2 0"]
    expect starting(lines, "piece") == small_pieces("m") + small_pieces("n")
    expect lines.filter(line => not line.starts_with("p"))
      == ["added n", "complete m", "complete n", "done"]
  })
}

test "only a proper want of a known file may be added to a request" {
  with_level([], () => {
    cases: List<(Text, Text)> = [
      ("want nothing", "error unknown_file nothing"),
      ("want", "error bad_line"),
      ("want b c", "error bad_line"),
      ("stat b", "error bad_line"),
      ("have b {sum(filler("b", large))}", "error bad_line"),
      ("part m 0 {sum("")}", "error bad_line"),
      ("want b\nwant nothing\nwant c", "added b\nerror unknown_file nothing"),
    ]

    for at, (line, reply) in cases {
      _ = ask_for("{at}", "", "a")
      expect send_last("{at}", "{line}\n") == "{reply}\n"
    }
  })
}

test "a thousand files can be asked for in one go" {
  names: List<Text> = List.filled_by(1000, at => "source{at * 7 % 1000}")
  with_level(names.sorted(), () => {
    _ = ask_for("a", "", "a")
    reply = send("a", names.map(name => "want {name}\n").join(""))
    lines = take_pieces("a", reply + send("a", built("a", large, 2000)))
    expect starting(lines, "added") == names.map(name => "added {name}")
    expect starting(lines, "complete").sorted() == names.map(name => "complete {name}").sorted()
    expect starting(lines, "piece").size == 1000 and starting(lines, "cancel").is_empty()
    expect lines.has("accept a") and lines.last() == "done"
  })
}

test "a want is in time behind the last report, and too late after done" {
  with_car(() => {
    start_building("a")
    expect send("a", "built car.hull {sum(hull)} 1000\nwant car.tags\n")
      == "accept car.hull\nadded car.tags\nplan 0 0 1 0\n" + piece("car.tags", 0, "")

    // With nothing wanted, the session is over as soon as it starts.
    expect send_last("b", "link 10000\nstart\nwant car.tags\n") == "plan 0 0 0 0\ndone\n"
  })
}

test "asking for a file that was given up ends the session, for the reason that it was" {
  with_car(() => {
    (damage_count, is_deleted, reason) =
      each((5, false, "damaged"), (0, true, "unavailable"), (4, true, "unavailable"))
    var unsent = "{builder}want car.hull\nstart\n"
    for _ in 0..damage_count {
      expect send("a", unsent).ends_with(piece("car.obj", 0, model))
      unsent = got("car.obj", 0, "noise")
    }

    if is_deleted { remove_file("files/car.obj") }
    expect send("a", unsent).ends_with(hull_piece(1))
    write_file("files/car.obj", model)
    expect send_last("a", "want car.obj\n") == "added car.obj\nerror {reason} car.obj\n"
  })
}

test "an input that has been asked for is no longer given up" {
  with_car(() => {
    _ = send("a", "{builder}want car.hull\nstart\n")
    for _ in 0..4 { _ = send("a", got("car.obj", 0, "noise")) }

    expect send("a", "want car.obj\n").starts_with("added car.obj\nplan")
    expect send_last("a", got("car.obj", 0, "noise")) == "error damaged car.obj\n"

    _ = send("b", "link 10000\nwant car.hull\nstart\n")
    remove_file("files/car.obj")
    expect send("b", "want car.obj\n").starts_with("added car.obj\nplan")
    expect send_last("b", got_hull(0)).ends_with("error unavailable car.obj\n")
  })
}

test "a workstation that never says start is dropped after a minute" {
  with_car(() => {
    expect send("a", "link 10000\nwant car.obj\n") == ""
    wait(57500ms)
    expect send("a", "") == ""  // This listens until half a second before the minute ends.
    expect send_last("a", "") == "error silent\n"
  })
}

test "an input that a recipe names twice is sent once" {
  with_sizes("a t 1000 m m\n", [("m", small), ("a", large)], () => {
    expect take_pieces("a", send("a", "link 1000000\nspeed 100\nwant a\nstart\n"))
      == ["plan 2000 10000 1 1"] + small_pieces("m") + ["complete m", "build a t m m"]
    expect send_last("a", built("a", large, 1000)) == "accept a\ndone\n"
  })
}

test "a wanted file that's gone from the server can be built, and is unavailable if that's wrong" {
  with_shapes(["a t 1000 s"], large, () => {
    remove_file("files/a")
    for name in ["a", "b"] {
      expect ask_for(name, "", "a") == "plan 1000 10000 0 1\nbuild a t s\n"
    }

    expect send_last("a", built("a", large, 1000)) == "accept a\ndone\n"
    expect send_last("b", "built a {sum("bent")} 1000\n") == "reject a\nerror unavailable a\n"
  })
}

test "a download gives way to a build when the workstation begins to build" {
  with_shapes(["a t 1000 s", "b t 100 s"], small, () => {
    part = filler("a", 65_536)
    expect ask_for("a", "link 100000\nspeed 0\n", "a b")
      == "plan 20000 20000 2 0\n" + filler_piece("a", 0) + filler_piece("a", 1)
    expect send("a", "speed 100\n") == "plan 1100 18690 0 2\nbuild a t s\nbuild b t s\n"
    expect send("a", built("a", small, 1000) + built("b", small, 100)) == "accept a\naccept b\n"
    expect send("a", got("a", 0, part)) == ""
    expect send_last("a", got("a", 65_536, part)) == "done\n"
  })
}
