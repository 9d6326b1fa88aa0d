// Whole sessions with real bytes, in which things go wrong at random.
import random
import server/scenarios { remove_file, write_file }
import ../main { with_files }
import ./car { hull, model }
import ./client { Message, PieceSent, builder, complete, got, messages_in, piece, send, sum }

with scenarios

// A chain whose files end just past a piece, exactly on one, and just short of one.
const chain_recipes = "mesh weld 500 obj\nhull hull 500 mesh\ntree pack 500 hull mesh\n"

const chain: List<(Text, Text)> = [
  ("obj", model),
  ("mesh", "m".repeat(65_536) + "!"),
  ("hull", "h".repeat(65_536) + "H".repeat(65_536)),
  ("tree", "t".repeat(65_536) + "T".repeat(65_535)),
]

fn published(name: Str) -> Text {
  (chain.first_where(file => file.0 == name) else panic("it's in the chain")).1
}

// Follows README.md with real bytes, and goes wrong at random while it has mishaps left.
type Workstation {
  rng: random.Rng,
  mishaps_left: Size,
  wanted: List<Text>,
  placed: Map<Text, Text>,
  pieces: Map<(Text, Int), Text> = Map(),
  noisy_pieces: Set<(Text, Int)> = Set(),  // These never arrive intact.
  outputs: Map<Text, Text> = Map(),
  unsent: Text = "",
}

fn Workstation.has_mishap(edit self) -> Bool {
  if @mishaps_left == 0 or @rng.below(4) > 0 { return false }
  @mishaps_left -= 1
  true
}

fn Workstation.begin(edit self) {
  (@unsent, @outputs) = (builder, Map())
  for name in @wanted { @unsent.add("want {name}\n") }
  for name, contents in @placed { @unsent.add("have {name} {sum(contents)}\n") }
  for (name, offset), bytes in @pieces { @unsent.add("part {name} {offset} {sum(bytes)}\n") }

  @unsent.add("start\n")
}

fn Workstation.build(edit self, name: Str) {
  match if @has_mishap() { @rng.below(3) } else { -1 } {
    0 => return  // It hangs.
    1 => return @unsent.add("failed {name}\n")
    2 => @outputs[name] = "bent"
    else => @outputs[name] = published(name)
  }

  @unsent.add("built {name} {sum(@outputs[name])} 500\n")
}

// Returns true if the server has said `done`.
fn Workstation.obey(edit self, reply: Str) -> Bool {
  for Message { line, piece: sent } in messages_in(reply) {
    if sent is some(PieceSent { name, offset, contents }) {
      expect contents == published(name)[offset..offset + contents.size]
      is_damaged = @noisy_pieces.has((name, offset)) or @has_mishap()
      @pieces[(name, offset)] = if is_damaged { "noise" } else { contents }
      @unsent.add(got(name, offset, @pieces[(name, offset)]))
      continue
    }

    words = line.words().list()
    match words {
      ["complete", name, ..] => {
        var whole = ""
        while @pieces.swap_remove((name, whole.size)) is some(bytes) { whole.add(bytes) }

        expect "{line}\n" == complete(name, whole)
        @placed[name] = whole
      }
      ["build", name, tool, ..] => {
        expect chain_recipes.contains("{name} {tool} 500 {words[3..].join(" ")}\n")
        expect words[3..].all(input => @placed.get(input) == published(input))
        @build(name)
      }
      ["accept", name] => {
        @placed[name] = @outputs.swap_remove(name) else panic("it was built")
        expect @placed[name] == published(name)
      }
      ["reject" | "cancel", name] => _ = @outputs.swap_remove(name)
      ["done"] => return true
      else => expect words[0] == "plan"
    }
  }

  false
}

// What can happen to a file that isn't wanted.
type Harm = overwritten(at: Int) | cut_short | deleted | always_damaged(piece: u8)
type ChainFile = obj | mesh | hull
type ReplyCount = Int where 0 <= it <= 3

fn Workstation.suffer(edit self, name: Str, harm: Harm) {
  contents = published(name)
  match harm {
    :overwritten(at) => {
      var bytes = copy contents.bytes
      bytes[at.floor_mod(bytes.size)] = '?'
      write_file("files/{name}", bytes)
    }
    :cut_short => write_file("files/{name}", contents[..contents.size - 1])
    :deleted => remove_file("files/{name}")
    :always_damaged(piece) =>
      @noisy_pieces.add((name, Int(piece) % contents.size.ceil_div(65_536) * 65_536))
  }
}

// Each harm comes with the number of replies that go before it.
fn sync_chain(seed: u64, wanted: [Text], harms: [(ReplyCount, ChainFile, Harm)]) {
  with_files(chain_recipes, chain, () => {
    // Four mishaps are too few to end a session.
    placed = Map.of(chain, file => (file.0, "old {file.0}"))
    var station = Workstation { rng: random.new(seed), mishaps_left: 4, wanted, placed }
    var connection = 0, reply_count = 0
    station.begin()
    loop {
      for (after, file, harm) in harms {
        if after == reply_count and not wanted.has(file.name) { station.suffer(file.name, harm) }
      }

      reply_count += 1
      if station.obey(send("client-{connection}", replace(edit station.unsent, ""))) { break }
      if not station.has_mishap() { continue }
      match station.rng.below(4) {
        0 => station.unsent.add("speed 0\n")
        1 => station.unsent.add("link 1000000\n")
        else => {
          connection += 1
          station.begin()
        }
      }
    }

    expect wanted.all(name => station.placed.get(name) == published(name))
  })
}

test "a workstation that keeps going wrong ends up with the published bytes" (seed: u64) {
  sync_chain(seed, ["tree", "hull"], [])
}

test "the wanted files arrive whatever happens to the files that weren't asked for" (
  seed: u64,
  also_wanted: ChainFile?,
  harms: List<(ReplyCount, ChainFile, Harm)>,
) {
  var wanted: List<Text> = ["tree"]
  if also_wanted is some(file) { wanted.push(file.name) }
  sync_chain(seed, wanted, harms)
}
