// A workstation's end of a connection, and the lines that cross it.
import codec
import sha256
import server/scenarios { write_bytes }

// Sends text on the named connection, which stays open, and returns what arrives within a second.
pub fn send(connection: Str, text: Str) -> Text {
  write_bytes(connection, text, 1s).bytes().utf8_lossy()
}

// The same, for text that should make the server close the connection.
pub fn send_last(connection: Str, text: Str) -> Text {
  reply = write_bytes(connection, text, 1s)
  expect reply.is_closed()
  reply.bytes().utf8_lossy()
}

pub fn sum(contents: Str) -> Text { codec.hex(sha256.sha256(contents)) }

// What the server sends for a piece, and the workstation's answer to it.
pub fn piece(name: Str, offset: Int, contents: Str) -> Text {
  "piece {name} {offset} {contents.size} {sum(contents)}\n{contents}"
}

pub fn got(name: Str, offset: Int, contents: Str) -> Text {
  "got {name} {offset} {sum(contents)}\n"
}

pub fn complete(name: Str, contents: Str) -> Text {
  "complete {name} {contents.size} {sum(contents)}\n"
}

// One of the server's lines, and the piece that follows it, if it's a `piece` line.
pub data Message { line: Text, piece: PieceSent? }
pub data PieceSent { name: Text, offset: Int, contents: Text }

// Expects whole messages, and pieces that have the checksums that they're sent with.
pub fn messages_in(reply: Str) -> List<Message> {
  var messages = List<Message>(), rest = reply
  while not rest.is_empty() {
    (line, after) = rest.cut('\n')
    rest = after else panic("a reply has whole lines")
    var sent: PieceSent? = none
    if line.words().list() is ["piece", name, offset, size_digits, checksum] {
      size = size_digits.to_int() else panic("it's a number")
      expect sum(rest[..size]) == checksum
      sent = PieceSent {
        name,
        offset: offset.to_int() else panic("it's a number"),
        contents: rest[..size],
      }

      rest = rest[size..]
    }

    messages.push(Message { line, piece: sent })
  }

  messages
}

// Answers the pieces in this reply and those that follow, until no more come. Returns the server's
// lines, with just the name and offset of a piece or the name of a complete file.
pub fn take_pieces(connection: Str, take reply: Text) -> List<Text> {
  var lines = List<Text>()
  loop {
    var answers = ""
    for Message { line, piece: sent } in messages_in(reply) {
      if sent is some(PieceSent { name, offset, contents }) {
        lines.push("piece {name} {offset}")
        answers.add(got(name, offset, contents))
      } else if line.words().list() is ["complete", name, ..] {
        lines.push("complete {name}")
      } else {
        lines.push(line)
      }
    }

    if answers.is_empty() { return lines }
    reply = send(connection, answers)
  }
}

pub fn starting(lines: [Text], prefix: Str) -> List<Text> {
  lines.filter(line => line.starts_with(prefix))
}

pub const builder = "link 10000\nspeed 100\n"
