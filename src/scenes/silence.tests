// When a workstation is dropped as silent.
import server/scenarios { checkpoint, wait, write_bytes, write_bytes_until }
import ./car { with_car }
import ./client { Message, PieceSent, builder, got, messages_in, piece, send, send_last, sum }
import ./filler { built, filler_piece, large, with_sizes }

with scenarios

test "a workstation that never says start is dropped after a minute" {
  with_car(() => {
    expect send("a", "link 10000\nwant car.obj\n") == ""
    wait(57500ms)
    expect send("a", "") == ""  // This listens until half a second before the minute ends.
    expect send_last("a", "") == "error silent\n"
  })
}

test "a workstation that doesn't answer a piece is dropped" {
  with_car(() => {
    _ = send("a", "link 10000\nwant car.obj\nstart\n")
    wait(55s)
    expect send("a", "") == ""
    wait(5s)
    expect send_last("a", "") == "error silent\n"
  })
}

test "a workstation may be silent through a long build" {
  with_sizes("terrain erode 150000", [("terrain", 2 << 20)], () => {
    expect send("a", "{builder}want terrain\nstart\n").ends_with("build terrain erode\n")
    wait(150s)
    expect send_last("a", built("terrain", 2 << 20, 150_000)) == "accept terrain\ndone\n"
  })
}

// Returns all that arrives until `ending` does, or the server closes the connection.
fn read_until(connection: Str, text: Str, ending: Str) -> Text {
  reply = write_bytes_until(connection, text, 10m, so_far => so_far.bytes().ends_with(ending))
  reply.bytes().utf8_lossy()
}

// Sends nothing more, and expects to be dropped a minute from now.
fn expect_silent_in_a_minute(connection: Str) {
  since = checkpoint()
  expect read_until(connection, "", "error silent\n").ends_with("error silent\n")
  expect (checkpoint().at - since.at - 60_000).abs() <= 200
}

fn slow_builder() -> Text { "link 100000\nspeed 100\nhave s {sum("s")}\n" }

test "new plans don't keep a dead workstation connected" {
  with_sizes("a t 1000 s\nbig t 86400000\n", [("s", 1), ("a big", 30_000_000)], () => {
    expect send("a", "{slow_builder()}want a\nwant big\nstart\n")
      == "plan 300000 600000 1 1\nbuild a t s\n" + filler_piece("big", 0) + filler_piece("big", 1)
    expect_silent_in_a_minute("a")
  })
}

test "a workstation that dies in a build has a minute from the pieces that replace it" {
  with_sizes("a t 50000 s\n", [("s", 1), ("a", large)], () => {
    since = checkpoint()
    expect send("a", "{slow_builder()}want a\nstart\n").ends_with("build a t s\n")
    pieces = filler_piece("a", 0) + filler_piece("a", 1)
    expect read_until("a", "", pieces).ends_with("cancel a\n" + pieces)
    expect (checkpoint().at - since.at - 143_000).abs() < 1000
    expect_silent_in_a_minute("a")
  })
}

// Its builds never end. It keeps its own account of when it's due to be dropped, in milliseconds.
type Dawdler {
  spoke_at: Int,
  owed: Deque<(Int, Text)> = Deque(),  // when each unanswered piece came, and its answer
  has_ended: Bool = false,
}

fn Dawdler.due_at(self) -> Int? { max(@spoke_at, (try @owed.first()).0) + 60_000 }

// Sends the text, and then only listens for this long.
fn Dawdler.say_and_pause(edit self, text: Str, pause_ms: Int) {
  // It sees things up to 150 ms late, so its minute may be over already, with the error on its way.
  if not text.is_empty() and @due_at() is some(due_at) and due_at <= checkpoint().at + 250 {
    @say_and_pause("", 1000)
    expect @has_ended
  }

  if @has_ended { return }
  if not text.is_empty() { @spoke_at = checkpoint().at }
  ends_at = checkpoint().at + pause_ms
  var unsent: Text = text
  while not @has_ended and checkpoint().at < ends_at {
    reply = write_bytes("a", replace(edit unsent, ""), 1ms * (ends_at - checkpoint().at))
    now = checkpoint().at
    if @due_at() is some(due_at) { expect now <= due_at + 250 }

    for Message { line, piece: sent } in messages_in(reply.bytes().utf8_lossy()) {
      if sent is some(PieceSent { name, offset, contents }) {
        @owed.push_back((now, got(name, offset, contents)))
      } else if line.starts_with("error") {
        expect line == "error silent" and @due_at() is some(due_at) and now >= due_at - 250
        @has_ended = true
      } else if line == "done" {
        @has_ended = true
      }
    }

    expect @has_ended or not reply.is_closed()
  }
}

type Seconds = Int where 1 <= it <= 100

// It answers a piece, if it can, or says its speed again. It may pause in the middle of the line.
data Remark { is_answer: Bool, pause_within: Seconds?, pause_after: Seconds }
type Remarks = List<Remark> where it.size <= 8

fn dawdle(build_time: Seconds, wants_download: Bool, remarks: [Remark]) {
  with_sizes("a t {1000 * build_time}\nb t 86400000\n", [("a", 1_200_000), ("b", 200_000)], () => {
    var station = Dawdler { spoke_at: checkpoint().at }
    wants = if wants_download { "want a\nwant b\n" } else { "want a\n" }
    station.say_and_pause("{builder}{wants}start\n", 1000)

    // With the extra half second, a pause can end just short of the minute, or just past it.
    for remark in remarks {
      is_answer = remark.is_answer and not station.owed.is_empty()
      line: Text = if is_answer { station.owed[0].1 } else { "speed 100\n" }
      cut_at = if remark.pause_within is none { 0 } else { 5 }
      if remark.pause_within is some(pause) {
        station.say_and_pause(line[..cut_at], 1000 * pause + 500)
      }

      if is_answer { station.owed.pop_front() }
      station.say_and_pause(line[cut_at..], 1000 * remark.pause_after + 500)
    }

    station.say_and_pause("", 590_000)
    expect station.has_ended
  })
}

test "a workstation is dropped after a minute of owing an answer in silence, and no sooner" (
  build_time: Seconds,
  wants_download: Bool,
  remarks: Remarks,
) {
  dawdle(build_time, wants_download, remarks)
}

test "half a line doesn't get a workstation dropped, and a pause may end just as its minute does" {
  dawdle(6, false, [
    Remark { is_answer: false, pause_within: 100, pause_after: 1 },
    Remark { is_answer: false, pause_within: none, pause_after: 4 },
    Remark { is_answer: false, pause_within: 97, pause_after: 1 },
  ])
}

test "a dead workstation gets no more time from a send that it doesn't read" {
  with_sizes("a t 1000\nb t 86400000\n", [("a", 350_000), ("b", 1)], () => {
    expect send("a", "{builder}want a\nwant b\nstart\n")
      .ends_with("build a t\n" + piece("b", 0, "b"))

    // After 38 s the build is canceled, and a's pieces are more than the connection holds.
    wait(60500ms)
    expect write_bytes("a", "", 1s).is_closed()
  })
}
