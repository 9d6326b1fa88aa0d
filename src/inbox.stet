// What a workstation has sent since `start`, and how long it may stay silent. The connection's own
// buffer and timeouts won't do, since they start a new minute at every wait and every send.
import net
import tasks
import server/listener { Connection }
import ./messages { max_line_size }

const max_silence = 60s
const never_due = MonotonicTime.distant_future()

pub type Inbox {
  room_for_wants: Size,
  bytes: List<u8> = [],
  read_size: Size = 0,
  heard_at: MonotonicTime = MonotonicTime.distant_past(),
  sent_times: Deque<MonotonicTime> = Deque(),  // of the pieces that are still to be answered
}
  claim @read_size <= @bytes.size

// Takes over the connection's input, including whatever came behind `start`.
pub fn Inbox.new(edit connection: Connection, room_for_wants: Size) -> Inbox {
  connection.idle_timeout = forever
  var inbox = Inbox { room_for_wants }
  if connection.buffered_size() > 0 { inbox.read_from(edit connection) }
  inbox
}

// This has to leave nothing in the connection's buffer, or `listen` would read past it.
fn Inbox.read_from(edit self, edit connection: Connection) { @add(connection.read_some(1 << 40)) }

fn Inbox.add(edit self, bytes: [u8]) {
  @bytes.extend(bytes)
  @heard_at = Clock.monotonic()
}

fn without_return(line: [u8]) -> [u8] { line.strip_suffix("\r") else line }

// Whether the next line has ended, or is too long already.
fn Inbox.has_line(self) -> Bool {
  (line, rest) = @bytes[@read_size..].cut('\n')
  rest is not none or without_return(line).size > max_line_size
}

pub fn Inbox.next_line(edit self) -> List<u8>? {
  if not @has_line() {
    @bytes.remove_range(0, replace(edit @read_size, 0))
    return none
  }

  (line, _) = @bytes[@read_size..].cut('\n')
  if without_return(line).size > max_line_size { fail listener.EndReason.too_long }
  @read_size += line.size + 1
  copy without_return(line)
}

// Returns when the workstation is to be dropped, if it sends nothing more. Each line that's still
// to be read may be the answer to a piece.
fn Inbox.silent_at(self) -> MonotonicTime {
  line_count = @bytes[@read_size..].count(byte => byte == '\n')
  owed_since = @sent_times.get(line_count) else return never_due
  max(@heard_at, owed_since) + max_silence
}

// Pieces are answered oldest first, so this has to see each fall in the count before the next rise.
pub fn Inbox.expect_answers(edit self, count: Size, now: MonotonicTime) {
  spec owed_before = old @sent_times.size

  // Sending more never restarts the minute. The first piece gets a whole one, and with none to
  // answer there's no limit.
  claim if count >= owed_before { @silent_at() <= (old self).silent_at() }
  claim if owed_before == 0 { @silent_at() >= now + 60s }
  claim if count == 0 { @silent_at() == never_due }

  while @sent_times.size > count { @sent_times.pop_front() }
  while @sent_times.size < count { @sent_times.push_back(now) }
}

fn time_until(moment: MonotonicTime) -> Duration { max(moment - Clock.monotonic(), 0s) }

// A session only waits for its socket or a timeout, so nothing wakes this.
const no_wakeups = tasks.Notify.new()

// Waits for input, but not past `wake_at`. Fails if the workstation's minute runs out.
pub fn Inbox.wait(edit self, edit connection: Connection, wake_at: MonotonicTime) {
  if @has_line() { return }
  timeout = time_until(min(wake_at, @silent_at()))
  if connection.wait_for_input_or(no_wakeups, timeout, () => false) is :input {
    @read_from(edit connection)
  } else if Clock.monotonic() >= @silent_at() and net.read_would_block(connection.socket) {
    fail listener.EndReason.idle
  }
}

// Reads while a send is held up, and returns when the workstation's minute runs out. It always
// waits for a moment, so a send that has room isn't cut short. It holds as many reports as may be
// owed, and a `want` for every file, so that sending never waits for reading.
pub fn Inbox.listen(edit self, socket: net.ConnId, report_count: Size) {
  max_unread_size = report_count * max_line_size + @room_for_wants
  while @bytes.size < max_unread_size {
    var bytes = List<u8>()
    timeout = max(time_until(@silent_at()), 100ms)
    match tasks.limit_waits(
      timeout,
      () => Net.read(socket, edit bytes, max_unread_size - @bytes.size),
    ) {
      :ok(_) => @add(bytes)
      :timed_out => return
      :closed | :canceled | :malformed => break
    }
  }

  _ = tasks.sleep(time_until(@silent_at()))
}
