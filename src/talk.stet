// Handles one connection: it reads the request, and then runs the session over the socket.
import cores
import io
import net
import tasks
import server/listener { Connection }
import ./catalog { Catalog, FileId, piece_size }
import ./inbox { Inbox }
import ./messages { Notice, Refusal, max_line_size }
import ./pieces { PieceReader }
import ./planner
import ./session { Request, Session, is_on_track }

const max_search_time = 5s

// A session has its buffers, and while it plans, up to 500 bytes for each file and 80 for each
// input.
pub fn options(catalog: Catalog) -> listener.Options {
  input_count = catalog.files.sum(file => file.recipe?.inputs.size else 0)
  memory_per_connection = (512 << 10) + 500 * catalog.files.size + 80 * input_count
  listener.Options { shutdown_timeout: 4s, memory_per_connection }
}

pub fn handle_connection(edit connection: Connection, folder: io.Folder, catalog: Catalog) {
  // The lines that have a workstation build a file, save a piece or put a file in place are only
  // written for what the session has just decided.
  claim before messages.build_line(_, id) {
    last Session.next_order returned order and order == :build(id)
  }

  claim before messages.piece_line(_, piece) {
    (last Session.next_order returned order and order == :send(piece))
      and last PieceReader.read(_, _, _, checked) returned some(_)
      and checked == piece
  }

  claim before messages.Notice.line(notice, _) {
    if notice is :accept(_) | :complete(_) | :reject(_) {
      last Session.receive returned answer and answer == notice
    }
  }

  claim before messages.Notice.line(notice, _) {
    if notice is :added(id) {
      last messages.parse_report returned report and report == :want(id)
    }
  }

  claim before messages.done_line() { last Session.next_order returned order and order == :done }

  {
    request = read_request(edit connection, catalog)
    run_session(edit connection, folder, catalog, Session.new(catalog, request))
  } catch Refusal(refusal) {
    connection.send(refusal.line(catalog))
  }
}

fn read_request(edit connection: Connection, catalog: Catalog) -> Request {
  var request = Request {}
  loop {
    connection.mark_idle()  // A shutdown doesn't wait for a connection that is between lines.
    match messages.parse_command(catalog, connection.read_line(max_line_size)) {
      :stat(id) => connection.send(messages.file_line(catalog, id))
      :link(speed) => request.link_speed = speed
      :speed(speed) => request.build_speed = speed
      :cores(count) => request.core_count = count
      :have(id, checksum) => request.held[id] = checksum
      :part(piece, checksum) => request.add_part(catalog, piece, checksum)
      :unknown_holding => {}
      :want(id) => request.wanted.add(id)
      :start => return request
    }
  }
}

// The file was wanted already, or a `want` for it has been read since.
spec fn was_asked_for(before: Session, id: FileId) -> Bool {
  before.wanted.has(id) or any messages.parse_report(_, _) returned report { report == :want(id) }
}

fn run_session(
  edit connection: Connection,
  folder: io.Folder,
  catalog: Catalog,
  take session: Session,
) {
  proved require is_on_track(session, catalog)

  // Trouble with a file only ends the session if the workstation asked for that file.
  claim if fails Refusal.damaged(id) { was_asked_for(old session, id) }
  claim if fails Refusal.unavailable(id) { was_asked_for(old session, id) }

  var reader = PieceReader.new(), output = List<u8>()
  var inbox = Inbox.new(edit connection, messages.size_of_all_wants(catalog))
  loop {
    invariant is_on_track(session, catalog)
    invariant every id in session.wanted { was_asked_for(old session, id) }

    if session.is_plan_due(Clock.monotonic()) { replan(catalog, edit session, edit output) }

    while session.next_order(catalog) is some(order) {
      invariant is_on_track(session, catalog)
      invariant every id in session.wanted { was_asked_for(old session, id) }

      match order {
        :send(piece) => {
          if reader.read(folder, catalog, piece) is some(bytes) {
            output.extend(messages.piece_line(catalog, piece))
            output.extend(bytes)
          } else {
            if session.withdraw(catalog, piece) is some(notice) {
              output.extend(notice.line(catalog))
            }

            // Thousands of files may fail in a row, with nothing to send or wait for.
            if not tasks.yield_now() { fail listener.EndReason.draining }
          }
        }
        :build(id) => output.extend(messages.build_line(catalog, id))
        :done => {
          output.extend(messages.done_line())
          return send_output(edit connection, edit inbox, session, edit output)
        }
      }

      if output.size >= piece_size {
        send_output(edit connection, edit inbox, session, edit output)
      }
    }

    send_output(edit connection, edit inbox, session, edit output)

    // A workstation can carry on from here after a restart, so a shutdown doesn't wait for it.
    connection.mark_idle()
    if listener.is_draining() { fail listener.EndReason.draining }
    inbox.wait(edit connection, session.begin_waiting(Clock.monotonic()))
    answer_reports(edit connection, edit inbox, catalog, edit session)
  }
}

fn replan(catalog: Catalog, edit session: Session, edit output: List<u8>) {
  claim if succeeds and is_on_track(old session, catalog) { is_on_track(session, catalog) }
  claim before messages.Notice.line(notice, _) { notice is :plan(_, _, _, _) | :cancel(_) }
  claim if succeeds {
    last Session.follow returned notices
      and every notice in notices { messages.Notice.line(notice, _) called }
  }

  now = Clock.monotonic()
  outlook = cores.compute(() => session.outlook(catalog, now)) else fail listener.EndReason.full
  plan = planner.choose_within(max_search_time, outlook.problem) else fail listener.EndReason.full
  for notice in session.follow(catalog, outlook, plan, Clock.monotonic()) {
    output.extend(notice.line(catalog))
  }
}

// A workstation that has stopped reading is reset when its minute runs out, since an error can't be
// sent in the middle of a piece.
fn send_output(
  edit connection: Connection,
  edit inbox: Inbox,
  session: Session,
  edit output: List<u8>,
) {
  inbox.expect_answers(session.unanswered_count(), Clock.monotonic())
  if output.is_empty() { return }
  socket = connection.socket
  report_count = session.max_reports_owed()
  tasks.cancel_when_with(
    edit inbox,
    () => connection.send(output),
    each => each.listen(socket, report_count),
  )

  // These were whole messages, so the listener may follow them with an error.
  connection.mark_idle()
  output.clear()
}

// Answers the reports that have arrived.
fn answer_reports(
  edit connection: Connection,
  edit inbox: Inbox,
  catalog: Catalog,
  edit session: Session,
) {
  claim if succeeds and is_on_track(old session, catalog) { is_on_track(session, catalog) }
  claim if fails Refusal(refusal) {
    if refusal is :damaged(id) | :unavailable(id) { was_asked_for(old session, id) }
  }

  // The wanted files are just those that have been asked for, and each `want` has its answer.
  claim if succeeds {
    every id: FileId { session.wanted.has(id) == was_asked_for(old session, id) }
  }

  claim after messages.parse_report returned :want(id) { Notice.line(:added(id), _) called }

  claim after Session.receive returned some(notice) { messages.Notice.line(notice, _) called }

  // The answers are sent before anything else can end the session, and even if a later line does.
  claim after messages.Notice.line returned _ { send_output called }

  var answers = List<u8>()
  {
    while inbox.next_line() is some(line) {
      report = messages.parse_report(catalog, line)

      // This comes first, since even a `want` that ends the session is answered.
      if report is :want(id) { answers.extend(Notice.added(id).line(catalog)) }
      if session.receive(catalog, report) is some(notice) { answers.extend(notice.line(catalog)) }
    }
  } catch e {
    send_output(edit connection, edit inbox, session, edit answers)
    fail e
  }

  send_output(edit connection, edit inbox, session, edit answers)
}

// The listener calls this whenever a connection ends, unless handle_connection returned normally.
pub fn send_goodbye(socket: net.Conn, reason: listener.EndReason) {
  match reason {
    :full => _ = Net.write(socket, "error busy\n")
    :draining => _ = Net.write(socket, "error stopping\n")
    :idle => _ = Net.write(socket, "error silent\n")
    :too_long => _ = Net.write(socket, "error bad_line\n")
    :stopped(_) | :closed | :aborted => {}
  }
}
