// Handles one connection: it reads the request, and then runs the session over the socket.
import cores
import io
import net
import server/listener { Connection }
import ./catalog { Catalog, piece_size }
import ./messages { Refusal }
import ./pieces { PieceReader }
import ./planner
import ./session { Request, Session }

const max_line_size = 512

// More than the answers to a whole window of pieces, so that sending never waits for reading.
const max_unread_size = 256 << 10

pub const options: listener.Options = listener.Options { shutdown_timeout: 4s }

pub fn handle_connection(edit connection: Connection, folder: io.Folder, catalog: Catalog) {
  {
    request = read_request(edit connection, catalog)
    run_session(edit connection, folder, catalog, Session.new(catalog, request))
  } catch Refusal(refusal) {
    connection.send(refusal.line(catalog))
  }
}

fn read_request(edit connection: Connection, catalog: Catalog) -> Request {
  var request = Request {}
  loop {
    connection.mark_idle()  // A shutdown doesn't wait for a connection that is between lines.
    match messages.parse_command(catalog, connection.read_line(max_line_size)) {
      :stat(id) => connection.send(messages.file_line(catalog, id))
      :link(speed) => request.link_speed = speed
      :speed(speed) => request.build_speed = speed
      :have(id, checksum) => request.held[id] = checksum
      :have_unknown => {}
      :want(id) => request.wanted.add(id)
      :start => return request
    }
  }
}

fn run_session(
  edit connection: Connection,
  folder: io.Folder,
  catalog: Catalog,
  take session: Session,
) {
  var reader = PieceReader.new(), output = List<u8>()
  loop {
    if session.needs_plan {
      outlook = session.outlook(catalog)
      plan = cores.compute(() => planner.choose(outlook.problem)) else fail listener.EndReason.full
      for notice in session.follow(catalog, outlook, plan) { output.extend(notice.line(catalog)) }
    }

    while session.next_order(catalog) is some(order) {
      match order {
        :send(piece) => {
          bytes = reader.read(folder, catalog, piece)
          output.extend(messages.piece_line(catalog, piece))
          output.extend(bytes)
        }
        :build(id) => output.extend(messages.build_line(catalog, id))
        :done => {
          output.extend("done\n")
          return send_output(edit connection, edit output)
        }
      }

      if output.size >= piece_size { send_output(edit connection, edit output) }
    }

    send_output(edit connection, edit output)

    // A workstation can carry on from here after a restart, so a shutdown doesn't wait for it.
    connection.mark_idle()
    if listener.is_draining() { fail listener.EndReason.draining }
    read_reports(edit connection, catalog, edit session, edit output)
  }
}

fn send_output(edit connection: Connection, edit output: List<u8>) {
  if output.is_empty() { return }
  connection.send_while_reading(output, max_unread_size)
  output.clear()
}

// Reads a report, and any more that have already arrived.
fn read_reports(
  edit connection: Connection,
  catalog: Catalog,
  edit session: Session,
  edit output: List<u8>,
) {
  loop {
    report = messages.parse_report(catalog, connection.read_line(max_line_size))
    if session.receive(catalog, report) is some(notice) { output.extend(notice.line(catalog)) }
    if not connection.buffered().has('\n') { return }
  }
}

// The listener calls this whenever a connection ends, unless handle_connection returned normally.
pub fn send_goodbye(socket: net.Conn, reason: listener.EndReason) {
  match reason {
    :full => _ = Net.write(socket, "error busy\n")
    :draining => _ = Net.write(socket, "error stopping\n")
    :idle => _ = Net.write(socket, "error silent\n")
    :too_long => _ = Net.write(socket, "error bad_line\n")
    :stopped(_) | :closed | :aborted => {}
  }
}
