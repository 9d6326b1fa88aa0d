// Handles one connection: it reads each line, parses it, and sends the reply.
import codec
import net
import server/listener
import ./catalog { Catalog }

const max_line_size = 512

pub const options: listener.Options = listener.Options { shutdown_timeout: 4s }

pub fn handle_connection(edit connection: listener.Connection, catalog: Catalog) {
  loop {
    connection.mark_idle()  // A shutdown doesn't wait for a connection that is between requests.
    line = connection.read_line(max_line_size).utf8_lossy()

    // A bad line closes the connection, since the client may be speaking some other protocol.
    ["stat", name] = line.words().list()[..] else return connection.send("error bad_line\n")
    id = catalog.find(name) else return connection.send("error unknown_file\n")
    file = catalog.files[id]
    connection.send("file {file.name} {file.size} {codec.hex(file.checksum)}\n")
  }
}

// The listener calls this whenever a connection ends, unless handle_connection returned normally.
pub fn send_goodbye(socket: net.Conn, reason: listener.EndReason) {
  match reason {
    :full => _ = Net.write(socket, "error busy\n")
    :draining => _ = Net.write(socket, "error stopping\n")
    :idle => _ = Net.write(socket, "error silent\n")
    :too_long => _ = Net.write(socket, "error bad_line\n")
    :stopped(_) | :closed | :aborted => {}
  }
}
