// server --listen HOST:PORT --files FOLDER --recipes FILE
//
// Decides which derived files a workstation should download and which it should rebuild, and sees
// it through until it has them all. README.md describes the protocol.

import cli
import cores
import io
import net
import tasks
import server/listener
import ./catalog
import ./talk

data Options is cli.Cli {
  listen: net.Address,  // where workstations connect
  files: cli.File,      // the folder that has the source files and the derived ones
  recipes: cli.File,    // the file that says how each derived file is built
}

// The exit code is 2 for a bad option, and 1 for any other failure.
fn main() {
  Options { listen: address, files, recipes } = cli.read<Options>("server")
  folder = io.Folder.open_to_read(files.path())
  published = catalog.load(folder, io.read_text(recipes.path()))
  cores.each(cores.count(), _ => {
    has_listened = listener.serve(
      address.host,
      address.port,
      talk.options(published),
      port => Console.line("listening on {address.line_with_port(port)}"),
      connection => talk.handle_connection(edit connection, folder, published),
      talk.send_goodbye,
    )
    if not has_listened { tasks.quit(1) }
  })
}
