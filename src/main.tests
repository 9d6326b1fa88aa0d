// Starting and stopping the server. These tests, and those of each other subject in scenes/, run
// the real main on a simulated network, disk and clock.
import server/scenarios { checkpoint, run_command, send_sigterm }
import ./scenes/car { start_building, with_car }
import ./scenes/client { send }

with scenarios

const arguments = "--listen 127.0.0.1:8090 --files files --recipes recipes.txt"

// Runs the scene against a server that publishes these files, each a name and its contents.
pub fn with_files(recipes: Str, files: [(Text, Text)], scene: fn()) {
  paths = files.map(file => "files/{file.0}")
  var disk: List<(Str, [u8])> = [("recipes.txt", recipes)]
  for at, file in files { disk.push((paths[at], file.1)) }

  scenarios.run(main, settings: arguments.words().list(), files: disk, scene)
}

test "the server doesn't start with a missing file or a bad recipe" {
  (recipes, reason) = each(("a hull 5 lost", "lost"), ("a hull 5 a", "a is built from itself"))
  scenarios.run(main, autostart: false, files: [("recipes.txt", recipes), ("files/a", "")], () => {
    since = checkpoint()
    _ = run_command(arguments)
    expect since.exit_codes() == [1] and since.was_logged(reason)
  })
}

test "a shutdown doesn't wait for an idle workstation" {
  with_car(() => {
    _ = send("a", "stat car.obj\n")
    since = checkpoint()
    send_sigterm()
    expect since.exit_codes() == [0] and checkpoint().at - since.at < 3000
    expect send("a", "") == "error stopping\n"
  })
}

test "a shutdown doesn't wait for a build" {
  with_car(() => {
    start_building("a")
    since = checkpoint()
    send_sigterm()
    expect since.exit_codes() == [0] and checkpoint().at - since.at < 3000
    expect send("a", "") == "error stopping\n"
  })
}
