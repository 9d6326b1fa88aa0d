// These tests run the real main on a simulated network, disk and clock.
import codec
import sha256
import server/scenarios { checkpoint, run_command, send_sigterm, write_bytes }

with scenarios

// The hull is two full pieces and a short one.
const model = "v 0 0 0"
const hull: Text = "a".repeat(65_536) + "b".repeat(65_536) + "end"

fn with_server(scenario: fn()) {
  scenarios.run(
    main,
    settings: ["--listen", "127.0.0.1:8090", "--files", "files", "--recipes", "recipes.txt"],
    files: [
      ("recipes.txt", "car.hull hull 1000 car.obj\ncar.tags tag 1000 car.hull\n"),
      ("files/car.obj", model),
      ("files/car.hull", hull),
      ("files/car.tags", ""),
      ("files/secret", "x"),
    ],
    scenario,
  )
}

// Sends text on the named connection, which stays open, and returns what arrives within a second.
fn send(connection: Str, text: Str) -> Text {
  write_bytes(connection, text, 1s).bytes().utf8_lossy()
}

// The same, for text that should make the server close the connection.
fn send_last(connection: Str, text: Str) -> Text {
  reply = write_bytes(connection, text, 1s)
  expect reply.is_closed()
  reply.bytes().utf8_lossy()
}

fn sum(contents: Str) -> Text { codec.hex(sha256.sha256(contents)) }

test "stat gives a file's size and checksum" {
  with_server(() => {
    expect send("a", "stat car.hull\n") == "file car.hull 131075 {sum(hull)}\n"
    expect send("a", "stat car.tags\n")
      == "file car.tags 0 e3b0c44298fc1c149afbf4c8996fb92427ae41e4649b934ca495991b7852b855\n"
  })
}

test "only the files that the recipes name are published" {
  with_server(() => {
    expect send_last("a", "stat secret\n") == "error unknown_file\n"
    expect send_last("b", "stat ../recipes.txt\n") == "error unknown_file\n"
  })
}

test "a bad line closes the connection" {
  with_server(() => {
    expect send_last("a", "hello\nstat car.obj\n") == "error bad_line\n"
    expect send_last("b", "stat {"x".repeat(600)}\n") == "error bad_line\n"
  })
}

test "the server doesn't start with a missing file or a bad recipe" {
  (recipes, reason) = each(("a hull 5 lost", "lost"), ("a hull 5 a", "a is built from itself"))
  scenarios.run(main, autostart: false, files: [("recipes", recipes), ("files/a", "")], () => {
    since = checkpoint()
    _ = run_command("--listen 127.0.0.1:8090 --files files --recipes recipes")
    expect since.exit_codes() == [1] and since.was_logged(reason)
  })
}

test "a shutdown doesn't wait for an idle workstation" {
  with_server(() => {
    _ = send("a", "stat car.obj\n")
    since = checkpoint()
    send_sigterm()
    expect since.exit_codes() == [0] and checkpoint().at - since.at < 3000
    expect send("a", "") == "error stopping\n"
  })
}
