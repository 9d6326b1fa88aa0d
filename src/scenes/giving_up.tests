// Inputs that have changed on the server, or keep arriving damaged.
import server/scenarios { checkpoint, remove_file, write_bytes, write_file }
import ./car { got_hull, hull_piece, model, with_car }
import ./client {
  Message, PieceSent, builder, got, messages_in, piece, send, send_last, starting, sum,
}
import ./filler { built, filler, with_sizes }

with scenarios

const obj_size = 100_000
const hull_size = 4_000_000

fn with_two_hulls(scene: fn()) {
  recipes = "car.hull t 200 car.obj\nrock.hull t 200 rock.obj\n"
  with_sizes(recipes, [("car.obj rock.obj", obj_size), ("car.hull rock.hull", hull_size)], scene)
}

fn change_car_model() {
  write_file("files/car.obj", "oops" + filler("car.obj", obj_size)[4..])
}

// Runs a session to its end, and returns the server's lines. Each build makes its hull, and
// the piece that's named by `damaged`, as "NAME OFFSET", never arrives intact.
fn transcript(connection: Str, request: Str, damaged: Str = "") -> List<Text> {
  var lines = List<Text>(), unsent = "link 2000000\nspeed 100\n{request}start\n"
  loop {
    reply = write_bytes(connection, replace(edit unsent, ""), 1s)
    for Message { line, piece: sent } in messages_in(reply.bytes().utf8_lossy()) {
      lines.push(line)
      if sent is some(PieceSent { name, offset, contents }) {
        unsent.add(got(name, offset, if damaged == "{name} {offset}" { "noise" } else { contents }))
      } else if line.words().list() is ["build", name, ..] {
        unsent.add(built(name, hull_size, 200))
      }
    }

    if reply.is_closed() { return lines }
  }
}

fn expect_car_hull_downloaded(lines: [Text]) {
  expect lines.last() == "done" and starting(lines, "build").is_empty()
  expect starting(lines, "plan").last() == "plan 2000 2000 1 0"
  expect starting(lines, "piece car.hull").size == 62
  expect starting(lines, "complete")
    == ["complete car.hull 4000000 {sum(filler("car.hull", hull_size))}"]
}

test "a session does without an input that has changed or gone, and a later one tries it again" {
  with_two_hulls(() => {
    is_deleted = each(false, true)
    if is_deleted { remove_file("files/car.obj") } else { change_car_model() }
    since = checkpoint()
    expect_car_hull_downloaded(transcript("a", "want car.hull\n"))
    expect since.log_lines().count(line => line.contains("car.obj")) == 1

    write_file("files/car.obj", filler("car.obj", obj_size))
    lines = transcript("b", "want car.hull\n")
    expect lines[0] == "plan 250 2000 1 1"
    expect lines.last_items(3) == ["build car.hull t car.obj", "accept car.hull", "done"]
  })
}

test "a session does without an input whose piece arrives damaged five times" {
  with_two_hulls(() => {
    lines = transcript("a", "want car.hull\n", damaged: "car.obj 0")
    expect starting(lines, "piece car.obj 0 ").size == 5
    expect_car_hull_downloaded(lines)
  })
}

test "a build that doesn't need the changed input is still used" {
  with_two_hulls(() => {
    change_car_model()
    lines = transcript("a", "want car.hull\nwant rock.hull\n")
    expect lines.last() == "done"
    expect starting(lines, "complete").map(line => line.words().list()[1]).sorted()
      == ["car.hull", "rock.obj"]
    expect starting(lines, "build") == ["build rock.hull t rock.obj"]
    expect starting(lines, "accept") == ["accept rock.hull"]
  })
}

test "a held input is used even if the server's copy has changed" {
  with_two_hulls(() => {
    change_car_model()
    expect transcript("a", "have car.obj {sum(filler("car.obj", obj_size))}\nwant car.hull\n")
      == ["plan 200 2000 0 1", "build car.hull t car.obj", "accept car.hull", "done"]
  })
}

test "an input that's wanted too still ends the session if it's changed or damaged" {
  with_two_hulls(() => {
    request = "want car.hull\nwant car.obj\n"
    expect transcript("a", request, damaged: "car.obj 0").last() == "error damaged car.obj"
    change_car_model()
    expect transcript("b", request).last() == "error unavailable car.obj"
  })
}

test "asking for a file that was given up ends the session, for the reason that it was" {
  with_car(() => {
    (damage_count, is_deleted, reason) =
      each((5, false, "damaged"), (0, true, "unavailable"), (4, true, "unavailable"))
    var unsent = "{builder}want car.hull\nstart\n"
    for _ in 0..damage_count {
      expect send("a", unsent).ends_with(piece("car.obj", 0, model))
      unsent = got("car.obj", 0, "noise")
    }

    if is_deleted { remove_file("files/car.obj") }
    expect send("a", unsent).ends_with(hull_piece(1))
    write_file("files/car.obj", model)
    expect send_last("a", "want car.obj\n") == "added car.obj\nerror {reason} car.obj\n"
  })
}

test "an input that has been asked for is no longer given up" {
  with_car(() => {
    _ = send("a", "{builder}want car.hull\nstart\n")
    for _ in 0..4 { _ = send("a", got("car.obj", 0, "noise")) }

    expect send("a", "want car.obj\n").starts_with("added car.obj\nplan")
    expect send_last("a", got("car.obj", 0, "noise")) == "error damaged car.obj\n"

    _ = send("b", "link 10000\nwant car.hull\nstart\n")
    remove_file("files/car.obj")
    expect send("b", "want car.obj\n").starts_with("added car.obj\nplan")
    expect send_last("b", got_hull(0)).ends_with("error unavailable car.obj\n")
  })
}
