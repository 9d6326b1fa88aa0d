// Asking for more files after `start`.
import server/scenarios { wait }
import ./car { hull, start_building, with_car }
import ./client { piece, send, send_last, starting, sum, take_pieces }
import ./filler { ask_for, built, filler, large, small, small_pieces, with_sizes }

with scenarios

// Publishes the shapes a to g, the models m and n, and these sources of one byte each.
fn with_level(sources: [Text], scene: fn()) {
  var recipes =
    "a t 2000 s\nb t 2000 s\nc t 1000 m\nd t 1000 m\ne t 1000 n\nf t 1000 s\ng t 1000 f\n"
  var sizes: List<(Text, Size)> = [("s", 1), ("m n", small), ("a b c d e f g", large)]
  if not sources.is_empty() {
    recipes.add("pack t 1000 {sources.join(" ")}\n")
    sizes += [(sources.join(" "), 1), ("pack", 0)]
  }

  with_sizes(recipes, sizes, scene)
}

test "a file that's asked for partway is planned with the others" {
  with_level([], () => {
    expect ask_for("a", "", "a") == "plan 2000 10000 0 1\nbuild a t s\n"
    reply = send("a", "want b\n")
    words = reply.words().list()
    expect words[..3] == ["added", "b", "plan"]
    expect words[3].to_int() is some(estimate) and 3800 <= estimate <= 4000
    expect words[4..].join(" ") == "20000 0 2 build b t s"
    wait(1700ms)
    expect send("a", built("a", large, 2000)) == "accept a\n"
    wait(1800ms)
    expect send_last("a", built("b", large, 2000)) == "accept b\ndone\n"

    expect ask_for("b", "cores 2\n", "a") == "plan 2000 10000 0 1\nbuild a t s\n"
    expect send("b", "want b\n") == "added b\nplan 2000 20000 0 2\nbuild b t s\n"
    wait(1700ms)
    expect send_last("b", built("a", large, 2000) + built("b", large, 2000))
      == "accept a\naccept b\ndone\n"
  })
}

test "asking for a file that's wanted or held only gets its answer" {
  with_level([], () => {
    _ = ask_for("a", "", "a")
    expect send("a", "want a\nwant s\nwant a\n") == "added a\nadded s\nadded a\n"
    expect send_last("a", built("a", large, 2000)) == "accept a\ndone\n"
  })
}

test "an input that has arrived isn't sent again, whatever is asked for" {
  with_level([], () => {
    lines = take_pieces("a", ask_for("a", "", "c"))
    expect lines == ["plan 2000 10000 1 1"] + small_pieces("m") + ["complete m", "build c t m"]
    later = take_pieces("a", send("a", "want d\nwant m\n"))
    expect later.size == 4 and later[..2] == ["added d", "added m"] and later[3] == "build d t m"
    expect later[2].starts_with("plan") and later[2].ends_with(" 20000 0 2")
    expect send("a", built("c", large, 1000)) == "accept c\n"
    expect send_last("a", built("d", large, 1000)) == "accept d\ndone\n"
  })
}

test "a file that's asked for partway is resumed from the pieces that were listed" {
  with_level([], () => {
    checksum = sum(filler("m", 65_536))
    parts = List.filled_by(8, index => "part m {index * 65_536} {checksum}\n").join("")
    _ = ask_for("a", parts, "a")
    lines = take_pieces("a", send("a", "want m\n"))
    expect lines[0] == "added m" and lines[1].ends_with(" 10476 1 1")
    expect lines[2..] == small_pieces("m")[8..] + ["complete m"]
    expect send_last("a", built("a", large, 2000)) == "accept a\ndone\n"
  })
}

test "an input that's asked for while it builds is only ordered once" {
  with_level([], () => {
    expect ask_for("a", "", "g") == "plan 2000 10000 0 2\nbuild f t s\n"
    reply = send("a", "want f\n")
    expect reply.starts_with("added f\nplan") and reply.ends_with(" 20000 0 2\n")
    expect reply.lines().size == 2
    expect send("a", built("f", large, 1000)) == "accept f\nbuild g t f\n"
    expect send_last("a", built("g", large, 1000)) == "accept g\ndone\n"
  })
}

test "a download carries on when another is asked for" {
  with_level([], () => {
    first = ask_for("a", "speed 0\n", "m")
    lines = take_pieces("a", first + send("a", "want n\n"))
    expect starting(lines, "plan") == ["plan 1000 1000 1 0", "plan 1738 1738 2 0"]
    expect starting(lines, "piece") == small_pieces("m") + small_pieces("n")
    expect lines.filter(line => not line.starts_with("p"))
      == ["added n", "complete m", "complete n", "done"]
  })
}

test "only a proper want of a known file may be added to a request" {
  with_level([], () => {
    cases: List<(Text, Text)> = [
      ("want nothing", "error unknown_file nothing"),
      ("want", "error bad_line"),
      ("want b c", "error bad_line"),
      ("stat b", "error bad_line"),
      ("have b {sum(filler("b", large))}", "error bad_line"),
      ("part m 0 {sum("")}", "error bad_line"),
      ("want b\nwant nothing\nwant c", "added b\nerror unknown_file nothing"),
    ]

    for at, (line, reply) in cases {
      _ = ask_for("{at}", "", "a")
      expect send_last("{at}", "{line}\n") == "{reply}\n"
    }
  })
}

test "a thousand files can be asked for in one go" {
  names: List<Text> = List.filled_by(1000, at => "source{at * 7 % 1000}")
  with_level(names.sorted(), () => {
    _ = ask_for("a", "", "a")
    reply = send("a", names.map(name => "want {name}\n").join(""))
    lines = take_pieces("a", reply + send("a", built("a", large, 2000)))
    expect starting(lines, "added") == names.map(name => "added {name}")
    expect starting(lines, "complete").sorted() == names.map(name => "complete {name}").sorted()
    expect starting(lines, "piece").size == 1000 and starting(lines, "cancel").is_empty()
    expect lines.has("accept a") and lines.last() == "done"
  })
}

test "a want is in time behind the last report, and too late after done" {
  with_car(() => {
    start_building("a")
    expect send("a", "built car.hull {sum(hull)} 1000\nwant car.tags\n")
      == "accept car.hull\nadded car.tags\nplan 0 0 1 0\n" + piece("car.tags", 0, "")

    // With nothing wanted, the session is over as soon as it starts.
    expect send_last("b", "link 10000\nstart\nwant car.tags\n") == "plan 0 0 0 0\ndone\n"
  })
}
