// Requests, and lines that are refused.
import tasks
import server/scenarios
import ./car { got_hull, hull, hull_piece, model, start_building, with_car }
import ./client { builder, complete, got, piece, send, send_last, sum }

with scenarios

test "stat gives a file's size and checksum" {
  with_car(() => {
    expect send("a", "stat car.hull\n") == "file car.hull 131075 {sum(hull)}\n"
    expect send("a", "stat car.tags\n")
      == "file car.tags 0 e3b0c44298fc1c149afbf4c8996fb92427ae41e4649b934ca495991b7852b855\n"
  })
}

test "only the files that the recipes name are published" {
  with_car(() => {
    expect send_last("a", "stat secret\n") == "error unknown_file secret\n"
    expect send_last("b", "want ../recipes.txt\n") == "error unknown_file ../recipes.txt\n"
  })
}

test "a bad line closes the connection" {
  with_car(() => {
    expect send_last("a", "hello\nstat car.obj\n") == "error bad_line\n"
    expect send_last("b", "stat {"x".repeat(600)}\n") == "error bad_line\n"
  })
}

test "a request or an answer that makes no sense is refused" {
  with_car(() => {
    expect send_last("a", "want car.obj\nstart\n") == "error no_link_speed\n"
    expect send_last("b", "link 9999\n") == "error bad_line\n"
    expect send_last("c", "have car.obj 12ab\n") == "error bad_line\n"
    _ = send("d", "link 10000\nwant car.hull\nstart\n")
    expect send_last("d", got_hull(1)) == "error unexpected\n"
  })
}

test "a line with a bad number or checksum is refused, before the start or after it" {
  with_car(() => {
    line = each(
      "speed -1",
      "speed 1000001",
      "cores 0",
      "cores 257",
      "cores two",
      "cores",
      "cores 2 2",
      "link 1000000000001",
      "link 99999999999999999999",
      "part car.hull 1 {sum("")}",
      "have car.obj {"g".repeat(64)}",
      "got car.obj 1 {sum(model)}",
      "got car.obj 0 {sum(model)}00",
      "built car.hull {sum(hull)} soon",
      "",
    )

    expect send_last("a", "{line}\n") == "error bad_line\n"
    _ = send("b", "link 10000\nwant car.obj\nstart\n")
    expect send_last("b", "{line}\n") == "error bad_line\n"
  })
}

test "a line may have 512 bytes and end in CR LF, before the start or after it" {
  with_car(() => {
    opening = each("", "link 10000\nwant car.obj\nstart\n")
    longest = "speed 0".pad_end(512)
    _ = send("a", opening + longest + "\r")
    expect not send("a", "\n").contains("error")
    expect send_last("a", longest + each(" \n", "  ")) == "error bad_line\n"
  })
}

test "an answer may come right behind the start" {
  with_car(() => {
    expect send_last("a", "link 10000\nwant car.obj\nstart\n" + got("car.obj", 0, model))
      == "plan 1 1 1 0\n" + piece("car.obj", 0, model) + complete("car.obj", model) + "done\n"
  })
}

test "workstations that ask at the same time each get their own plan" {
  with_car(() => {
    requests = ["link 10000\n", builder, "{builder}have car.obj {sum(model)}\n"]
    replies = simulate(only: [], () => {
      tasks.map_index(3, i => send("client-{i}", "{requests[i]}want car.hull\nstart\n"))
    })

    expect replies == [
      "plan 13108 13108 1 0\n" + hull_piece(0) + hull_piece(1),
      "plan 1001 13108 1 1\n" + piece("car.obj", 0, model),
      "plan 1000 13108 0 1\nbuild car.hull hull car.obj\n",
    ]
  })
}

test "a good build is accepted even if the next line is refused" {
  with_car(() => {
    start_building("a")
    expect send_last("a", "built car.hull {sum(hull)} 1000\nfailed car.tags\n")
      == "accept car.hull\nerror unexpected\n"
  })
}

test "each report is answered, whatever ends the session straight after it" {
  with_car(() => {
    (report, answer) = each(
      ("built car.hull {sum(hull)} 1000\n", "accept car.hull\n"),
      ("failed car.hull\n", "reject car.hull\n"),
      (got("car.tags", 0, ""), complete("car.tags", "")),
    )

    (last_line, reason) = each(
      ("hello\n", "bad_line"),
      ("{"x".repeat(600)}\n", "bad_line"),
      ("failed secret\n", "unknown_file secret"),
      (got_hull(0), "unexpected"),
    )

    _ = send("a", "{builder}have car.obj {sum(model)}\nwant car.hull\nwant car.tags\nstart\n")
    expect send_last("a", report + last_line) == "{answer}error {reason}\n"
  })
}
