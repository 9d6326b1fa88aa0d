// Sending pieces, and resuming downloads.
import server/scenarios { remove_file, write_file }
import ./car { got_hull, hull, hull_part, hull_piece, model, with_car }
import ./client { builder, complete, got, piece, send, send_last, sum }

with scenarios

test "files are sent in pieces, as the earlier ones are answered" {
  with_car(() => {
    expect send("a", "link 10000\nwant car.hull\nwant car.tags\nwant car.hull\nstart\n")
      == "plan 13108 13108 2 0\n" + hull_piece(0) + hull_piece(1)
    expect send("a", got_hull(0)) == hull_piece(2) + piece("car.tags", 0, "")
    expect send("a", got_hull(1) + got_hull(2)) == complete("car.hull", hull)
    expect send_last("a", got("car.tags", 0, "")) == complete("car.tags", "") + "done\n"
  })
}

test "a held file isn't sent, unless it's out of date" {
  with_car(() => {
    request = "link 10000\nwant car.obj\nhave notes.txt {sum("")}\nhave car.obj {sum(model)}\n"
    expect send_last("a", "{request}start\n") == "plan 0 0 0 0\ndone\n"
    expect send("b", "{request}have car.obj {sum("old")}\nstart\n")
      == "plan 1 1 1 0\n" + piece("car.obj", 0, model)
  })
}

test "a damaged piece is sent again, but not forever" {
  with_car(() => {
    offer = "plan 1 1 1 0\n" + piece("car.obj", 0, model)
    for name in ["a", "b"] {
      expect send(name, "link 10000\nwant car.obj\nstart\n") == offer
      for _ in 0..4 { expect send(name, got("car.obj", 0, "noise")) == offer }
    }

    expect send_last("a", got("car.obj", 0, model)) == complete("car.obj", model) + "done\n"
    expect send_last("b", got("car.obj", 0, "noise")) == "error damaged car.obj\n"
  })
}

test "a file that has changed on the server's disk isn't sent" {
  with_car(() => {
    match each("v 1 1 1", "v", "gone") {
      "gone" => remove_file("files/car.obj")
      contents => write_file("files/car.obj", contents)
    }

    reply = send_last("a", "link 10000\nwant car.obj\nstart\n")
    expect reply.ends_with("error unavailable car.obj\n") and not reply.contains("piece")
  })
}

test "a finished download is completed even if the next file is unavailable" {
  with_car(() => {
    _ = send("a", "{builder}want car.hull\nwant car.tags\nstart\n")
    remove_file("files/car.hull")
    expect send_last("a", "speed 0\n" + got("car.obj", 0, model))
      == complete("car.obj", model) + "error unavailable car.hull\n"
  })
}

test "an unfinished download carries on from its first bad piece" {
  with_car(() => {
    first = "link 10000\nwant car.hull\npart car.hull 0 {sum(hull_part(0))}\n"
    second = "part car.hull 65536 {sum(hull_part(1))}\n"
    rest = "part car.hull 131072 {sum("end")}\npart other 0 {sum("")}\nstart\n"
    expect send("a", first + second + rest) == "plan 1 1 1 0\n" + hull_piece(2)
    expect send_last("a", got_hull(2)) == complete("car.hull", hull) + "done\n"

    expect send("b", "{first}part car.hull 65536 {sum("torn")}\n{rest}")
      == "plan 6554 6554 1 0\n" + hull_piece(1) + hull_piece(2)
    expect send("c", "link 10000\nwant car.hull\n{second}start\n")
      == "plan 13108 13108 1 0\n" + hull_piece(0) + hull_piece(1)
  })
}

test "a download whose pieces were all kept still ends with its last piece and complete" {
  with_car(() => {
    parts = "part car.obj 0 {sum(model)}\npart car.obj 65536 {sum("")}\n"
    expect send("a", "{builder}want car.hull\n{parts}start\n")
      == "plan 1001 13108 1 1\n" + piece("car.obj", 0, model)
    expect send("a", got("car.obj", 0, model))
      == complete("car.obj", model) + "build car.hull hull car.obj\n"
  })
}
