// Ordering builds, and what their reports lead to.
import server/scenarios { remove_file }
import ./car { got_hull, hull, hull_piece, model, start_building, with_car }
import ./client { builder, complete, got, piece, send, send_last, sum, take_pieces }
import ./filler { ask_for, built, large, small, small_pieces, with_shapes, with_sizes }

with scenarios

test "a build is ordered once its input has arrived" {
  with_car(() => {
    expect send("a", "{builder}want car.hull\nstart\n")
      == "plan 1001 13108 1 1\n" + piece("car.obj", 0, model)
    expect send("a", got("car.obj", 0, model))
      == complete("car.obj", model) + "build car.hull hull car.obj\n"
    expect send_last("a", "built car.hull {sum(hull)} 1000\n") == "accept car.hull\ndone\n"
  })
}

test "an input that a recipe names twice is sent once" {
  with_sizes("a t 1000 m m\n", [("m", small), ("a", large)], () => {
    expect take_pieces("a", send("a", "link 1000000\nspeed 100\nwant a\nstart\n"))
      == ["plan 2000 10000 1 1"] + small_pieces("m") + ["complete m", "build a t m m"]
    expect send_last("a", built("a", large, 1000)) == "accept a\ndone\n"
  })
}

test "a build that fails or has the wrong checksum is downloaded instead" {
  with_car(() => {
    expect send("a", "{builder}have car.obj {sum(model)}\nwant car.hull\nstart\n")
      == "plan 1000 13108 0 1\nbuild car.hull hull car.obj\n"
    expect send("a", each("built car.hull {sum("bent")} 1000\n", "failed car.hull\n"))
      == "reject car.hull\nplan 13108 13108 1 0\n" + hull_piece(0) + hull_piece(1)

    // It's too late to change its story.
    expect send("a", "built car.hull {sum(hull)} 1000\n" + got_hull(0)) == hull_piece(2)
    expect send_last("a", got_hull(1) + got_hull(2)) == complete("car.hull", hull) + "done\n"
  })
}

test "a wanted file that's gone from the server can be built, and is unavailable if that's wrong" {
  with_shapes(["a t 1000 s"], large, () => {
    remove_file("files/a")
    for name in ["a", "b"] {
      expect ask_for(name, "", "a") == "plan 1000 10000 0 1\nbuild a t s\n"
    }

    expect send_last("a", built("a", large, 1000)) == "accept a\ndone\n"
    expect send_last("b", "built a {sum("bent")} 1000\n") == "reject a\nerror unavailable a\n"
  })
}

test "a build that wasn't ordered is refused" {
  with_car(() => {
    _ = send("a", "{builder}want car.hull\nstart\n")
    expect send_last("a", "built car.hull {sum(hull)} 1\n") == "error unexpected\n"
  })
}

test "a build that wasn't ordered is refused even if its file was downloaded" {
  with_car(() => {
    _ = send("a", "{builder}want car.hull\nstart\n")
    _ = send("a", got("car.obj", 0, model))
    report = each("built car.obj {sum(model)} 1\n", "failed car.obj\n")
    expect send_last("a", report) == "error unexpected\n"
  })
}

test "a build is accepted however long it says that it took" {
  with_car(() => {
    start_building("a")
    reply = send_last("a", "built car.hull {sum(hull)} {each(0, Int.max_value())}\n")
    expect reply == "accept car.hull\nplan 0 0 0 0\ndone\n"
  })
}

test "a report that crosses with a cancel has no answer, even once the file is downloaded" {
  with_car(() => {
    report = each(
      "built car.hull {sum(hull)} 1\n",
      "built car.hull {sum("bent")} 1\n",
      "failed car.hull\n",
    )
    start_building("a")
    expect send("a", "speed 0\n").contains("cancel car.hull\n")
    expect send("a", report) == ""
    expect send("a", got_hull(0)) == hull_piece(2)
    expect send_last("a", got_hull(1) + got_hull(2) + report)
      == complete("car.hull", hull) + "done\n"
  })
}
