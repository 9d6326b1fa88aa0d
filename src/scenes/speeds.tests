// Late builds, and speeds that change partway.
import server/scenarios { wait }
import ./car { got_hull, hull, hull_piece, model, start_building, with_car }
import ./client { got, send, send_last, sum }
import ./filler { ask_for, built, filler, filler_piece, large, small, with_shapes, with_sizes }

with scenarios

test "a late build carries on while it's still the better bet" {
  with_car(() => {
    start_building("a")
    wait(2500ms)
    expect send("a", "") == "plan 2250 13108 0 1\n"
    expect send_last("a", "built car.hull {sum(hull)} 2600\n").ends_with("done\n")
  })
}

test "a build that hangs is canceled, and its file is downloaded" {
  with_car(() => {
    start_building("a")
    wait(15s)
    expect not send("a", "").contains("cancel")
    wait(3s)
    reply = send("a", "")
    expect reply.starts_with("plan 13108 13108 1 0\ncancel car.hull\n")
    expect reply.ends_with(hull_piece(1))

    // This report crossed with the cancel.
    expect send("a", "built car.hull {sum(hull)} 18000\n" + got_hull(0)) == hull_piece(2)
  })
}

test "a workstation can change its speeds partway" {
  with_car(() => {
    start_building("a")
    (change, plan) = each(("speed 0", "plan 13108 13108"), ("link 1000000", "plan 132 132"))
    expect send("a", "{change}\n").starts_with("{plan} 1 0\ncancel car.hull\n" + hull_piece(0))
  })
}

test "a download gives way to a build when the workstation begins to build" {
  with_shapes(["a t 1000 s", "b t 100 s"], small, () => {
    part = filler("a", 65_536)
    expect ask_for("a", "link 100000\nspeed 0\n", "a b")
      == "plan 20000 20000 2 0\n" + filler_piece("a", 0) + filler_piece("a", 1)
    expect send("a", "speed 100\n") == "plan 1100 18690 0 2\nbuild a t s\nbuild b t s\n"
    expect send("a", built("a", small, 1000) + built("b", small, 100)) == "accept a\naccept b\n"
    expect send("a", got("a", 0, part)) == ""
    expect send_last("a", got("a", 65_536, part)) == "done\n"
  })
}

test "a running build is timed by the speed that the workstation said last" {
  with_car(() => {
    _ = send("a", "link 10000\nspeed 10\nhave car.obj {sum(model)}\nwant car.hull\nstart\n")

    // The build had nearly 10 s to go. Now it has 10 ms, so it's late in about a second.
    expect send("a", "speed 10000\nlink 1000000\n") == "plan 10 132 0 1\n"
    wait(1s)
    expect send("a", "").starts_with("plan 132 132 1 0\ncancel car.hull\n")
  })
}

test "a running build is slowed by a speed line, and not by another build's time" {
  with_sizes("level t 4000 s\np0 t 100 s\n", [("s", 1), ("level", large), ("p0", small)], () => {
    expect ask_for("a", "cores 2\n", "level p0")
      == "plan 4000 11000 0 2\nbuild level t s\nbuild p0 t s\n"

    // After 1100 ms, 25 is the speed that has been measured already.
    reply = send("a", built("p0", small, each(100, 1100)))
    expect reply.starts_with("accept p0\n") and not reply.contains("cancel")
    expect send("a", "speed 25\n").starts_with("plan 10000 10000 1 0\ncancel level\npiece level")
  })
}
