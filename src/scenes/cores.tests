// Plans for several cores.
import server/scenarios { wait }
import ./client { send, send_last }
import ./filler { ask_for, built, large, small, with_shapes, with_sizes }

with scenarios

const four_orders = "build a t s\nbuild b t s\nbuild c t s\nbuild d t s\n"

test "the plan is for the number of cores that was said last" {
  with_shapes(["a t 1000 s", "b t 1000 s", "c t 1000 s", "d t 1000 s"], large, () => {
    cases: List<(Text, Text)> = [
      ("", "plan 4000 40000 0 4"),
      ("cores 1\n", "plan 4000 40000 0 4"),
      ("cores 2\n", "plan 2000 40000 0 4"),
      ("cores 4\ncores 3\n", "plan 2000 40000 0 4"),
      ("cores 4\nspeed 0\n", "plan 40000 40000 4 0"),
    ]

    for at, (lines, plan) in cases { expect ask_for("{at}", lines, "a b c d").cut('\n').0 == plan }

    for count in ["4", "256"] {
      name = "with {count}"
      expect ask_for(name, "cores {count}\n", "a b c d") == "plan 1000 40000 0 4\n" + four_orders
      for file in ["d", "c", "b"] {
        expect send(name, built(file, large, 1000)) == "accept {file}\n"
      }

      expect send_last(name, built("a", large, 1000)) == "accept a\ndone\n"
    }
  })
}

test "more cores build more of the files" {
  names = "a b c d e f g h i"
  recipes = names.words().map(name => "{name} t 2000 s")
  with_shapes(recipes, small, () => {
    expect ask_for("a", "", names).starts_with("plan 6000 9000 6 3\n")
    expect ask_for("b", "cores 7\n", names).starts_with("plan 2000 9000 2 7\n")
  })
}

test "more cores don't shorten one build" {
  with_shapes(["a t 8000 s"], 5_000_000, () => {
    expect ask_for("a", "cores 8\n", "a").starts_with("plan 5000 5000 1 0\npiece")
  })
}

test "more cores don't shorten a chain of builds" {
  with_shapes(["a t 1000 s", "b t 1000 a", "c t 1000 b"], large, () => {
    expect ask_for("a", "cores 8\n", "c") == "plan 3000 10000 0 3\nbuild a t s\n"
    expect send("a", built("a", large, 1000)) == "accept a\nbuild b t a\n"
    expect send("a", built("b", large, 1000)) == "accept b\nbuild c t b\n"
    expect send_last("a", built("c", large, 1000)) == "accept c\ndone\n"
  })
}

test "a core waits for its build's input" {
  with_sizes("a t 3000 m\nb t 3000 n\n", [("m n", small), ("a b", large)], () => {
    expect ask_for("a", "", "a b").starts_with("plan 7000 20000 2 2\n")
    expect ask_for("b", "cores 2\n", "a b").starts_with("plan 5000 20000 2 2\n")
  })
}

test "the number of cores can be raised or lowered partway" {
  with_shapes(["a t 2000 s", "b t 2000 s", "c t 2000 s", "d t 2000 s"], large, () => {
    if each(false, true) {
      expect ask_for("a", "", "a b c d") == "plan 8000 40000 0 4\nbuild a t s\nbuild b t s\n"
      expect send("a", "cores 4\n") == "plan 2000 40000 0 4\nbuild c t s\nbuild d t s\n"
    } else {
      expect ask_for("a", "cores 4\n", "a b c d") == "plan 2000 40000 0 4\n" + four_orders
      wait(each(0s, 1s))
      reply = send("a", "cores 1\n")
      expect reply.lines().size == 1 and reply.starts_with("plan") and reply.ends_with(" 0 4\n")
    }

    wait(1s)
    reports = ["a", "b", "c", "d"].map(name => built(name, large, 2000)).join("")
    expect send_last("a", reports) == "accept a\naccept b\naccept c\naccept d\ndone\n"
  })
}
