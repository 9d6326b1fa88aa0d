test "files come after their inputs, whatever the order of the lines" {
  text = """
    # A comment, and then a blank line.

    level.pack pack 20 shapes/car.hull car.obj
    shapes/car.hull hull 900 car.obj
    """

  expect parse(text) == [
    Listing { name: "car.obj", recipe: none },
    Listing { name: "shapes/car.hull", recipe: Recipe { tool: "hull", work: 900, inputs: [0] } },
    Listing { name: "level.pack", recipe: Recipe { tool: "pack", work: 20, inputs: [1, 0] } },
  ]
}

expect parse("").is_empty()
expect parse("noise generate 5\r\n").map(listing => listing.name) == ["noise"]
expect parse("a hull 1 b\nc hull") fails :bad_line(2)
expect parse("a hull {each("0", "-1", "86400001", "soon", "9".repeat(30))} b") fails :bad_work(1)
expect parse("a hull 1 b\na hull 1 c") fails :second_recipe(2)
expect parse("a hull 1 a") fails :cycle("a")
expect parse("a hull 1 b\nb hull 1 c\nc hull 1 a") fails :cycle(_)

test "a name can't lead out of a workstation's folder" {
  name = each("../a", "/etc/a", "a/../../b", "a//b", "./a", "a/", `..\a`, "c:a", "a\0")
  expect parse("{name} hull 1 b") fails :bad_name(1)
  expect parse("b hull 1 {name}") fails :bad_name(1)
}

expect parse("{"a".repeat(255)} hull 1").size == 1
expect parse("{"a".repeat(256)} hull 1") fails :bad_name(1)
