// A small catalog whose bytes are spelled out: a car's model, its hull and its tags.
import server/scenarios
import ../main { with_files }
import ./client { builder, got, piece, send, sum }

// The hull is two full pieces and a short one.
pub const model = "v 0 0 0"
pub const hull: Text = "a".repeat(65_536) + "b".repeat(65_536) + "end"

pub fn with_car(scene: fn()) {
  files: List<(Text, Text)> = [
    ("car.obj", model),
    ("car.hull", hull),
    ("car.tags", ""),
    ("secret", "x"),
  ]
  with_files("car.hull hull 1000 car.obj\ncar.tags tag 1000 car.hull\n", files, scene)
}

pub fn hull_part(index: Size) -> Text { hull[index * 65_536..min(hull.size, (index + 1) * 65_536)] }

pub fn hull_piece(index: Size) -> Text { piece("car.hull", index * 65_536, hull_part(index)) }

pub fn got_hull(index: Size) -> Text { got("car.hull", index * 65_536, hull_part(index)) }

// Starts a session in which the hull is being built.
pub fn start_building(connection: Str) {
  request = "{builder}have car.obj {sum(model)}\nwant car.hull\nstart\n"
  expect send(connection, request).ends_with("build car.hull hull car.obj\n")
}
