// Makes planning problems for tests.
import ./schedule { Item, Problem }

pub fn source(download_time: Size) -> Item { Item { download_time } }

pub fn derived(download_time: Size, build_time: Size, inputs: [Size]) -> Item {
  Item { download_time, build_time, inputs: copy inputs }
}

// A generated item. Each of its inputs picks one of the items before it.
pub data Sketch { download_time: u16, build_time: u16?, inputs: List<u8>, is_wanted: Bool }

pub fn problem_from(sketches: [Sketch]) -> Problem {
  var problem = Problem { items: [], wanted: [] }
  for id, sketch in sketches {
    download_time = Int(sketch.download_time)
    problem.items.push(match sketch.build_time {
      some(time) if id > 0 => derived(download_time, time, sketch.inputs.map(n => Int(n) % id))
      some(time) => derived(download_time, time, [])
      none => source(download_time)
    })

    if sketch.is_wanted { problem.wanted.push(id) }
  }

  problem
}
