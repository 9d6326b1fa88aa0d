import ./problems { Sketch, problem_from }
import ./schedule { CoreCount, needed_items }

// It's multiplied by the number of cores, so that it's a whole number.
fn total_price(problem: Problem, builds: [Bool], price: Int) -> Int {
  var total = 0
  for id, is_needed in needed_items(problem, builds) {
    item = problem.items[id]
    if not is_needed { continue }
    total += if builds[id] and item.build_time is some(time) {
      time * price
    } else {
      item.download_time * (max_price - price) * problem.core_count
    }
  }

  total
}

test "no choice of builds is cheaper than the one that a price proposes" (
  sketches: List<Sketch>,
  quarter_price: u8,
  choices: u8,
  core_count: CoreCount,
) {
  problem = Problem { ..problem_from(sketches.first_items(8)), core_count: each(1, core_count) }
  price = Int(quarter_price) * 4
  chosen = Market.new(problem).worthwhile_builds(problem, price)
  other = List.filled_by(problem.items.size, id => {
    problem.items[id].build_time is not none and ((choices >> id) & 1) == 1
  })

  // Scaled to fit a u32, each of up to 16 times is rounded by at most an eighth of a unit.
  expect total_price(problem, chosen, price)
    <= total_price(problem, other, price) + 2 * problem.core_count
}
