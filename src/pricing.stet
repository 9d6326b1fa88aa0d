// Finds the builds that are worth doing at a given price for processor time.
//
// A shared input may cost more than any one build saves, and still pay for itself across many. So
// this is a selection problem, which a minimum cut solves exactly: each build has a profit, and
// can be chosen only if the downloads of its output and its inputs are paid for.
import graph
import ./schedule { Micros, Problem }

// At a price of p, a second of all the cores is worth p / (max_price - p) seconds of the link.
pub const max_price = 1024

// Times are scaled so that all the downloads add up to this, since a capacity is a u32.
const total_capacity = 1 << 31

// Each item has two nodes. The first edges are their profits and costs, two for each item in turn.
pub type Market { network: graph.Network, total_download_time: Int }

const source = 0
const sink = 1
fn built_node(id: Size) -> Int { 2 + 2 * id }
fn needed_node(id: Size) -> Int { 3 + 2 * id }

pub fn Market.new(problem: Problem) -> Market {
  var edges = List<(Int, Int)>()
  for id in 0..problem.items.size {
    edges.push((source, built_node(id)))
    edges.push((needed_node(id), sink))
  }

  for id, item in problem.items {
    if item.build_time is none { continue }
    edges.push((built_node(id), needed_node(id)))
    for input in item.inputs { edges.push((built_node(id), needed_node(input))) }
  }

  network =
    graph.Network.from_edges(2 + 2 * problem.items.size, edges) else panic("each input is an item")
  Market { network, total_download_time: problem.items.sum(item => item.download_time) }
}

// Marks the builds that make the price of all the work as low as it can be. One that takes over
// `max_build_time` has no profit, so it can't pay for an input.
pub fn Market.worthwhile_builds(
  self,
  problem: Problem,
  price: Int,
  max_build_time: Micros? = none,
) -> List<Bool> {
  require 0 <= price <= max_price

  scale = F64(total_capacity) / F64(max(@total_download_time, 1)) / F64(max_price)
  var capacities = List.filled(@network.edge_count, u32.max_value())
  for id, item in problem.items {
    cost = F64(item.download_time) * F64(max_price - price)
    profit = if item.build_time is some(time) and time <= (max_build_time else time) {
      max(cost - F64(time) * F64(price) / F64(problem.core_count), 0.0)
    } else {
      0.0
    }

    capacities[2 * id] = capacity(profit * scale)
    capacities[2 * id + 1] = capacity(cost * scale)
  }

  // A wanted file is needed whatever is chosen, so no build has to pay for it.
  for id in problem.wanted { capacities[2 * id + 1] = 0 }

  flow = @network.max_flow(source, sink, capacities)
  List.filled_by(problem.items.size, id => flow.is_source_side[built_node(id)])
}

fn capacity(scaled_time: F64) -> u32 {
  u32(scaled_time.round().to_int() else panic("a scaled time is within total_capacity"))
}
