// Finds the cheapest flow through a network whose edges each carry one unit. The library's costs
// have only 32 bits, so this spreads a larger cost over several edges.
import graph { Network }

pub const max_edge_cost = Int(u32.max_value())

pub type UnitNetwork { node_count: Size, edges: List<(Int, Int)>, costs: List<u32> }

// Each edge goes from one node to another, and is free until its cost is set.
pub fn UnitNetwork.new(node_count: Size, take edges: List<(Int, Int)>) -> UnitNetwork {
  costs = List.filled(edges.size, u32(0))
  UnitNetwork { node_count, edges, costs }
}

// An edge's cost can be set once. If it's too large, the edge goes on through new nodes, and pays
// some at each.
pub fn UnitNetwork.set_cost(edit self, edge: Size, cost: Int) {
  @costs[edge] = u32(cost % max_edge_cost)
  for _ in 0..cost / max_edge_cost {
    @edges.push((@node_count, @edges[edge].1))
    @costs.push(u32(max_edge_cost))
    @edges[edge].1 = @node_count
    @node_count += 1
  }
}

// Sends this many units at the least cost. The edges that were given to `new` keep their positions.
pub fn UnitNetwork.cheapest_flow(self, source: Size, sink: Size, units: Size) -> graph.Flow {
  network = Network.from_edges(@node_count, @edges) else panic("each edge joins two of the nodes")
  network.min_cost_flow(source, sink, List.filled(@edges.size, u32(1)), @costs, units)
}
