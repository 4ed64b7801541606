// Builds a minimum-cost flow problem one arc at a time.
import graph

pub type Node = distinct Int
pub type Arc = distinct Int

pub const source = Node(0)
pub const sink = Node(1)

pub type Network {
  node_count: Size = 2,
  ends: List<(Int, Int)> = [],
  capacities: List<u32> = [],
  costs: List<u32> = [],
}

pub type Solution { flows: List<u32> }

pub fn Network.new() -> Network { Network {} }

pub fn Network.add_node(edit self) -> Node {
  @node_count += 1
  Node(@node_count - 1)
}

// `cost` is for each unit that the arc carries.
pub fn Network.add_arc(edit self, from: Node, to: Node, capacity: Int, cost: Int) -> ignorable Arc {
  @ends.push((Int(from), Int(to)))
  @capacities.push(u32(capacity))
  @costs.push(u32(cost))
  Arc(@ends.size - 1)
}

// The cheapest of the largest flows from the source to the sink.
pub fn Network.solve(self) -> Solution {
  network =
    graph.Network.from_edges(@node_count, @ends) else panic("a node is from another network")
  found = network.min_cost_flow(Int(source), Int(sink), @capacities, @costs, Int.max_value())
  Solution { flows: found.edge_flows }
}

pub fn Solution.total_on(self, arcs: [Arc]) -> Int { arcs.sum(arc => Int(@flows[Int(arc)])) }
