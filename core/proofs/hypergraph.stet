// The proofs that the order is bottom-up, and that such an order rules out a loop.

part of hypergraph

// Each node of the graph so far has an edge to everything that its subproblem needs.
spec fn Hypergraph.has_edges_in(self, edges: Graph) -> Bool {
  every problem in 0..edges.node_count {
    end = edges.first_edge(problem + 1)
    @has_needs_in(problem, @costs.size, edges.targets, edges.first_edge(problem), end)
  }
}

// Whatever the subproblem's alternatives before `next` need is in targets[start..end].
spec fn Hypergraph.has_needs_in(
  self,
  problem: Int,
  next: Int,
  targets: [u32],
  start: Int,
  end: Int,
) -> Bool {
  0 <= start and end <= targets.size and every alternative in 0..next {
    if @offers(problem, alternative) {
      every need in @need_list(alternative) {
        any edge in start..end { targets[edge] == need }
      }
    }
  }
}

proof fn toposort_is_bottom_up(shape: Hypergraph, edges: Graph, order: [u32]) {
  require edges.node_count == shape.size(), shape.has_edges_in(edges)
  require edges.reverse_toposort() returns sorted and sorted == order
  claim shape.is_bottom_up(order)

  prove every problem in 0..shape.size() { place(order, problem) < order.size }
  prove every at in 0..order.size { place(order, order[at]) == at } by { has_no_repeat(order, at) }
}

// A list of n numbers that has each of 0..n has no room for a repeat.
proof fn has_no_repeat(order: [u32], at: Int) {
  require 0 <= at < order.size
  require every problem in 0..order.size { place(order, problem) < order.size }
  claim place(order, order[at]) == at

  pigeonhole_in_range(range_list(0, order.size), problem => place(order, problem), 0, order.size)
}

// Going round a loop would lead to ever earlier places in the order.
pub proof fn order_rules_out_loop(shape: Hypergraph, order: [u32], problems: [u32]) {
  require shape.is_bottom_up(order)
  claim not shape.is_loop(problems)

  if shape.is_loop(problems) {
    prove every at in 0..problems.size {
      place(order, problems[(at + 1) % problems.size]) < place(order, problems[at])
    }

    prove every at in 0..problems.size { place(order, problems[at]) <= place(order, problems[0]) }
    prove place(order, problems[0]) < place(order, problems[problems.size - 1])
  }
}
