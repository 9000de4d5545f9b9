// The proof that a tree's nodes show the plan that it was built from.

part of recurrence

spec fn Table.has_nodes_for(self, subtrees: [Subtree], nodes: [Node<Problem, Label>]) -> Bool {
  nodes.size == subtrees.size and every at, subtree in subtrees { @is_node_for(subtree, nodes[at]) }
}

spec fn Table.is_node_for(self, subtree: Subtree, node: Node<Problem, Label>) -> Bool {
  alternative = subtree.derivation.alternative
  subtree.pick.problem < @problems.size
    and alternative < @labels.size
    and node.problem == @problems.key_at(subtree.pick.problem)
    and node.label == @labels[alternative]
    and node.own_cost == @shape.own_cost(alternative)
    and node.children == subtree.children
}

// By induction on the tree, whose children come before it.
proof fn nodes_spell_plan<Problem: Key + Copy + Owned + Shown, Label: Key + Copy + Owned + Shown>(
  table: Table<Problem, Label>,
  subtrees: [Subtree],
  shown: Tree<Problem, Label>,
) {
  require derivation.are_linked(table.shape, subtrees),
    table.has_nodes_for(subtrees, tree.nodes_of(shown))
  decreases tree.root_of(shown)
  claim table.spells(
    shown,
    subtrees[tree.root_of(shown)].pick.problem,
    derivation.plan_at(subtrees, tree.root_of(shown)),
  )

  plan = derivation.plan_at(subtrees, tree.root_of(shown))
  needs = table.shape.need_list(plan.alternative)
  children = tree.children_of(shown)
  prove every at in 0..needs.size {
    table.spells(children[at], needs[at], plan.parts[at])
      and children[at].cost() == table.shape.plan_cost(plan.parts[at])
  } by {
    nodes_spell_plan(table, subtrees, children[at])
  }

  prove shown.cost() == shown.own_cost() + children.sum(child => child.cost())
}
