// The proof that a tree's nodes show the plan that it was built from.

part of recurrence

spec fn has_nodes_for<Problem: Key + Copy + Owned + Shown, Label: Key + Copy + Owned + Shown>(
  table: Table<Problem, Label>,
  subtrees: [Subtree],
  nodes: [Node<Problem, Label>],
) -> Bool {
  nodes.size == subtrees.size
    and every at, subtree in subtrees { is_node_for(table, subtree, nodes[at]) }
}

spec fn is_node_for<Problem: Key + Copy + Owned + Shown, Label: Key + Copy + Owned + Shown>(
  table: Table<Problem, Label>,
  subtree: Subtree,
  node: Node<Problem, Label>,
) -> Bool {
  alternative = subtree.derivation.alternative
  subtree.pick.problem < table.problems.size
    and alternative < table.labels.size
    and node.problem == table.problems.key_at(subtree.pick.problem)
    and node.label == table.labels[alternative]
    and node.own_cost == table.shape.own_cost(alternative)
    and node.children == subtree.children
}

// By induction on the tree, whose children come before it.
proof fn nodes_spell_plan<Problem: Key + Copy + Owned + Shown, Label: Key + Copy + Owned + Shown>(
  table: Table<Problem, Label>,
  subtrees: [Subtree],
  shown: Tree<Problem, Label>,
) {
  require derivation.are_linked(table.shape, subtrees),
    has_nodes_for(table, subtrees, tree.nodes_of(shown))
  decreases tree.root_of(shown)
  claim table.spells(
    shown,
    subtrees[tree.root_of(shown)].pick.problem,
    derivation.plan_at(subtrees, tree.root_of(shown)),
  )

  plan = derivation.plan_at(subtrees, tree.root_of(shown))
  needs = table.shape.need_list(plan.alternative)
  children = tree.children_of(shown)
  prove every at in 0..needs.size {
    table.spells(children[at], needs[at], plan.parts[at])
      and children[at].cost() == table.shape.plan_cost(plan.parts[at])
  } by {
    nodes_spell_plan(table, subtrees, children[at])
  }

  prove shown.cost() == shown.own_cost() + children.sum(child => child.cost())
}
