// Turns a solution that a search has picked into a tree of the user's labels.

part of recurrence

// The search that numbered the versions.
type Source = cheapest | ranked(read Ranks) | detour(read Map<Size, Derivation>)

// A tree, and for proofs, how it was built.
type Assembled<Problem: Owned, Label: Owned> { tree: Tree<Problem, Label>, trace: ProofOnly<Trace> }

// Builds the tree for one version of the goal.
fn Solutions.assemble(self, version: Size, source: Source) -> Assembled<Problem, Label>
    fails CostOverflow {
  claim if succeeds { result.trace.builds(@table.shape, version) }
  claim if succeeds {
    @table.spells(result.tree, hypergraph.goal, result.trace.plan())
  }

  claim if succeeds {
    every subtree in result.trace.subtrees { @is_derived(source, subtree.pick, subtree.derivation) }
  }

  start = Pick { problem: hypergraph.goal, version }
  var forest = Forest<Problem, Label>.new(), built = Map<Pick, Size>()
  var stack: List<Subtree> = [
    Subtree { pick: start, derivation: @derive(source, start), children: [] },
  ]
  spec var done: [Subtree] = []
  while stack.pop() is some(popped) {
    invariant derivation.are_linked(@table.shape, done)
      and has_nodes_for(@table, done, forest.nodes)
    invariant every pick, at in built { at < done.size and done[at].pick == pick }
    invariant every subtree in stack { subtree.has_children_in(@table.shape, done, done.size) }
    invariant every subtree in stack { @is_derived(source, subtree.pick, subtree.derivation) }
    invariant every subtree in done { @is_derived(source, subtree.pick, subtree.derivation) }

    var top = take popped
    if @next_missing(edit top, built) is some(pick) {
      stack.push(top)
      stack.push(Subtree { pick, derivation: @derive(source, pick), children: [] })
    } else {
      spec done = done + [top]
      built[top.pick] = @add_node(edit forest, top)
    }
  }

  root = built[start]
  whole = forest.into_tree(root)
  proof nodes_spell_plan(@table, done, whole)
  Assembled { tree: whole, trace: proof_only(Trace { subtrees: done, root }) }
}

// Says what a version is made of.
fn Solutions.derive(self, source: Source, pick: Pick) -> Derivation {
  claim @is_derived(source, pick, result)

  source.derive(@table.shape, @best_of, pick)
}

fn Source.derive(self, shape: Hypergraph, best_of: [Cheapest?], pick: Pick) -> Derivation {
  if pick.version == 0 { return derivation.cheapest_of(shape, best_of, pick.problem) }

  match self {
    :cheapest => panic("the cheapest solution only has version 0")
    :ranked(ranks) => ranks.derive(pick)
    :detour(chain) => chain[pick.problem]
  }
}

spec fn Solutions.is_derived(self, source: Source, pick: Pick, given: Derivation) -> Bool {
  if pick.version == 0 {
    return given.is_cheapest_of(@table.shape, @best_of, pick.problem)
  }

  match source {
    :cheapest => false
    :ranked(ranks) => ranks.gives(pick, given)
    :detour(chain) => chain.get(pick.problem) == given
  }
}

// Attaches the children that have been built already, and returns the first that hasn't.
fn Solutions.next_missing(self, edit subtree: Subtree, built: Map<Pick, Size>) -> Pick? {
  spec needed = @table.shape.need_list(old subtree.derivation.alternative)
  claim subtree.pick == old subtree.pick and subtree.derivation == old subtree.derivation
  claim (old subtree.children).is_prefix_of(subtree.children)
  claim if result is none { subtree.children.size >= needed.size }
  claim every at in old subtree.children.size..subtree.children.size {
    at < needed.size
      and at < subtree.derivation.versions.size
      and built.get(Pick { problem: needed[at], version: subtree.derivation.versions[at] })
        == subtree.children[at]
  }

  needs = @table.shape.needs_of(subtree.derivation.alternative)
  for at in subtree.children.size..needs.size {
    pick = Pick { problem: needs[at], version: subtree.derivation.versions[at] }
    child = built.get(pick) else return pick
    subtree.children.push(child)
  }

  none
}

fn Solutions.add_node(self, edit forest: Forest<Problem, Label>, take subtree: Subtree) -> Size
    fails CostOverflow {
  claim if succeeds {
    result == old forest.nodes.size
      and forest.nodes.size == result + 1
      and identical(forest.nodes[..result], old forest.nodes)
      and is_node_for(@table, old subtree, forest.nodes[result])
  }

  problem = @table.problems.key_at(subtree.pick.problem)
  alternative = subtree.derivation.alternative
  own_cost = @table.shape.costs[alternative]
  forest.add(problem, @table.labels[alternative], own_cost, take subtree.children)
    else fail CostOverflow { problem: "{problem}" }
}
