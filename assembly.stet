// Turns a solution that a search has picked into a tree of the user's labels.

part of recurrence

// A subtree that's waiting for the rest of its children.
type Unfinished { pick: Pick, derivation: Derivation, children: List<Size> }

// Builds the tree for one version of the goal. `derive` says what each version is made of.
fn Solutions.assemble(self, version: Size, derive: fn(Pick) -> Derivation) -> Tree<Problem, Label>
    fails CostOverflow {
  start = Pick { problem: hypergraph.goal, version }
  var forest = Forest<Problem, Label>.new(), built = Map<Pick, Size>()
  var stack: List<Unfinished> = [
    Unfinished { pick: start, derivation: derive(start), children: [] },
  ]
  while stack.pop() is some(popped) {
    var top = take popped
    if @next_missing(edit top, built) is some(pick) {
      stack.push(top)
      stack.push(Unfinished { pick, derivation: derive(pick), children: [] })
    } else {
      built[top.pick] = @add_node(edit forest, top)
    }
  }

  forest.into_tree(built[start])
}

// Attaches the children that have been built already, and returns the first that hasn't.
fn Solutions.next_missing(self, edit subtree: Unfinished, built: Map<Pick, Size>) -> Pick? {
  needs = @table.shape.needs_of(subtree.derivation.alternative)
  for at in subtree.children.size..needs.size {
    pick = Pick { problem: needs[at], version: subtree.derivation.versions[at] }
    child = built.get(pick) else return pick
    subtree.children.push(child)
  }

  none
}

fn Solutions.add_node(self, edit forest: Forest<Problem, Label>, take subtree: Unfinished) -> Size
    fails CostOverflow {
  problem = @table.problems.key_at(subtree.pick.problem)
  alternative = subtree.derivation.alternative
  own_cost = @table.shape.costs[alternative]
  forest.add(problem, @table.labels[alternative], own_cost, take subtree.children)
    else fail CostOverflow { problem: "{problem}" }
}
