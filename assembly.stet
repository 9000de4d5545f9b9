// Turns a solution that a search has picked into a tree of the user's labels.

part of recurrence

// The search that numbered the versions.
type Search = cheapest | ranked(read Ranks) | detour(read Map<Size, Derivation>)

// A tree, and for proofs, how it was built.
type Assembled<Problem: Owned, Label: Owned> { tree: Tree<Problem, Label>, trace: ProofOnly<Trace> }

// Builds the tree for one version of the goal.
fn Answers.assemble(self, version: Size, search: Search) -> Assembled<Problem, Label>
    fails CostOverflow {
  claim if succeeds and @narrowed is none { result.trace.builds(@table.shape, version) }
  claim if succeeds and @narrowed is none {
    @table.spells(result.tree, hypergraph.goal, result.trace.plan())
  }

  claim if succeeds {
    every subtree in result.trace.subtrees { @is_derived(search, subtree.pick, subtree.derivation) }
  }

  start = Pick { problem: hypergraph.goal, version }
  var forest = Forest<Problem, Label>.new(), built = Map<Pick, Size>()
  var stack: List<Subtree> = [@start_subtree(search, start)]
  spec var done: [Subtree] = []
  while not stack.is_empty() {
    invariant if @narrowed is none {
      derivation.are_linked(@table.shape, done) and has_nodes_for(@table, done, forest.nodes)
    }

    invariant done.size == forest.nodes.size
    invariant every pick, at in built { at < done.size and done[at].pick == pick }
    invariant every subtree in stack {
      if @narrowed is none {
        subtree.follows_derivation(@table.shape)
          and subtree.has_children_in(@table.shape, done, done.size)
      }
    }

    invariant every subtree in stack { @is_derived(search, subtree.pick, subtree.derivation) }

    if stack[stack.size - 1].next_missing(built) is some(pick) {
      stack.push(@start_subtree(search, pick))
    } else if stack.pop() is some(top) {
      spec done = done + [top]
      built[top.pick] = @add_node(edit forest, top)
    }
  }

  root = built[start]
  whole = forest.into_tree(root)
  proof if @narrowed is none { nodes_spell_plan(@table, done, whole) }
  Assembled { tree: whole, trace: proof_only(Trace { subtrees: done, root }) }
}

// Says which of the user's alternatives a version starts with, and what its children have to be.
// This is all that narrowing changes about building a tree.
fn Answers.start_subtree(self, search: Search, pick: Pick) -> Subtree {
  claim result.pick == pick and result.children.is_empty()
  claim @is_derived(search, pick, result.derivation)
  claim if @narrowed is none { result.follows_derivation(@table.shape) }

  derived = @derive(search, pick)
  var parts = derived.parts(@shape), problem = pick.problem, alternative = derived.alternative
  if @narrowed is some(narrowed) {
    alternative = narrowed.refined.origins[alternative] else panic("a helper has no subtree")
    problem = @table.shape.owner_of(alternative)
    @look_through_helpers(narrowed.refined, search, edit parts)
  }

  Subtree { pick, derivation: proof_only(derived), problem, alternative, parts, children: [] }
}

// Replaces a helper with the parts that it joins, until none is left. Only the first part can be
// one, so the list is grown in reverse.
fn Answers.look_through_helpers(self, refined: Refinement, search: Search, edit parts: List<Pick>) {
  parts.reverse()
  while parts.last() is some(first) and refined.is_helper(first.problem) {
    joined = @derive(search, first).parts(@shape)
    _ = parts.pop()
    for part in reverse joined { parts.push(part) }
  }

  parts.reverse()
}

// Says what a version is made of.
fn Answers.derive(self, search: Search, pick: Pick) -> Derivation {
  claim @is_derived(search, pick, result)

  if pick.version == 0 {
    return derivation.cheapest_of(@shape, @best_of, pick.problem)
  }

  match search {
    :cheapest => panic("the cheapest solution only has version 0")
    :ranked(ranks) => ranks.derive(pick)
    :detour(chain) => chain[pick.problem]
  }
}

spec fn Answers.is_derived(self, search: Search, pick: Pick, given: Derivation) -> Bool {
  if pick.version == 0 { return given.is_cheapest_of(@shape, @best_of, pick.problem) }

  match search {
    :cheapest => false
    :ranked(ranks) => ranks.gives(pick, given)
    :detour(chain) => chain.get(pick.problem) == given
  }
}

fn Answers.add_node(self, edit forest: Forest<Problem, Label>, take subtree: Subtree) -> Size
    fails CostOverflow {
  claim if succeeds {
    result == old forest.nodes.size
      and forest.nodes.size == result + 1
      and identical(forest.nodes[..result], old forest.nodes)
      and if (old subtree).follows_derivation(@table.shape) {
        is_node_for(@table, old subtree, forest.nodes[result])
      }
  }

  problem = @table.problems.key_at(subtree.problem)
  own_cost = @table.shape.costs[subtree.alternative]
  forest.add(problem, @table.labels[subtree.alternative], own_cost, take subtree.children)
    else fail CostOverflow { problem: "{problem}" }
}
