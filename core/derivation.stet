// How the searches describe a solution, before it's given the user's labels.

part proofs/derivation

import ./cheapest { Cheapest }
import ./hypergraph { Hypergraph, Plan }

// One solution of a subproblem. Version 0 is always its cheapest, and each search numbers the
// others in its own way.
pub data Pick { problem: Size, version: Size }

// The top of a solution: its alternative, and the version that it uses of each of that one's needs.
pub data Derivation { alternative: Size, versions: List<Size> }

// The version of each need, as a pick.
pub fn Derivation.parts(self, shape: Hypergraph) -> List<Pick> {
  claim @has_parts(shape, result)

  needs = shape.needs_of(@alternative)
  List.filled_by(needs.size, at => Pick { problem: needs[at], version: @versions[at] })
}

// A subtree of a solution, while it's being built.
pub data Subtree {
  pick: Pick,
  derivation: ProofOnly<Derivation>,
  // The user's subproblem and alternative, and a pick for each of that one's needs. Narrowing makes
  // these differ from what the derivation says.
  problem: Size,
  alternative: Size,
  parts: List<Pick>,
  // The positions of as many of the parts as have been built.
  children: List<Size>,
}

// Attaches the children that have been built already, and returns the first that hasn't.
pub fn Subtree.next_missing(edit self, built: Map<Pick, Size>) -> Pick? {
  claim identical(self, Subtree { ..old self, children: @children })
  claim (old @children).is_prefix_of(@children)
  claim if result is none { @children.size >= @parts.size }
  claim every at in old @children.size..@children.size {
    at < @parts.size and built.get(@parts[at]) == @children[at]
  }

  for at in @children.size..@parts.size {
    child = built.get(@parts[at]) else return @parts[at]
    @children.push(child)
  }

  none
}

// The cheapest solution that starts with this alternative.
pub fn starting_with(shape: Hypergraph, alternative: Size) -> Derivation {
  claim result.is_start_of(shape, alternative)

  Derivation { alternative, versions: List<Size>.filled(shape.needs_of(alternative).size, 0) }
}

// Version 0 of a subproblem that has a solution.
pub fn cheapest_of(shape: Hypergraph, best_of: [Cheapest?], problem: Size) -> Derivation {
  claim result.is_cheapest_of(shape, best_of, problem)

  best = best_of[problem] else panic("a solution only needs subproblems that can be solved")
  starting_with(shape, best.alternative)
}

// The definitions below are for claims, and are never compiled.

pub spec fn Derivation.is_start_of(self, shape: Hypergraph, alternative: Int) -> Bool {
  @alternative == alternative
    and @versions.size == shape.need_list(alternative).size
    and every version in @versions { version == 0 }
}

pub spec fn Derivation.is_cheapest_of(
  self,
  shape: Hypergraph,
  best_of: [Cheapest?],
  problem: Int,
) -> Bool {
  0 <= problem < best_of.size
    and best_of[problem] is some(best)
    and @is_start_of(shape, best.alternative)
}

pub spec fn Derivation.has_parts(self, shape: Hypergraph, parts: [Pick]) -> Bool {
  needs = shape.need_list(@alternative)
  parts.size == needs.size and every at, part in parts {
    at < @versions.size and part.problem == needs[at] and part.version == @versions[at]
  }
}

// Whether it's just what its derivation says, as it is before narrowing.
pub spec fn Subtree.follows_derivation(self, shape: Hypergraph) -> Bool {
  @problem == @pick.problem
    and @alternative == @derivation.alternative
    and @derivation.has_parts(shape, @parts)
}

// The subtrees that a solution was built from, each after its children.
pub spec data Trace { subtrees: List<Subtree>, root: Int }

// Whether this is the whole of that version of the goal.
pub spec fn Trace.builds(self, shape: Hypergraph, version: Int) -> Bool {
  are_linked(shape, @subtrees)
    and 0 <= @root < @subtrees.size
    and @subtrees[@root].pick.problem == hypergraph.goal
    and @subtrees[@root].pick.version == version
}

pub spec fn Trace.plan(self) -> Plan { plan_at(@subtrees, @root) }

// Each subtree has a child for each of its needs.
pub spec fn are_linked(shape: Hypergraph, subtrees: [Subtree]) -> Bool {
  every at, subtree in subtrees {
    subtree.children.size == shape.need_list(subtree.derivation.alternative).size
      and subtree.has_children_in(shape, subtrees, at)
  }
}

// The children so far are among the first `count` subtrees, and are the versions that it asked for.
pub spec fn Subtree.has_children_in(
  self,
  shape: Hypergraph,
  subtrees: [Subtree],
  count: Int,
) -> Bool {
  needs = shape.need_list(@derivation.alternative)
  @children.size <= needs.size
    and @children.size <= @derivation.versions.size
    and count <= subtrees.size
    and every at, child in @children {
      child < count
        and subtrees[child].pick.problem == needs[at]
        and subtrees[child].pick.version == @derivation.versions[at]
    }
}

pub spec fn plan_at(subtrees: [Subtree], at: Int) -> Plan { plan_before(subtrees, at, at + 1) }

// The limit only shows that the recursion ends, since each child comes before its parent.
spec fn plan_before(subtrees: [Subtree], at: Int, limit: Int) -> Plan {
  decreases max(limit, 0)

  if not (0 <= at < min(limit, subtrees.size)) { return Plan { alternative: -1, parts: [] } }
  Plan {
    alternative: subtrees[at].derivation.alternative,
    parts: subtrees[at].children.map(child => plan_before(subtrees, child, at)),
  }
}
