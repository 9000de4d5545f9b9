// The proof that a subproblem's versions all differ.

part of ranks

// What a candidate would become, whatever it costs.
spec fn recipe(candidate: Candidate) -> (Size, Advance?) {
  (candidate.alternative, candidate.advance)
}

// Every need after this one uses its cheapest solution.
spec fn is_unmoved_after(derived: Derivation, need: Int) -> Bool {
  every later, version in derived.versions { later <= need or version == 0 }
}

// Whether the candidate's turn to be proposed has come, from the only predecessor that it can have.
spec fn was_proposed(found: [Found], next_need: Int, candidate: Candidate) -> Bool {
  if candidate.advance is some(advance) {
    advance.version < found.size
      and (advance.version < found.size - 1 or advance.need < next_need)
      and found[advance.version].derivation.alternative == candidate.alternative
      and advance.need < found[advance.version].derivation.versions.size
      and is_unmoved_after(found[advance.version].derivation, advance.need)
  }
}

spec fn is_made_from(found: [Found], version: Int, candidate: Candidate) -> Bool {
  if not (0 <= version < found.size) { return false }
  made = found[version].derivation
  advance = candidate.advance
    else return made.alternative == candidate.alternative and is_unmoved_after(made, -1)
  if advance.version >= version { return false }
  before = found[advance.version].derivation.versions
  made.alternative == candidate.alternative
    and made.versions.size == before.size
    and every need, each in made.versions {
      each == before[need] + if need == advance.need { 1 } else { 0 }
    }
}

// If two solutions were the same, they'd have advanced the same need of the same predecessor, and
// so would have been proposed twice.
proof fn solutions_differ(queue: Queue, a: Int, b: Int) {
  require 0 <= a < queue.found.size, 0 <= b < queue.found.size
  require queue.found[a].derivation == queue.found[b].derivation
  decreases a
  claim a == b

  all = queue.accepted + queue.candidates.items()
  if all[a].advance is some(left) {
    prove queue.found[a].derivation.versions[left.need] > 0
    if all[b].advance is some(right) {
      prove queue.found[b].derivation.versions[right.need] > 0

      // Each advanced the last need whose version isn't 0.
      prove left.need == right.need
      solutions_differ(queue, left.version, right.version)
    }
  } else {
    if all[b].advance is some(right) { prove queue.found[b].derivation.versions[right.need] > 0 }
  }

  // A queue has just one candidate with this recipe.
  prove recipe(all[a]) == recipe(all[b])
}

// By induction on the subtree: each version starts with an alternative of its own subproblem.
pub proof fn version_is_solution(
  ranks: Ranks,
  shape: Hypergraph,
  best_of: [Cheapest?],
  subtrees: [Subtree],
  at: Int,
) {
  require cheapest.is_optimal(shape, best_of), ranks.is_sound(shape, best_of)
  require ranks.describes(shape, best_of, subtrees), 0 <= at < subtrees.size
  decreases at
  claim shape.is_solved_by(subtrees[at].pick.problem, derivation.plan_at(subtrees, at))

  plan = derivation.plan_at(subtrees, at)
  needs = shape.need_list(plan.alternative)
  prove every i in 0..needs.size { shape.is_solved_by(needs[i], plan.parts[i]) } by {
    version_is_solution(ranks, shape, best_of, subtrees, subtrees[at].children[i])
  }
}

// Two subtrees that have the same plan are the same version. By induction, they use the same
// version of each need, and a queue has no two such solutions.
pub proof fn plan_decides_version(
  ranks: Ranks,
  shape: Hypergraph,
  best_of: [Cheapest?],
  left: [Subtree],
  a: Int,
  right: [Subtree],
  b: Int,
) {
  require ranks.is_sound(shape, best_of)
  require ranks.describes(shape, best_of, left), ranks.describes(shape, best_of, right)
  require 0 <= a < left.size, 0 <= b < right.size, left[a].pick.problem == right[b].pick.problem
  require identical(derivation.plan_at(left, a), derivation.plan_at(right, b))
  decreases a
  claim left[a].pick.version == right[b].pick.version

  derivation.plan_has_parts(shape, left, a)
  derivation.plan_has_parts(shape, right, b)
  prove every i in 0..left[a].children.size {
    left[a].derivation.versions[i] == right[b].derivation.versions[i]
  } by {
    plan_decides_version(
      ranks,
      shape,
      best_of,
      left,
      left[a].children[i],
      right,
      right[b].children[i],
    )
  }

  if ranks.queues.get(left[a].pick.problem) is some(queue) {
    prove queue.found[left[a].pick.version].derivation == left[a].derivation
    solutions_differ(queue, left[a].pick.version, right[b].pick.version)
  }
}
