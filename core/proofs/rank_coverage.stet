// The proof that the versions skip nothing: a solution that has no version yet is no cheaper than
// the last one that has, and a queue that has ended has found them all.

part of ranks

// Whether this version has been found, or may be the next that is.
spec fn Ranks.may_have(self, problem: Int, version: Int) -> Bool {
  0 <= version < @found_count(problem)
    or (version == @found_count(problem) and not @has_ended(problem))
}

// The least extra cost that this version can have.
spec fn Ranks.floor_of(self, problem: Int, version: Int) -> Int {
  @extra_of(problem, min(version, @found_count(problem) - 1))
}

spec fn Ranks.floors(self, needs: [Size], versions: [Int]) -> [Int] {
  range_list(0, min(needs.size, versions.size)).map(at => @floor_of(needs[at], versions[at]))
}

spec fn Found.is_made_of(self, alternative: Int, versions: [Int]) -> Bool {
  @derivation.alternative == alternative
    and @derivation.versions.size == versions.size
    and every at, version in versions { @derivation.versions[at] == version }
}

spec fn Queue.has(self, alternative: Int, versions: [Int]) -> Bool {
  any solution in @found { solution.is_made_of(alternative, versions) }
}

// Whether a solution at this extra cost can still come.
spec fn Queue.has_room_for(self, extra_cost: Int) -> Bool {
  not @is_exhausted and @found[@found.size - 1].extra_cost <= extra_cost
}

// A candidate has either become a solution, or is still waiting in the heap.
proof fn start_is_covered(
  ranks: Ranks,
  shape: Hypergraph,
  best_of: [Cheapest?],
  problem: Size,
  alternative: Int,
  versions: [Int],
) {
  require ranks.is_sound(shape, best_of), ranks.queues.has(problem)
  require shape.offers(problem, alternative), cheapest.is_usable(shape, best_of, alternative)
  require versions.size == shape.need_list(alternative).size
  require every version in versions { version == 0 }

  queue = ranks.queues[problem]
  claim queue.has(alternative, versions)
    or queue.has_room_for(slack(shape, best_of, problem, alternative))

  prove queue.has_start(alternative)
}

// The same goes for the successor of a solution, unless its turn to be proposed hasn't come.
proof fn successor_is_covered(
  ranks: Ranks,
  shape: Hypergraph,
  best_of: [Cheapest?],
  problem: Size,
  version: Int,
  need: Int,
  versions: [Int],
) {
  require ranks.is_sound(shape, best_of), ranks.has_found(problem, version)

  queue = ranks.queues[problem]
  before = queue.found[version]
  alternative = before.derivation.alternative
  needs = shape.need_list(alternative)

  require 0 <= need < versions.size, versions.size == needs.size
  require before.is_made_of(alternative, versions.with_item_at(need, versions[need] - 1))
  require is_unmoved_after(before.derivation, need), ranks.may_have(needs[need], versions[need])

  rise =
    ranks.floor_of(needs[need], versions[need]) - ranks.floor_of(needs[need], versions[need] - 1)
  claim queue.has(alternative, versions) or queue.has_room_for(before.extra_cost + rise)

  prove not queue.passed_over(version, need)
  prove every at, candidate in queue.proposed() {
    if candidate.advance is some(advance) and advance.version == version and advance.need == need {
      if at < queue.found.size {
        queue.found[at].is_made_of(alternative, versions)
      } else {
        queue.has_room_for(before.extra_cost + rise)
      }
    }
  }
}

// By induction on the version: a solution only uses versions that have been found.
proof fn needs_are_found(
  ranks: Ranks,
  shape: Hypergraph,
  best_of: [Cheapest?],
  problem: Size,
  version: Int,
) {
  require ranks.is_sound(shape, best_of), ranks.has_found(problem, version)

  queue = ranks.queues[problem]
  made = queue.found[version].derivation

  decreases version

  claim every at, need in shape.need_list(made.alternative) {
    made.versions[at] < ranks.found_count(need)
  }

  candidate = queue.accepted[version]
  if candidate.advance is some(advance) {
    needs_are_found(ranks, shape, best_of, problem, advance.version)
  }
}

// By induction on the versions, of which only the first `moved` aren't 0. Their predecessor has
// either been found, or can still come and is no dearer.
proof fn versions_are_covered(
  ranks: Ranks,
  shape: Hypergraph,
  best_of: [Cheapest?],
  problem: Size,
  alternative: Int,
  versions: [Int],
  moved: Int,
) {
  needs = shape.need_list(alternative)

  require ranks.is_sound(shape, best_of), ranks.queues.has(problem)
  require shape.offers(problem, alternative), cheapest.is_usable(shape, best_of, alternative)
  require 0 <= moved <= versions.size, versions.size == needs.size
  require every at, version in versions {
    ranks.may_have(needs[at], version) and (at < moved or version == 0)
  }

  queue = ranks.queues[problem]
  floors = ranks.floors(needs, versions)
  lowest = slack(shape, best_of, problem, alternative) + floors.sum()

  decreases (moved, versions.get(moved - 1) else 0)

  claim queue.has(alternative, versions) or queue.has_room_for(lowest)

  if moved == 0 {
    start_is_covered(ranks, shape, best_of, problem, alternative, versions)
    prove every floor in floors { floor == 0 }
    return
  }

  need = moved - 1
  if versions[need] == 0 {
    versions_are_covered(ranks, shape, best_of, problem, alternative, versions, need)
    return
  }

  earlier = versions.with_item_at(need, versions[need] - 1)
  lower = ranks.floors(needs, earlier)
  versions_are_covered(ranks, shape, best_of, problem, alternative, earlier, moved)
  prove floors == lower.with_item_at(need, floors[need])
  prove floors[need] >= lower[need]

  // So these versions cost at least their predecessor, and that one need's rise.
  prove floors.sum() == lower.sum() + floors[need] - lower[need]
  prove every version, solution in queue.found {
    if solution.is_made_of(alternative, earlier) {
      queue.has(alternative, versions) or queue.has_room_for(lowest)
    }
  } by {
    rises_add_up(ranks, shape, best_of, problem, version)
    needs_are_found(ranks, shape, best_of, problem, version)
    prove ranks.extras(shape, solution.derivation) == lower
    successor_is_covered(ranks, shape, best_of, problem, version, need, versions)
  }
}

// Whether a plan makes just the choices that the queues hold for this version.
spec fn Ranks.is_version(self, shape: Hypergraph, problem: Int, version: Int, plan: Plan) -> Bool {
  needs = shape.need_list(plan.alternative)
  if plan.parts.size != needs.size { return false }
  queue = @queues.get(problem) else return false
  made = queue.found.get(version)?.derivation else return false
  made.alternative == plan.alternative
    and made.versions.size == needs.size
    and every at, part in plan.parts { @is_version(shape, needs[at], made.versions[at], part) }
}

// The plan is this version, or else this is the next version, which stands for all that are to
// come.
spec fn Ranks.covers(
  self,
  shape: Hypergraph,
  best_of: [Cheapest?],
  problem: Int,
  version: Int,
  plan: Plan,
) -> Bool {
  @may_have(problem, version)
    and shape.plan_cost(plan) >= cheapest.cost_at(best_of, problem) + @floor_of(problem, version)
    and (version == @found_count(problem) or @is_version(shape, problem, version, plan))
}

spec fn Ranks.version_of(
  self,
  shape: Hypergraph,
  best_of: [Cheapest?],
  problem: Int,
  plan: Plan,
) -> Int {
  claim every version in 0..@found_count(problem) + 1 {
    if @covers(shape, best_of, problem, version, plan) {
      @covers(shape, best_of, problem, result, plan)
    }
  }

  range_list(0, @found_count(problem))
      .find_where(version => @covers(shape, best_of, problem, version, plan))
    else @found_count(problem)
}

// By induction on the plan: each of its parts has a version, and the queue covers that list.
proof fn plan_is_covered(
  ranks: Ranks,
  shape: Hypergraph,
  best_of: [Cheapest?],
  problem: Size,
  plan: Plan,
) {
  require cheapest.is_optimal(shape, best_of), ranks.is_sound(shape, best_of)
  require shape.is_solved_by(problem, plan)
  claim ranks.covers(shape, best_of, problem, ranks.version_of(shape, best_of, problem, plan), plan)

  cheapest.no_plan_is_cheaper(shape, best_of, problem, plan)
  if not ranks.queues.has(problem) {
    prove ranks.covers(shape, best_of, problem, 1, plan)
    return
  }

  queue = ranks.queues[problem]
  needs = shape.need_list(plan.alternative)
  versions =
    range_list(0, needs.size).map(at => ranks.version_of(shape, best_of, needs[at], plan.parts[at]))
  lows = needs.map(need => cheapest.cost_at(best_of, need))
  costs = plan.parts.map(part => shape.plan_cost(part))
  floors = ranks.floors(needs, versions)
  prove every at in 0..needs.size {
    ranks.covers(shape, best_of, needs[at], versions[at], plan.parts[at])
      and needs[at] < best_of.size
      and best_of[needs[at]] is not none
  } by {
    plan_is_covered(ranks, shape, best_of, needs[at], plan.parts[at])
    cheapest.no_plan_is_cheaper(shape, best_of, needs[at], plan.parts[at])
  }

  prove every at in 0..costs.size { costs[at] >= lows[at] + floors[at] }
  prove costs.sum() >= lows.sum() + floors.sum()
  versions_are_covered(ranks, shape, best_of, problem, plan.alternative, versions, needs.size)
  prove every version, solution in queue.found {
    if solution.is_made_of(plan.alternative, versions) {
      ranks.covers(shape, best_of, problem, version, plan)
    }
  } by {
    rises_add_up(ranks, shape, best_of, problem, version)
    needs_are_found(ranks, shape, best_of, problem, version)
    prove ranks.extras(shape, solution.derivation) == floors
    prove ranks.is_version(shape, problem, version, plan)
  }

  prove queue.has(plan.alternative, versions)
    or ranks.covers(shape, best_of, problem, queue.found.size, plan)
}

// By induction on the subtree: a version has just one plan.
proof fn version_decides_plan(
  ranks: Ranks,
  shape: Hypergraph,
  best_of: [Cheapest?],
  subtrees: [Subtree],
  at: Int,
  plan: Plan,
) {
  require ranks.is_sound(shape, best_of), ranks.describes(shape, best_of, subtrees)
  require 0 <= at < subtrees.size
  require ranks.is_version(shape, subtrees[at].pick.problem, subtrees[at].pick.version, plan)
  decreases at
  claim identical(plan, derivation.plan_at(subtrees, at))

  derivation.plan_has_parts(shape, subtrees, at)
  prove every i, part in plan.parts {
    identical(part, derivation.plan_at(subtrees, at).parts[i])
  } by {
    version_decides_plan(ranks, shape, best_of, subtrees, subtrees[at].children[i], part)
  }
}

// A solution is one of the goal's first versions, or else there are more, and it's no cheaper.
pub proof fn first_versions_skip_nothing(
  ranks: Ranks,
  shape: Hypergraph,
  best_of: [Cheapest?],
  traces: [Trace],
  plan: Plan,
) {
  goal = hypergraph.goal

  require cheapest.is_optimal(shape, best_of), ranks.is_sound(shape, best_of)
  require every version, trace in traces {
    trace.builds(shape, version) and ranks.describes(shape, best_of, trace.subtrees)
  }

  require shape.is_solved_by(goal, plan)

  claim (any trace in traces { identical(trace.plan(), plan) })
    or ((traces.size < ranks.found_count(goal) or not ranks.has_ended(goal))
      and every trace in traces { shape.plan_cost(trace.plan()) <= shape.plan_cost(plan) })

  plan_is_covered(ranks, shape, best_of, goal, plan)
  version = ranks.version_of(shape, best_of, goal, plan)
  prove every at, trace in traces { trace.builds(shape, at) and at < ranks.found_count(goal) }
  if version < traces.size {
    version_decides_plan(
      ranks,
      shape,
      best_of,
      traces[version].subtrees,
      traces[version].root,
      plan,
    )
  } else {
    prove every at, trace in traces { shape.plan_cost(trace.plan()) <= shape.plan_cost(plan) } by {
      extra_cost_is_true(ranks, shape, best_of, trace.subtrees, trace.root)
      prove ranks.extra_of(goal, at) <= ranks.floor_of(goal, version)
    }
  }
}
