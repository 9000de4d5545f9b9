// How the searches describe a solution, before it's given the user's labels.

import ./cheapest { Cheapest }
import ./hypergraph { Hypergraph }

// One solution of a subproblem. Version 0 is always its cheapest, and each search numbers the
// others in its own way.
pub data Pick { problem: Size, version: Size }

// The top of a solution: its alternative, and the version that it uses of each of that one's needs.
pub data Derivation { alternative: Size, versions: List<Size> }

// The cheapest solution that starts with this alternative.
pub fn starting_with(shape: Hypergraph, alternative: Size) -> Derivation {
  Derivation { alternative, versions: List<Size>.filled(shape.needs_of(alternative).size, 0) }
}

// Version 0 of a subproblem that has a solution.
pub fn cheapest_of(shape: Hypergraph, best_of: [Cheapest?], problem: Size) -> Derivation {
  best = best_of[problem] else panic("a solution only needs subproblems that can be solved")
  starting_with(shape, best.alternative)
}
