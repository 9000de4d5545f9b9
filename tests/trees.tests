import recurrence { Solutions, Tree }
import ./examples { levels }
import ./model { Model, Way }

// The ways to multiply a chain of matrices. A label names a matrix, or where a product is split.
fn chain(sizes: [Int]) -> Solutions<(Int, Int), Text> {
  recurrence.solve<(Int, Int), Text>((0, sizes.size - 1), ((low, high), edit ways) => {
    if high == low + 1 { ways.add("M{low}", 0) }
    for mid in low + 1..high {
      ways.add("at{mid}", sizes[low] * sizes[mid] * sizes[high], [(low, mid), (mid, high)])
    }
  })
}

test "the textbook matrix chain gets the textbook's tree" {
  best = try chain([30, 35, 15, 5, 10, 20, 25]).best()
  expect best.cost() == 15_125 and best.own_cost() == 30 * 5 * 25
  expect "{best}" == "at3(at1(M0, at2(M1, M2)), at5(at4(M3, M4), M5))"
  expect best.children().map(child => child.problem()) == [(0, 3), (3, 6)]
  expect best.labels().join(" ") == "at3 at1 M0 at2 M1 M2 at5 at4 M3 M4 M5"
}

test "a tie goes to the alternative that was added first" {
  expect "{try chain([2, 2, 2, 2]).best()}" == "at1(M0, at2(M1, M2))"
}

test "the best tree follows the recurrence, and no solution is cheaper" (seed: u32) {
  sample = model.layered(seed)
  all = sample.solutions()
  best = sample.solve().best() else {
    expect all.is_empty()
    return
  }

  found = sample.checked(best)
  expect all.has(found) and all.all(other => other.cost >= found.cost)
  expect best.walk().map(subtree => (subtree.problem(), subtree.label())) == found.choices
}

test "trees are equal when their choices and costs are, wherever they came from" {
  left = (try chain([30, 35, 15, 5, 10, 20, 25]).best()).children()[0]
  expect left == try chain([30, 35, 15, 5]).best()
  expect left != try chain([30, 35, 15, 6]).best()
  expect left != try chain([30, 35, 15]).best()
}

// The tree of a recurrence in which subproblem n has just the alternative ways[n].
fn only_tree(ways: [Way]) -> Tree<Int, Int> {
  Model { ways: ways.map(way => [way].list()) }.solve().best() else panic("there's one solution")
}

const leaf = Way { label: 0, cost: 0, needs: [] }

test "trees differ if only a subproblem, a label, a cost or their shape does" {
  pair = Way { ..leaf, needs: [1, 1] }
  tree = only_tree([pair, leaf])
  other = match each(0..7) {
    0 => only_tree([Way { ..pair, needs: [1, 2] }, leaf, leaf])
    1 => only_tree([Way { ..pair, needs: [2, 1] }, leaf, leaf])
    2 => only_tree([Way { ..pair, label: 1 }, leaf])
    3 => only_tree([pair, Way { ..leaf, label: 1 }])
    4 => only_tree([Way { ..pair, cost: 2 }, Way { ..leaf, cost: -1 }])
    5 => only_tree([Way { ..pair, needs: [1] }, leaf])
    else => only_tree([pair, Way { ..leaf, needs: [2] }, leaf])
  }

  expect tree.cost() == other.cost()
  expect tree != other and other != tree and tree == only_tree([pair, leaf])
}

test "two leaves that look the same differ if they solve different subproblems" {
  leaves = only_tree([Way { ..leaf, needs: [1, 2] }, leaf, leaf]).children()
  expect "{leaves[0]}" == "{leaves[1]}" and leaves[0] != leaves[1]
}

test "subtrees are equal exactly when they make the same choices" (seed: u32) {
  subtrees = model.layered(seed).solve().top(4).flat_map(tree => tree.walk().list())
  choices = subtrees.map(tree => tree.walk().map(part => (part.problem(), part.label())))
  for i, left in subtrees {
    for j, right in subtrees { expect (left == right) == (choices[i] == choices[j]) }
  }
}

test "a tree with 2^100 leaves is built and compared at once" {
  solutions = levels(100, [("leaf", 0)])
  best = try solutions.best()
  expect best.children()[0] == (try solutions.best()).children()[1]
  expect best.walk().get(100)?.label() == "leaf"
}

test "a tree that's 200,000 deep is built, walked, compared, shown and freed" {
  depth = 200_000
  solutions = recurrence.solve<Int, Text>(depth, (n, edit ways) => {
    if n == 0 { ways.add("z", 0) } else { ways.add("s", 2, [n - 1]) }
  })

  best = try solutions.best()
  expect best.cost() == 2 * depth and best.labels().size == depth + 1
  expect best == try solutions.best()
  expect "{best}" == "s(".repeat(depth) + "z" + ")".repeat(depth)
}
