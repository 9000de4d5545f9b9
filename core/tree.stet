// A solution, as a tree of the user's labels.
//
// The nodes are in one flat list, and a subtree that occurs many times is stored once. So a tree
// with 2^100 leaves can still be small, and a very deep one is copied and freed without recursion.

// The children are positions in the same Forest.
pub data Node<Problem: Owned, Label: Owned> {
  problem: Problem,
  label: Label,
  own_cost: Int,
  cost: Int,
  children: List<Size>,
}

// The nodes of a tree, each after its children.
pub type Forest<Problem: Owned, Label: Owned> { pub readonly nodes: List<Node<Problem, Label>> }
  claim every at, node in @nodes {
    (every child in node.children { child < at })
      and node.cost == node.own_cost + node.children.sum(child => cost_at(@nodes, child))
  }

spec fn cost_at<Problem: Owned, Label: Owned>(nodes: [Node<Problem, Label>], at: Int) -> Int {
  if 0 <= at < nodes.size { nodes[at].cost } else { 0 }
}

pub fn Forest.new() -> Forest<Problem, Label> { Forest { nodes: [] } }

// Adds a node and returns its position, or returns none if its cost doesn't fit in an Int.
pub fn Forest.add(
  edit self,
  take problem: Problem,
  take label: Label,
  own_cost: Int,
  take children: List<Size>,
) -> Size? {
  require children.all(child => child < @nodes.size)
  claim (result is not none)
    == (Int.min_value()
      <= own_cost + (old children).sum(child => cost_at(old @nodes, child))
      <= Int.max_value())

  var sum = i128(own_cost)
  for child in children { sum += @nodes[child].cost }
  cost = try Int.of(sum)
  @nodes.push(Node { problem, label, own_cost, cost, children })
  @nodes.size - 1
}

pub fn Forest.into_tree(take self, root: Size) -> Tree<Problem, Label> {
  Tree { forest: Frozen.of(self), root }
}

// One solution of a subproblem: the alternative that was chosen, and a tree for each of its needs.
// A copy takes constant time.
pub type Tree<Problem: Owned, Label: Owned> { forest: Frozen<Forest<Problem, Label>>, root: Size }
  where root < forest.nodes.size

fn Tree.node(self) -> read Node<Problem, Label> { @forest.nodes[@root] }

// The subproblem that this tree solves.
pub fn Tree.problem(self) -> read Problem { @node().problem }

// The label of the alternative that was chosen for it.
pub fn Tree.label(self) -> read Label { @node().label }

// The cost of that alternative alone.
pub fn Tree.own_cost(self) -> Int { @node().own_cost }

// The cost of the whole tree.
pub fn Tree.cost(self) -> Int { @node().cost }

// A tree for each subproblem that the alternative needs, in the order that they were listed.
pub fn Tree.children(self) -> List<Tree<Problem, Label>> {
  claim @cost() == @own_cost() + result.sum(child => child.cost())
  claim identical(result, children_of(self))

  @node().children.map(child => Tree { forest: @forest, root: child })
}

// Visits this tree and then each child's subtrees in turn, however deep they go. A subtree that
// occurs many times is visited each time.
pub fn Tree.walk(self) -> Walk<Problem, Label> { Walk { forest: @forest, pending: [@root] } }

pub type Walk<Problem: Owned, Label: Owned> {
  forest: Frozen<Forest<Problem, Label>>,
  pending: List<Size>,
}

pub Walk<Problem, Label> is Iterator {
  fn next(edit self) -> Tree<Problem, Label>? {
    root = try @pending.pop()
    for child in reverse @forest.nodes[root].children { @pending.push(child) }
    Tree { forest: @forest, root }
  }
}

// Every label, in the order of `walk`.
pub fn Tree.labels<Problem: Owned, Label: Owned + Copy>(self) -> List<Label> {
  var labels = List<Label>()
  for subtree in @walk() { labels.push(subtree.label()) }
  labels
}

// Trees are equal if they make the same choices at the same costs, however their nodes are stored.
Tree<Problem: Owned + Equal, Label: Owned + Equal> is Equal {
  fn equals(self, other: Self) -> Bool {
    var pending: List<(Size, Size)> = [(@root, other.root)], seen = Set<(Size, Size)>()
    while pending.pop() is some((left_at, right_at)) {
      left = @forest.nodes[left_at]
      right = other.forest.nodes[right_at]
      if left.problem != right.problem or left.label != right.label { return false }
      if left.own_cost != right.own_cost or left.children.size != right.children.size {
        return false
      }

      for at, child in left.children {
        pair = (child, right.children[at])
        if seen.add(pair) { pending.push(pair) }
      }
    }

    true
  }
}

type Piece = subtree(Size) | comma | closing

// A tree is shown as its labels, as in "split(leaf, split(leaf, leaf))".
pub Tree<Problem: Owned, Label: Owned + Shown> is Shown {
  fn text(self) -> Text {
    var text = "", pending: List<Piece> = [:subtree(@root)]
    while pending.pop() is some(piece) {
      match piece {
        :comma => text.add(", ")
        :closing => text.add(")")
        :subtree(root) => {
          node = @forest.nodes[root]
          text.add("{node.label}")
          if node.children.is_empty() { continue }
          text.add("(")
          pending.push(:closing)
          for at, child in reverse node.children {
            pending.push(:subtree(child))
            if at > 0 { pending.push(:comma) }
          }
        }
      }
    }

    text
  }
}

// The definitions below let other modules' claims look inside a tree. They're never compiled.

pub spec fn nodes_of<Problem: Owned, Label: Owned>(
  tree: Tree<Problem, Label>,
) -> [Node<Problem, Label>] {
  tree.forest.nodes
}

pub spec fn root_of<Problem: Owned, Label: Owned>(tree: Tree<Problem, Label>) -> Size { tree.root }

pub spec fn children_of<Problem: Owned, Label: Owned>(
  tree: Tree<Problem, Label>,
) -> [Tree<Problem, Label>] {
  tree.node().children.map(child => Tree { forest: tree.forest, root: child })
}

// Whether two trees have the same shape and the same labels, whatever else they hold.
pub spec fn look_alike<Problem: Owned, Label: Owned + Equal>(
  a: Tree<Problem, Label>,
  b: Tree<Problem, Label>,
) -> Bool {
  decreases a.root

  a.label() == b.label()
    and children_of(a).size == children_of(b).size
    and every at, child in children_of(a) { look_alike(child, children_of(b)[at]) }
}
