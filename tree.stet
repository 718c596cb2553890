// An AVL tree of boundaries. Every change is made with `join`, which balances two trees of any
// heights, so a run of boundaries can be cut out without rebalancing once for each.
import ./boundary {
  Boundary, count_before, count_through, is_ascending, reading, reading_before, splits_at,
  value_after, steps_past,
}
import ./order { Order }

part cursor

// No tree that fits in memory is taller, as `tree_of` proves. So no recursion here goes deeper.
const max_height = 128

type Height = Int where 0 <= it <= max_height

// The height is kept here and not in the node, so that balancing needn't load a node's children.
//
// The `where` follows from the claim. But claims can't limit a recursion's depth, or rule out a
// panic in another package, so those rest on it and on this file's plain `require` lines.
internal type Tree<O: Order, V: Copy + Owned> { root: Box<Node<O, V>>?, height: Height }
  where if root is some(node) { node.left.height < height and node.right.height < height },
    root is not none or height == 0
  claim if @root is some(node) {
    node.is_balanced() and @height == node.height()
  } else {
    @height == 0
  }

// A node's sides may have any heights until `join` makes a tree of it.
type Node<O: Order, V: Copy + Owned> {
  left: Tree<O, V>,
  boundary: Boundary<O, V>,
  right: Tree<O, V>,
}

// A tree's boundaries, from left to right.
internal spec fn Tree.items(self) -> [Boundary<O, V>] {
  node = @root else return []
  node.left.items() + [node.boundary] + node.right.items()
}

// What a point reads.
internal spec fn Tree.at(self, point: O.Key) -> V? { reading(none, @items(), point) }

// What the points after the last boundary read.
internal spec fn Tree.final_value(self) -> V? { value_after(none, @items(), @items().size) }

spec fn Node.items(self) -> [Boundary<O, V>] { @left.items() + [@boundary] + @right.items() }
spec fn Node.height(self) -> Int { max(@left.height, @right.height) + 1 }
spec fn Node.is_balanced(self) -> Bool { -1 <= @left.height - @right.height <= 1 }

// A tree's height is at most about twice the logarithm of its size.
internal proof fn Tree.is_shallow(self) {
  claim 1 << (@height / 2) <= @items().size + 1

  if @root is some(node) {
    node.left.is_shallow()
    node.right.is_shallow()
  }
}

internal fn Tree.empty() -> Tree<O, V> { Tree { root: none, height: 0 } }

// Builds a tree in linear time.
internal fn Tree.of(take boundaries: List<Boundary<O, V>>) -> Tree<O, V> {
  claim identical(result.items(), boundaries)

  Tree.of_last(edit boundaries, boundaries.size)
}

// Moves the last `count` boundaries of a list into a tree.
fn Tree.of_last(edit boundaries: List<Boundary<O, V>>, count: Size) -> Tree<O, V> {
  require count <= boundaries.size
  claim boundaries.size == (old boundaries).size - count
  claim identical(boundaries + result.items(), old boundaries)
  decreases count

  if count == 0 { return Tree.empty() }

  right = Tree.of_last(edit boundaries, count / 2)
  boundary = boundaries.pop() else panic("the list has at least `count` boundaries")
  left = Tree.of_last(edit boundaries, count - count / 2 - 1)
  join(Box.of(Node { left, boundary, right }))
}

internal fn Tree.is_empty(self) -> Bool { @root is none }

internal fn Tree.first(self) -> read Boundary<O, V>? {
  claim identical(result, @items().first())
  decreases @height

  node = try @root
  node.left.first() else node.boundary
}

internal fn Tree.last(self) -> read Boundary<O, V>? {
  claim identical(result, @items().last())
  decreases @height

  node = try @root
  node.right.last() else node.boundary
}

// Returns the value of the last boundary that's at or before the point.
internal fn Tree.value_at(self, point: O.Key) -> read V? {
  from self
  claim if is_ascending(@items()) { identical(result, @at(point)) }

  var value: read V? = none, tree: read Tree<O, V> = self
  while tree.root is some(node) {
    invariant if is_ascending(@items()) {
      is_ascending(tree.items()) and identical(reading(value, tree.items(), point), @at(point))
    }

    proof splits_at(node.left.items(), node.boundary, node.right.items(), point)
    if O.is_before(point, node.boundary.key) {
      tree = node.left
    } else {
      value = node.boundary.value
      tree = node.right
    }
  }

  value
}

// Returns the value of the last boundary that's strictly before the point.
internal fn Tree.value_before(self, point: O.Key) -> read V? {
  from self
  claim if is_ascending(@items()) { identical(result, reading_before(none, @items(), point)) }

  var value: read V? = none, tree: read Tree<O, V> = self
  while tree.root is some(node) {
    invariant if is_ascending(@items()) {
      is_ascending(tree.items())
        and identical(
          reading_before(value, tree.items(), point),
          reading_before(none, @items(), point),
        )
    }

    proof splits_at(node.left.items(), node.boundary, node.right.items(), point)
    if O.is_before(node.boundary.key, point) {
      value = node.boundary.value
      tree = node.right
    } else {
      tree = node.left
    }
  }

  value
}

// Replaces the boundaries from `low` to `high`, both included, with those of `middle`. Apart from
// freeing the ones that go, it takes logarithmic time.
internal fn Tree.splice(edit self, low: O.Key, high: O.Key, take middle: Tree<O, V>) {
  spec before = (old self).items()
  claim if is_ascending(before) and not O.is_before(high, low) {
    identical(
      @items(),
      before[..count_before(before, low)] + middle.items() + before[count_through(before, high)..],
    )
  }

  claim terminates
  decreases @height

  var node = @take_root() else {
    self = middle
    return
  }

  proof splits_at(node.left.items(), node.boundary, node.right.items(), low)
  proof splits_at(node.left.items(), node.boundary, node.right.items(), high)
  if O.is_before(node.boundary.key, low) {
    node.right.splice(low, high, middle)
    self = join(node)
  } else if O.is_before(high, node.boundary.key) {
    node.left.splice(low, high, middle)
    self = join(node)
  } else {
    node.left.keep_before(low)
    node.right.keep_after(high)
    self = node.left.take_all()
    @append(middle)
    @append(node.right.take_all())
  }
}

fn Tree.keep_before(edit self, low: O.Key) {
  spec before = (old self).items()
  claim if is_ascending(before) { identical(@items(), before[..count_before(before, low)]) }
  claim terminates
  decreases @height

  var node = @take_root() else return

  // Comparing with the root settles all of one side, here and in `keep_after`.
  proof splits_at(node.left.items(), node.boundary, node.right.items(), low)
  if O.is_before(node.boundary.key, low) {
    node.right.keep_before(low)
    self = join(node)
  } else {
    node.left.keep_before(low)
    self = node.left.take_all()
  }
}

fn Tree.keep_after(edit self, high: O.Key) {
  spec before = (old self).items()
  claim if is_ascending(before) { identical(@items(), before[count_through(before, high)..]) }
  claim terminates
  decreases @height

  var node = @take_root() else return
  proof splits_at(node.left.items(), node.boundary, node.right.items(), high)
  if O.is_before(high, node.boundary.key) {
    node.left.keep_after(high)
    self = join(node)
  } else {
    node.right.keep_after(high)
    self = node.right.take_all()
  }
}

// Adds a boundary after all the others.
internal fn Tree.push(edit self, take boundary: Boundary<O, V>) {
  claim identical(@items(), (old self).items() + [boundary])

  self = join(Box.of(Node { left: @take_all(), boundary, right: Tree.empty() }))
}

// Adds another tree's boundaries after all of these.
fn Tree.append(edit self, take other: Tree<O, V>) {
  claim identical(@items(), (old self).items() + other.items())

  var node = other.pop_first() else return
  node.left = @take_all()
  node.right = other
  self = join(node)
}

// Removes the first boundary, and returns its node with nothing on either side.
fn Tree.pop_first(edit self) -> Box<Node<O, V>>? {
  claim identical(
    (old self).items(),
    if result is some(node) { [node.boundary] + @items() } else { [] },
  )
  claim terminates
  decreases @height

  var node = try @take_root()
  if node.left.is_empty() {
    self = node.right.take_all()
    return node
  }

  first = node.left.pop_first()
  self = join(node)
  first
}

inline fn Tree.take_all(edit self) -> Tree<O, V> { replace(edit self, Tree.empty()) }

// Leaves the tree empty. Being inline lets a caller's recursion rely on Tree's `where`.
inline fn Tree.take_root(edit self) -> Box<Node<O, V>>? { @take_all().root }

// Makes a balanced tree of a node, in time proportional to the difference in its sides' heights.
// The node moves down the inner edge of the taller side until it meets a tree of about its own
// height.
fn join<O: Order, V: Copy + Owned>(take node: Box<Node<O, V>>) -> Tree<O, V> {
  claim identical(result.items(), node.items())
  claim node.height() - 1 <= result.height <= node.height()
  claim if node.is_balanced() { result.height == node.height() }
  claim terminates
  decreases max(node.left.height, node.right.height)

  if node.left.height > node.right.height + 1 {
    var top = node.left.take_root() else panic("the taller side has a root")
    node.left = top.right.take_all()
    top.right = join(node)
    if top.right.height > top.left.height + 1 { lift_right(top) } else { tree_of(top) }
  } else if node.right.height > node.left.height + 1 {
    var top = node.right.take_root() else panic("the taller side has a root")
    node.right = top.left.take_all()
    top.left = join(node)
    if top.left.height > top.right.height + 1 { lift_left(top) } else { tree_of(top) }
  } else {
    tree_of(node)
  }
}

// Balances a node whose left side is two taller than its right, by one rotation or two.
fn lift_left<O: Order, V: Copy + Owned>(take node: Box<Node<O, V>>) -> Tree<O, V> {
  require node.left.height > 0
  proved require node.left.height == node.right.height + 2
  claim identical(result.items(), node.items())
  claim node.height() - 1 <= result.height <= node.height()

  var child = node.left.take_root() else panic("the taller side has a root")
  if child.left.height >= child.right.height {
    node.left = child.right.take_all()
    child.right = tree_of(node)
    return tree_of(child)
  }

  var inner = child.right.take_root() else panic("the taller side has a root")
  child.right = inner.left.take_all()
  node.left = inner.right.take_all()
  inner.left = tree_of(child)
  inner.right = tree_of(node)
  tree_of(inner)
}

// The mirror image of `lift_left`.
fn lift_right<O: Order, V: Copy + Owned>(take node: Box<Node<O, V>>) -> Tree<O, V> {
  require node.right.height > 0
  proved require node.right.height == node.left.height + 2
  claim identical(result.items(), node.items())
  claim node.height() - 1 <= result.height <= node.height()

  var child = node.right.take_root() else panic("the taller side has a root")
  if child.right.height >= child.left.height {
    node.right = child.left.take_all()
    child.left = tree_of(node)
    return tree_of(child)
  }

  var inner = child.left.take_root() else panic("the taller side has a root")
  child.left = inner.right.take_all()
  node.right = inner.left.take_all()
  inner.right = tree_of(child)
  inner.left = tree_of(node)
  tree_of(inner)
}

// Makes a tree of a node whose sides are already within one of each other in height.
fn tree_of<O: Order, V: Copy + Owned>(take node: Box<Node<O, V>>) -> Tree<O, V> {
  proved require node.is_balanced()

  height = max(node.left.height, node.right.height) + 1
  if height > max_height {
    proof node.left.is_shallow()
    proof node.right.is_shallow()
    outgrow_memory(node)
  }

  Tree { root: node, height }
}

// No program gets here, as the node would hold more boundaries than a machine has addresses.
fn outgrow_memory<O: Order, V: Copy + Owned>(_node: Node<O, V>) -> never {
  proved require _node.items().size >= 1 << 64

  out_of_memory()
}
