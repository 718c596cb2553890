// Reads a tree's boundaries in order, in constant time on average for each.
part of tree

// A position between two boundaries.
internal type Cursor<O: Order, V: Copy + Owned> {
  // The value of the boundary before the position.
  internal readonly value: read V?,

  // The nodes whose own boundary and right side are still to come, with the nearest last.
  pending: List<read Node<O, V>>,
}

// Returns the position before the first boundary.
internal fn Tree.cursor(self) -> Cursor<O, V> {
  var cursor = Cursor<O, V> { value: none, pending: [] }
  cursor.enter(self)
  cursor
}

// Returns the position after all the boundaries that are at or before the point.
internal fn Tree.cursor_at(self, point: O.Key) -> Cursor<O, V> {
  from self

  var cursor = Cursor<O, V> { value: none, pending: [] }, tree: read Tree<O, V> = self
  while tree.root is some(node) {
    if O.is_before(point, node.boundary.key) {
      cursor.pending.push(node)
      tree = node.left
    } else {
      cursor.value = node.boundary.value
      tree = node.right
    }
  }

  cursor
}

// Returns the key of the next boundary.
internal fn Cursor.next_key(self) -> read O.Key? { (try @pending.last()).boundary.key }

// Moves past the next boundary.
internal fn Cursor.advance(edit self) {
  node = @pending.pop() else panic("a cursor advances only when it has a next key")
  @value = node.boundary.value
  @enter(node.right)
}

// Moves past the next boundary, unless that comes after the key.
internal fn Cursor.advance_to(edit self, key: O.Key) {
  if @next_key() is some(next) and not O.is_before(key, next) { @advance() }
}

// Puts a tree's boundaries ahead of those that are still to come.
fn Cursor.enter(edit self, subtree: Tree<O, V>) {
  from subtree

  var tree: read Tree<O, V> = subtree
  while tree.root is some(node) {
    @pending.push(node)
    tree = node.left
  }
}
