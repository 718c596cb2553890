// Reads a tree's boundaries in order, in constant time on average for each.
part of tree

// A position between two boundaries.
internal type Cursor<O: Order, V: Copy + Owned> {
  // The value of the boundary before the position.
  internal readonly value: read V?,

  // The nodes whose own boundary and right side are still to come, with the nearest last.
  pending: List<read Node<O, V>>,
}

// The boundaries after the position.
internal spec fn Cursor.remaining(self) -> [Boundary<O, V>] { items_of(@pending) }

spec fn items_of<O: Order, V: Copy + Owned>(pending: [read Node<O, V>]) -> [Boundary<O, V>] {
  node = pending.last() else return []
  [node.boundary] + node.right.items() + items_of(pending[..pending.size - 1])
}

// What a point reads, if it isn't behind the position.
internal spec fn Cursor.at(self, point: O.Key) -> V? { reading(@value, @remaining(), point) }

internal spec fn Cursor.final_value(self) -> V? {
  value_after(@value, @remaining(), @remaining().size)
}

// Whether a point is at or after the next boundary.
internal spec fn Cursor.is_ahead(self, point: O.Key) -> Bool {
  @remaining().size > 0 and not O.is_before(point, @remaining()[0].key)
}

internal proof fn Cursor.reads_value_until_next(self) {
  claim if is_ascending(@remaining()) {
    every point: O.Key { @is_ahead(point) or identical(@at(point), @value) }
  }
}

// Returns the position before the first boundary.
internal fn Tree.cursor(self) -> Cursor<O, V> {
  claim result.value is none and identical(result.remaining(), @items())

  var cursor = Cursor<O, V> { value: none, pending: [] }
  cursor.enter(self)
  cursor
}

// Returns the position after all the boundaries that are at or before the point.
internal fn Tree.cursor_at(self, point: O.Key) -> Cursor<O, V> {
  from self
  claim if is_ascending(@items()) {
    identical(result.value, @at(point))
      and identical(result.remaining(), @items()[count_through(@items(), point)..])
  }

  var cursor = Cursor<O, V> { value: none, pending: [] }, tree: read Tree<O, V> = self
  while tree.root is some(node) {
    invariant if is_ascending(@items()) {
      is_ascending(tree.items())
        and identical(reading(cursor.value, tree.items(), point), @at(point))
        and identical(
          tree.items()[count_through(tree.items(), point)..] + cursor.remaining(),
          @items()[count_through(@items(), point)..],
        )
    }

    proof splits_at(node.left.items(), node.boundary, node.right.items(), point)
    if O.is_before(point, node.boundary.key) {
      cursor.pending.push(node)
      tree = node.left
    } else {
      cursor.value = node.boundary.value
      tree = node.right
    }
  }

  cursor
}

// Returns the key of the next boundary.
internal fn Cursor.next_key(self) -> read O.Key? {
  claim if result is some(key) {
    @remaining().size > 0 and identical(key, @remaining()[0].key)
  } else {
    @remaining().size == 0
  }

  (try @pending.last()).boundary.key
}

// Moves past the next boundary, if there is one, and returns its key.
internal fn Cursor.advance(edit self) -> read O.Key? {
  spec before = (old self).remaining()
  claim if result is some(key) {
    before.size > 0
      and identical(key, before[0].key)
      and identical(@remaining(), before[1..])
      and identical(@value, before[0].value)
  } else {
    before.size == 0 and identical(self, old self)
  }

  claim if is_ascending(before) and result is some(key) {
    is_ascending(@remaining()) and not @is_ahead(key) and every point: O.Key {
      (O.is_before(point, key) or identical(@at(point), (old self).at(point)))
        and (@is_ahead(point) or identical(@at(point), @value))
    }
  }

  node = try @pending.pop()
  @value = node.boundary.value
  @enter(node.right)
  proof steps_past(old @value, node.boundary, @remaining())
  proof @reads_value_until_next()
  node.boundary.key
}

// Puts a tree's boundaries ahead of those that are still to come.
fn Cursor.enter(edit self, subtree: Tree<O, V>) {
  from subtree
  claim identical(@remaining(), subtree.items() + (old self).remaining())
    and identical(@value, old @value)

  var tree: read Tree<O, V> = subtree
  while tree.root is some(node) {
    invariant identical(tree.items() + @remaining(), subtree.items() + (old self).remaining())

    @pending.push(node)
    tree = node.left
  }
}
