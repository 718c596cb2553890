// Goes through two trees together, and stops at each key where either has a boundary.
import ./boundary { is_ascending }
import ./order { Order }
import ./tree { Cursor, Tree }

internal type Sweep<O: Order, V: Copy + Owned, W: Copy + Owned> {
  internal readonly left: Cursor<O, V>,
  internal readonly right: Cursor<O, W>,
}

// Whether a point is at or after the next stop.
internal spec fn Sweep.is_ahead(self, point: O.Key) -> Bool {
  @left.is_ahead(point) or @right.is_ahead(point)
}

internal spec fn Sweep.boundaries_left(self) -> Int {
  @left.remaining().size + @right.remaining().size
}

// Whether this is a sweep of these two trees.
internal spec fn Sweep.is_over(self, left: Tree<O, V>, right: Tree<O, W>) -> Bool {
  is_ascending(@left.remaining())
    and is_ascending(@right.remaining())
    and identical(@left.final_value(), left.final_value())
    and identical(@right.final_value(), right.final_value())
    and every point: O.Key {
      if @is_ahead(point) {
        identical(@left.at(point), left.at(point)) and identical(@right.at(point), right.at(point))
      }
    }
}

internal fn Sweep.new(left: Tree<O, V>, right: Tree<O, W>) -> Sweep<O, V, W> {
  claim if is_ascending(left.items()) and is_ascending(right.items()) {
    result.is_over(left, right)
      and result.left.value is none
      and result.right.value is none
      and every point: O.Key {
        result.is_ahead(point) or (left.at(point) is none and right.at(point) is none)
      }
  }

  sweep = Sweep { left: left.cursor(), right: right.cursor() }
  proof {
    sweep.left.reads_value_until_next()
    sweep.right.reads_value_until_next()
  }

  sweep
}

// Moves to the next stop, and returns its key. The cursors' values then hold up to the stop after.
internal fn Sweep.advance(edit self) -> read O.Key? {
  claim if result is none { identical(self, old self) and @boundaries_left() == 0 }
  claim if result is not none { @boundaries_left() < (old self).boundaries_left() }
  claim if is_ascending((old self).left.remaining())
      and is_ascending((old self).right.remaining())
      and result is some(key) {
    is_ascending(@left.remaining())
      and is_ascending(@right.remaining())
      and identical(@left.final_value(), (old self).left.final_value())
      and identical(@right.final_value(), (old self).right.final_value())
      and not @is_ahead(key)
      and every point: O.Key {
        if O.is_before(point, key) {
          not (old self).is_ahead(point) and not @is_ahead(point)
        } else {
          (old self).is_ahead(point)
            and identical(@left.at(point), (old self).left.at(point))
            and identical(@right.at(point), (old self).right.at(point))
            and (@is_ahead(point)
              or (identical(@left.at(point), @left.value)
                and identical(@right.at(point), @right.value)))
        }
      }
  }

  // A side that doesn't move keeps its value up to its own next boundary.
  proof {
    @left.reads_value_until_next()
    @right.reads_value_until_next()
  }

  left = @left.next_key() else return @right.advance()
  right = @right.next_key() else return @left.advance()
  if O.is_before(left, right) { return @left.advance() }
  if O.is_before(right, left) { return @right.advance() }
  _ = @right.advance()
  @left.advance()
}
