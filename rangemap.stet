// A map from half-open spans to values, which splits on overlap and joins equal neighbours. Maps
// that agree at every point have identical segments, whatever edits made them.
//
// A span holds the points from its start up to its end, but not the end itself. So it's empty
// unless its start is before its end.

pub module

import ./boundary { Boundary }
import ./order
import ./sweep { Sweep }
import ./tree { Cursor, Tree }

part walks

// To order keys in your own way, give a type a line for Order, and use it in a RangeMapBy.
pub trait Order = order.Order

pub type Natural<K> = order.Natural<K>

// A map whose keys are in the order of their own `<`.
pub type RangeMap<K: Ordered + Copy + Owned, V: Equal + Copy + Owned> = RangeMapBy<Natural<K>, V>

// A map whose keys are in the order O. Neighbours join if their values are `==`.
pub type RangeMapBy<O: Order, V: Equal + Copy + Owned> { tree: Tree<O, V> }

// Two maps are equal if they agree at every point, whatever shapes their trees have. It takes
// linear time.
pub RangeMapBy<O, V> is Equal {
  fn equals(self, other: Self) -> Bool {
    var sweep = Sweep.new(@tree, other.tree)
    while sweep.advance() is not none {
      if sweep.left.value != sweep.right.value { return false }
    }

    true
  }
}

pub data Span<K> { start: K, end: K }
pub data Segment<K, V> { start: K, end: K, value: V }

pub fn RangeMapBy.new() -> RangeMapBy<O, V> { RangeMapBy { tree: Tree.empty() } }

// Returns true if no point has a value.
pub fn RangeMapBy.is_empty(self) -> Bool { @tree.is_empty() }

// Returns the value at a point, in logarithmic time.
pub fn RangeMapBy.get(self, point: O.Key) -> read V? {
  from self

  @tree.value_at(point)
}

// Gives the value to every point of a span. It takes logarithmic time, and constant time more for
// each segment that it overwrites.
pub fn RangeMapBy.assign(edit self, start: O.Key, end: O.Key, take value: V) {
  @overwrite(start, end, value)
}

// Leaves every point of a span with no value. It costs what `assign` does.
pub fn RangeMapBy.clear(edit self, start: O.Key, end: O.Key) { @overwrite(start, end, none) }

fn RangeMapBy.overwrite(edit self, start: O.Key, end: O.Key, take value: V?) {
  if not O.is_before(start, end) { return }

  // Each end of the span needs a boundary only if the value changes there.
  changes_at_start = @tree.value_before(start) != value
  after = @tree.value_at(end)
  changes_at_end = after != value

  var ends = Tree<O, V>.empty()
  if changes_at_start { ends.push(Boundary { key: start, value }) }
  if changes_at_end { ends.push(Boundary { key: end, value: after }) }
  @tree.splice(start, end, ends)
}

// Returns the smallest span that holds every segment, or none if the map is empty.
pub fn RangeMapBy.extent(self) -> Span<O.Key>? {
  Span { start: (try @tree.first()).key, end: (try @tree.last()).key }
}

// Walks all the segments, in order.
pub fn RangeMapBy.segments(self) -> Segments<O, V> {
  extent = @extent() else return Segments { walk: Walk { cursor: @tree.cursor(), rest: none } }
  @segments_in(extent.start, extent.end)
}

// Walks the segments within a span, in order. One that crosses an end of the span is cut off there.
// It takes logarithmic time to start, and constant time on average for each step.
pub fn RangeMapBy.segments_in(self, start: O.Key, end: O.Key) -> Segments<O, V> {
  from self

  Segments { walk: Walk.new(@tree, start, end) }
}

// Walks the parts of a span that have no value, in order. It costs what `segments_in` does.
pub fn RangeMapBy.gaps_in(self, start: O.Key, end: O.Key) -> Gaps<O, V> {
  from self

  Gaps { walk: Walk.new(@tree, start, end) }
}

// Returns the map that reads `combine(self.get(point), other.get(point))` at each point, except
// that a point which is missing from both maps stays missing. It takes linear time.
//
// `combine` is called in order, once for each stretch over which neither map changes, and never
// with two nones. If it fails, so does the merge.
pub fn RangeMapBy.merge<O: Order, V: Equal + Copy + Owned, W: Equal + Copy + Owned, R: Equal + Copy + Owned, E>(
  self,
  other: RangeMapBy<O, W>,
  combine: fn(read V?, read W?) -> R? fails E,
) -> RangeMapBy<O, R> fails E {
  var sweep = Sweep.new(@tree, other.tree), merged = List<Boundary<O, R>>()
  while sweep.advance() is some(key) {
    left = sweep.left.value
    right = sweep.right.value
    value = if left is none and right is none { none } else { combine(left, right) }
    changes = if merged.last() is some(last) { last.value != value } else { value is not none }
    if changes { merged.push(Boundary { key, value }) }
  }

  RangeMapBy { tree: Tree.of(merged) }
}
