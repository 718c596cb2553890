// A map from half-open spans to values, which splits on overlap and joins equal neighbours. Maps
// that agree at every point have identical segments, whatever edits made them.
//
// A span holds the points from its start up to its end, but not the end itself. So it's empty
// unless its start is before its end.

pub module

// Without this, a program that says the same couldn't use the map.
must not panic

import ./boundary {
  Boundary, add_segment, always_changes, continue_with, count_through, ends_bound_the_segments,
  ends_fit, ends_of, is_ascending, is_canonical, reading, resumes_at, spliced,
  splicing_is_canonical, splicing_is_right, value_after,
}
import ./changes { Proposal, are_fewest, are_in_order, covers, entries_of, holds }
import ./equality { is_consistent, reads_as }
import ./order { is_lawful, is_within }
import ./proofs/closures { call1, call2, call3, call4 }
import ./sweep { Sweep }
import ./tree { Cursor, Tree }
import ./writing { follows, write }

part asking, conversion, record, undo, updates, walks, proofs/conversion, proofs/updates

// To order keys in your own way, give a type a line for Order, and use it in a RangeMapBy.
pub trait Order = order.Order

pub type Natural<K> = order.Natural<K>

// A map whose keys are in the order of their own `<`.
pub type RangeMap<K: Ordered + Copy + Owned, V: Equal + Copy + Owned> = RangeMapBy<Natural<K>, V>

// A map whose keys are in the order O. Neighbours join if their values are `==`.
pub type RangeMapBy<O: Order, V: Equal + Copy + Owned> { tree: Tree<O, V> }
  claim if is_lawful<O>() { is_canonical(@tree.items()) }

// What `get` returns, for claims to use.
pub spec fn RangeMapBy.at(self, point: O.Key) -> V? { @tree.at(point) }

pub spec fn RangeMapBy.agrees_with(self, other: RangeMapBy<O, V>) -> Bool {
  every point: O.Key { @at(point) == other.at(point) }
}

// Two maps are equal if they agree at every point, whatever shapes their trees have. It takes
// linear time.
pub RangeMapBy<O, V> is Equal {
  fn equals(self, other: Self) -> Bool {
    claim terminates
    claim if is_lawful<O>() { result == @agrees_with(other) }

    var sweep = Sweep.new(@tree, other.tree)
    while sweep.advance() is not none {
      decreases sweep.boundaries_left()
      invariant if is_lawful<O>() {
        sweep.is_over(@tree, other.tree)
          and every point: O.Key { sweep.is_ahead(point) or @at(point) == other.at(point) }
      }

      if sweep.left.value != sweep.right.value { return false }
    }

    true
  }
}

// The points from `start` up to, but not including, `end`.
pub data Span<K> { start: K, end: K }

// A span whose points all read one value.
pub data Segment<K, V> { start: K, end: K, value: V }

pub fn RangeMapBy.new() -> RangeMapBy<O, V> {
  claim terminates
  claim every point: O.Key { result.at(point) is none }

  RangeMapBy { tree: Tree.empty() }
}

// Returns true if no point has a value.
pub fn RangeMapBy.is_empty(self) -> Bool {
  claim terminates
  claim if is_lawful<O>() and is_consistent<V>() {
    result == every point: O.Key { @at(point) is none }
  }

  proof if is_lawful<O>() and is_consistent<V>() and not @tree.is_empty() {
    ends_bound_the_segments(@tree.items())
  }

  @tree.is_empty()
}

// Returns the value at a point, in logarithmic time.
pub fn RangeMapBy.get(self, point: O.Key) -> read V? {
  from self
  claim terminates
  claim if is_lawful<O>() { identical(result, @at(point)) }

  @tree.value_at(point)
}

// Gives the value to every point of a span. It takes logarithmic time, and constant time more for
// each segment that it overwrites.
pub fn RangeMapBy.assign(edit self, start: O.Key, end: O.Key, take value: V) {
  claim terminates
  claim if is_lawful<O>() and is_consistent<V>() {
    every point: O.Key {
      if is_within<O>(point, start, end) {
        reads_as(@at(point), some(value))
      } else {
        reads_as(@at(point), (old self).at(point))
      }
    }
  }

  claim if not O.is_before(start, end) { identical(self, old self) }

  @overwrite(start, end, value)
}

// Leaves every point of a span with no value. It costs what `assign` does.
pub fn RangeMapBy.clear(edit self, start: O.Key, end: O.Key) {
  claim terminates
  claim if is_lawful<O>() and is_consistent<V>() {
    every point: O.Key {
      if is_within<O>(point, start, end) {
        @at(point) is none
      } else {
        reads_as(@at(point), (old self).at(point))
      }
    }
  }

  claim if not O.is_before(start, end) { identical(self, old self) }

  @overwrite(start, end, none)
}

fn RangeMapBy.overwrite(edit self, start: O.Key, end: O.Key, take value: V?) {
  claim if is_lawful<O>() and is_consistent<V>() {
    every point: O.Key {
      if is_within<O>(point, start, end) {
        reads_as(@at(point), value)
      } else {
        reads_as(@at(point), (old self).at(point))
      }
    }
  }

  claim if not O.is_before(start, end) { identical(self, old self) }

  if not O.is_before(start, end) { return }

  spec before = @tree.items()
  spec middle = ends_of(before, start, end, value)
  proof if is_lawful<O>() {
    ends_fit(before, start, end, value)
    splicing_is_canonical(before, start, end, middle)
    if is_consistent<V>() { splicing_is_right(before, start, end, middle) }
  }

  // Each end of the span needs a boundary only if the value changes there.
  changes_at_start = @tree.value_before(start) != value
  after = @tree.value_at(end)
  changes_at_end = after != value

  var ends = Tree<O, V>.empty()
  if changes_at_start { ends.push(Boundary { key: start, value }) }
  if changes_at_end { ends.push(Boundary { key: end, value: after }) }
  @tree.splice(start, end, ends)
  prove if is_lawful<O>() {
    identical(@tree.items(), spliced(before, start, end, middle))
  }
}

// Returns the smallest span that holds every segment, or none if the map is empty.
pub fn RangeMapBy.extent(self) -> Span<O.Key>? {
  claim terminates
  claim (result is none) == @is_empty()
  claim if is_lawful<O>() and is_consistent<V>() and result is some(span) {
    @at(span.start) is not none and every point: O.Key {
      @at(point) is none or is_within<O>(point, span.start, span.end)
    }
  }

  // A segment runs right up to its end, so no earlier end would do.
  claim if is_lawful<O>() and is_consistent<V>() and result is some(span) {
    any last: O.Key {
      O.is_before(last, span.end) and every point: O.Key {
        if is_within<O>(point, last, span.end) { @at(point) is not none }
      }
    }
  }

  proof if is_lawful<O>() and is_consistent<V>() and not @tree.is_empty() {
    ends_bound_the_segments(@tree.items())
  }

  Span { start: (try @tree.first()).key, end: (try @tree.last()).key }
}

// Walks all the segments, in order.
pub fn RangeMapBy.segments(self) -> Segments<O, V> {
  claim terminates
  claim if is_lawful<O>() and is_consistent<V>() {
    every point: O.Key { identical(result.at(point), @at(point)) }
  }

  extent = @extent() else return Segments { walk: Walk { cursor: @tree.cursor(), rest: none } }
  @segments_in(extent.start, extent.end)
}

// Walks the segments within a span, in order. One that crosses an end of the span is cut off there.
// It takes logarithmic time to start, and constant time on average for each step.
pub fn RangeMapBy.segments_in(self, start: O.Key, end: O.Key) -> Segments<O, V> {
  from self
  claim terminates
  claim if is_lawful<O>() {
    every point: O.Key {
      identical(result.at(point), if is_within<O>(point, start, end) { @at(point) } else { none })
    }
  }

  Segments { walk: Walk.new(self, start, end) }
}

// Walks the parts of a span that have no value, in order. It costs what `segments_in` does.
pub fn RangeMapBy.gaps_in(self, start: O.Key, end: O.Key) -> Gaps<O, V> {
  from self
  claim terminates
  claim if is_lawful<O>() {
    every point: O.Key {
      result.covers(point) == (is_within<O>(point, start, end) and @at(point) is none)
    }
  }

  Gaps { walk: Walk.new(self, start, end) }
}

// Returns the map that reads `combine(self.get(point), other.get(point))` at each point, except
// that a point which is missing from both maps stays missing. It takes linear time.
//
// `combine` is called in order, once for each stretch over which neither map changes, and never
// with two nones. If it fails, so does the merge.
pub fn RangeMapBy.merge<O: Order, V: Equal + Copy + Owned, W: Equal + Copy + Owned, R: Equal + Copy + Owned, E>(
  self,
  other: RangeMapBy<O, W>,
  combine: fn(V?, W?) -> R? fails E,
) -> RangeMapBy<O, R> fails E {
  claim terminates
  claim if is_lawful<O>() and succeeds {
    every point: O.Key {
      if @at(point) is none and other.at(point) is none {
        result.at(point) is none
      } else {
        call2(combine, @at(point), other.at(point)) returns combined
          and reads_as(result.at(point), combined)
      }
    }
  }

  // It fails only if `combine` does, on what the two maps read at a point that one of them has.
  claim if is_lawful<O>() and fails {
    any point: O.Key {
      (@at(point) is not none or other.at(point) is not none)
        and call2(combine, @at(point), other.at(point)) fails
    }
  }

  var sweep = Sweep.new(@tree, other.tree), merged = List<Boundary<O, R>>()
  while sweep.advance() is some(key) {
    decreases sweep.boundaries_left()
    invariant if is_lawful<O>() {
      sweep.is_over(@tree, other.tree)
        and is_ascending(merged)
        and always_changes(none, merged)
        and (every boundary in merged { not sweep.is_ahead(boundary.key) })
        and (if sweep.left.value is none and sweep.right.value is none {
          value_after(none, merged, merged.size) is none
        })
    }

    invariant if is_lawful<O>() {
      every point: O.Key {
        sweep.is_ahead(point)
          or if @at(point) is none and other.at(point) is none {
            reading(none, merged, point) is none
          } else {
            call2(combine, @at(point), other.at(point)) returns combined
              and reads_as(reading(none, merged, point), combined)
          }
      }
    }

    left = sweep.left.value
    right = sweep.right.value
    value = if left is none and right is none { none } else { combine(left, right) }
    continue_with(none, edit merged, key, value)
  }

  RangeMapBy { tree: Tree.of(merged) }
}
