// Laws about several calls. This file is only here for its proofs, and users can't import it.
//
// Proving it also proves each call for any order, value and function, though only for an `==` that
// means identical. any_equality.stet covers the rest. Keep the calls here generic, since a function
// that's called with particular types is proved only for those.
import ../equality { is_consistent }
import ../order { Natural, Order, is_lawful }
import ../rangemap { Changes, RangeMapBy, Segment }

// The claims ask for a lawful order. These show that the usual ones are.
pub proof fn natural_orders_are_lawful() {
  claim is_lawful<Natural<Int>>() and is_lawful<Natural<i128>>()
  claim is_lawful<Natural<u64>>() and is_lawful<Natural<u32>>() and is_lawful<Natural<u16>>()
  claim is_lawful<Natural<Text>>() and is_lawful<Natural<Moment>>()
}

// They also ask for a consistent `==`, which even floats have.
pub proof fn usual_equalities_are_consistent() {
  claim is_consistent<Int>() and is_consistent<Text>() and is_consistent<F64>()
}

// Maps that agree at every point have identical segments, item by item.
pub proof fn agreeing_maps_have_identical_segments<O: Order, V: Equal + Copy + Owned>(
  a: RangeMapBy<O, V>,
  b: RangeMapBy<O, V>,
) {
  spec left = listed(a)
  spec right = listed(b)

  require is_lawful<O>(), is_consistent<V>(), a.agrees_with(b)

  claim left.size == right.size and every i in 0..left.size { are_alike<O, V>(left[i], right[i]) }

  lists_agree_up_to(a, b, left, right, min(left.size, right.size))
}

// An undo straight after an update gives back an equal map, unless either map holds a NaN.
pub fn undo_takes_back_an_update<O: Order, V: Equal + Copy + Owned, E>(
  original: RangeMapBy<O, V>,
  start: O.Key,
  end: O.Key,
  answer: fn(O.Key, O.Key, V?) -> V? fails E,
) -> Bool fails E {
  claim if is_lawful<O>() and is_consistent<V>() and succeeds { result }

  var map = copy original
  record = map.update(start, end, answer)
  is_taken_back(original, map, record)
}

pub fn undo_takes_back_an_update_by<O: Order, V: Equal + Copy + Owned, W: Equal + Copy + Owned, E>(
  original: RangeMapBy<O, V>,
  other: RangeMapBy<O, W>,
  answer: fn(O.Key, O.Key, V?, W) -> V? fails E,
) -> Bool fails E {
  claim if is_lawful<O>() and is_consistent<V>() and succeeds { result }

  var map = copy original
  record = map.update_by(other, answer)
  is_taken_back(original, map, record)
}

fn is_taken_back<O: Order, V: Equal + Copy + Owned>(
  original: RangeMapBy<O, V>,
  updated: RangeMapBy<O, V>,
  record: Changes<O, V>,
) -> Bool {
  claim if is_lawful<O>() and is_consistent<V>() and updated.differs_by(original, record) { result }

  // Only a map that holds a NaN differs from itself.
  if original != original or updated != updated { return true }

  var map = copy updated
  map.undo(record) catch _ { return false }
  map == original
}

// Collects what a walk yields.
pub fn listed<O: Order, V: Equal + Copy + Owned>(map: RangeMapBy<O, V>) -> List<Segment<O.Key, V>> {
  claim terminates
  claim if is_lawful<O>() and is_consistent<V>() { are_segments_of(result, map) }

  var segments = List<Segment<O.Key, V>>(), walk = map.segments()
  while walk.next() is some(segment) {
    invariant if is_lawful<O>() and is_consistent<V>() {
      (every i in 0..segments.size { is_next_segment(segments, i, map) }) and every point: O.Key {
        identical(
          walk.at(point),
          if is_past<O, V>(point, segments, segments.size) { map.at(point) } else { none },
        )
      }
    }

    segments.push(segment)
  }

  segments
}

// Whether a list has all of a map's segments, in order, and nothing else.
spec fn are_segments_of<O: Order, V: Equal + Copy + Owned>(
  segments: [Segment<O.Key, V>],
  map: RangeMapBy<O, V>,
) -> Bool {
  (every i in 0..segments.size { is_next_segment(segments, i, map) }) and every point: O.Key {
    if is_past<O, V>(point, segments, segments.size) { map.at(point) is none }
  }
}

// Whether item i is the whole of the first segment that's past the items before it.
spec fn is_next_segment<O: Order, V: Equal + Copy + Owned>(
  segments: [Segment<O.Key, V>],
  i: Int,
  map: RangeMapBy<O, V>,
) -> Bool {
  Segment { start, end, value } = segments.get(i) else return false
  is_past<O, V>(start, segments, i)
    and O.is_before(start, end)
    and map.at(end) != value
    and every point: O.Key {
      if is_past<O, V>(point, segments, i) and O.is_before(point, end) {
        identical(map.at(point), if O.is_before(point, start) { none } else { some(value) })
      }
    }
}

// Whether a point is past the first `count` segments.
spec fn is_past<O: Order, V: Equal + Copy + Owned>(
  point: O.Key,
  segments: [Segment<O.Key, V>],
  count: Int,
) -> Bool {
  if 0 < count <= segments.size { not O.is_before(point, segments[count - 1].end) }
}

// Whether two segments are identical, by the user's order and equality.
spec fn are_alike<O: Order, V: Equal + Copy + Owned>(
  a: Segment<O.Key, V>,
  b: Segment<O.Key, V>,
) -> Bool {
  ties<O>(a.start, b.start) and ties<O>(a.end, b.end) and a.value == b.value
}

spec fn ties<O: Order>(a: O.Key, b: O.Key) -> Bool {
  not O.is_before(a, b) and not O.is_before(b, a)
}

proof fn lists_agree_up_to<O: Order, V: Equal + Copy + Owned>(
  a: RangeMapBy<O, V>,
  b: RangeMapBy<O, V>,
  left: [Segment<O.Key, V>],
  right: [Segment<O.Key, V>],
  count: Int,
) {
  require is_lawful<O>(), is_consistent<V>(), a.agrees_with(b)
  require are_segments_of(left, a), are_segments_of(right, b)
  require 0 <= count <= min(left.size, right.size)

  claim every i in 0..count { are_alike<O, V>(left[i], right[i]) }
  claim (count == left.size) == (count == right.size)
  decreases count

  if count > 0 {
    lists_agree_up_to(a, b, left, right, count - 1)
    prove is_next_segment(left, count - 1, a) and is_next_segment(right, count - 1, b)
    prove are_alike<O, V>(left[count - 1], right[count - 1])
  }

  if count < left.size { prove is_next_segment(left, count, a) }
  if count < right.size { prove is_next_segment(right, count, b) }
}
