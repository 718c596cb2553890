// Makes a map with other keys, in one pass over the boundaries.
part of rangemap

// A conversion was refused, as the answer for the old key `later` came before that for `earlier`.
pub data OutOfOrder<K> { earlier: K, later: K }

// A conversion was refused, as the segment between these old keys would have become empty.
pub data LostSegment<K> { start: K, end: K }

// A conversion's function failed with this. It's wrapped as it may itself be a refusal, which a
// caller further out would otherwise take for the conversion's own.
pub data FunctionFailed<E> { failure: E }

// What a conversion does about a segment whose converted span is empty.
pub type IfEmpty = refuse | drop

// Returns the map, in the order P, that holds each segment's value from `convert(start)` up to
// `convert(end)`. A gap may shrink to nothing, and equal segments that come to touch join. It
// takes linear time.
//
// `convert` is called in order, once for each key at which a segment starts or ends. If it fails,
// so does the conversion, with a FunctionFailed. The conversion is refused at the first answer that
// comes before the previous one, or at the first segment that would become empty, unless those are
// to be dropped.
pub fn RangeMapBy.convert_keys<O: Order, V: Equal + Copy + Owned, P: Order, E>(
  self,
  convert: fn(O.Key) -> P.Key fails E,
  if_empty: IfEmpty = :refuse,
) -> RangeMapBy<P, V> fails OutOfOrder<O.Key> | LostSegment<O.Key> | FunctionFailed<E> {
  // Each segment, and each gap between two, runs from one of these to the next.
  spec boundaries = @tree.items()

  claim terminates

  // No segment is lost: whatever a point read, some point of the new map reads.
  claim if is_lawful<O>() and is_lawful<P>() and if_empty is :refuse and succeeds {
    every point: O.Key {
      @at(point) is none or any moved: P.Key { reads_as(result.at(moved), @at(point)) }
    }
  }

  // Each segment has a span of its own there, even in an order that has NaNs.
  claim if if_empty is :refuse and succeeds {
    every i in 1..boundaries.size {
      boundaries[i - 1].value is none
        or (call1(convert, boundaries[i - 1].key) returns low
          and call1(convert, boundaries[i].key) returns high
          and P.is_before(low, high))
    }
  }

  // No answer steps back, and each segment or gap reads as it did between its converted ends.
  claim if is_lawful<P>() and succeeds {
    every i in 1..boundaries.size {
      call1(convert, boundaries[i - 1].key) returns low
        and call1(convert, boundaries[i].key) returns high
        and not P.is_before(high, low)
        and every point: P.Key {
          if is_within<P>(point, low, high) { reads_as(result.at(point), boundaries[i - 1].value) }
        }
    }
  }

  // No other point has a value.
  claim if is_lawful<P>() and succeeds {
    every point: P.Key {
      result.at(point) is none or any i in 1..boundaries.size {
        call1(convert, boundaries[i - 1].key) returns low
          and call1(convert, boundaries[i].key) returns high
          and is_within<P>(point, low, high)
      }
    }
  }

  // A refusal names two neighbouring keys whose answers step back, or a segment whose answers tie.
  // Any other failure is `convert`'s.
  claim if is_lawful<P>() and fails {
    if fails OutOfOrder { earlier, later } {
      call1(convert, earlier) returns low
        and call1(convert, later) returns high
        and P.is_before(high, low)
        and any i in 1..boundaries.size {
          identical(earlier, boundaries[i - 1].key) and identical(later, boundaries[i].key)
        }
    } else if fails LostSegment { start: first, end: last } {
      if_empty is :refuse
        and call1(convert, first) returns low
        and call1(convert, last) returns high
        and not P.is_before(low, high)
        and not P.is_before(high, low)
        and any i in 1..boundaries.size {
          identical(first, boundaries[i - 1].key)
            and identical(last, boundaries[i].key)
            and boundaries[i - 1].value is not none
        }
    } else {
      fails FunctionFailed { failure: passed_on } and any boundary in boundaries {
        call1(convert, boundary.key) fails own and identical(own, passed_on)
      }
    }
  }

  var cursor = @tree.cursor(), converted = List<Boundary<P, V>>()
  var old_start: read O.Key = cursor.advance() else return RangeMapBy.new()
  var start = convert(old_start) catch failure { fail FunctionFailed<E> { failure } }
  var old_last: read O.Key = old_start  // The old key of the last boundary, once there is one.
  spec var done = 1
  loop {
    decreases cursor.remaining().size
    invariant 1 <= done <= boundaries.size
      and identical(cursor.remaining(), boundaries[done..])
      and identical(cursor.value, boundaries[done - 1].value)
      and identical(old_start, boundaries[done - 1].key)
    invariant call1(convert, old_start) returns low and identical(low, start)
    invariant if is_lawful<P>() {
      is_canonical(converted)
        and every boundary in converted { not P.is_before(start, boundary.key) }
    }

    invariant if is_lawful<P>() {
      every i in 1..done {
        call1(convert, boundaries[i - 1].key) returns low
          and call1(convert, boundaries[i].key) returns high
          and not P.is_before(high, low)
          and not P.is_before(start, high)
          and every point: P.Key {
            if is_within<P>(point, low, high) {
              reads_as(reading(none, converted, point), boundaries[i - 1].value)
            }
          }
      }
    }

    invariant if is_lawful<P>() {
      every point: P.Key {
        reading(none, converted, point) is none or any i in 1..done {
          call1(convert, boundaries[i - 1].key) returns low
            and call1(convert, boundaries[i].key) returns high
            and is_within<P>(point, low, high)
        }
      }
    }

    invariant if if_empty is :refuse {
      every i in 1..done {
        boundaries[i - 1].value is none
          or (call1(convert, boundaries[i - 1].key) returns low
            and call1(convert, boundaries[i].key) returns high
            and P.is_before(low, high))
      }
    }

    found = cursor.value
    old_end = cursor.advance() else break
    end = convert(old_end) catch failure { fail FunctionFailed<E> { failure } }
    if P.is_before(end, start) {
      fail OutOfOrder<O.Key> { earlier: old_start, later: old_end }
    }

    if found is some(value) and P.is_before(start, end) {
      // A NaN answer is neither before nor after any other, so one that's dropped can hide a step
      // back.
      if converted.last() is some(last) and P.is_before(start, last.key) {
        fail OutOfOrder<O.Key> { earlier: old_last, later: old_start }
      }

      add_segment(edit converted, start, end, value)
      old_last = old_end
    } else if found is not none and if_empty is :refuse {
      fail LostSegment<O.Key> { start: old_start, end: old_end }
    }

    old_start = old_end
    start = end
    spec done += 1
  }

  proof keeps_every_point(boundaries, converted, convert)
  RangeMapBy { tree: Tree.of(converted) }
}
