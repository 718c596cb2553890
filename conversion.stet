// Makes a map with other keys, in one pass over the boundaries.
part of rangemap

// A conversion was refused, as the answer for the old key `later` came before that for `earlier`.
pub data OutOfOrder<K> { earlier: K, later: K }

// Returns the map, in the order P, that holds each segment's value from `convert(start)` up to
// `convert(end)`. A segment that becomes empty is left out, and equal ones that come to touch join.
// It takes linear time.
//
// `convert` is called in order, once for each key at which a segment starts or ends. If it fails,
// so does the conversion. If an answer comes before the previous one, the conversion is refused.
pub fn RangeMapBy.convert_keys<O: Order, V: Equal + Copy + Owned, P: Order, E>(
  self,
  convert: fn(O.Key) -> P.Key fails E,
) -> RangeMapBy<P, V> fails E | OutOfOrder<O.Key> {
  var cursor = @tree.cursor(), converted = List<Boundary<P, V>>()
  var old_start: read O.Key = cursor.advance() else return RangeMapBy.new()
  var start = convert(old_start)
  var old_last: read O.Key = old_start  // The old key of the last boundary, once there is one.
  loop {
    found = cursor.value
    old_end = cursor.advance() else break
    end = convert(old_end)
    if P.is_before(end, start) {
      fail OutOfOrder<O.Key> { earlier: old_start, later: old_end }
    }

    if found is some(value) and P.is_before(start, end) {
      // A NaN answer is neither before nor after any other, so it can hide a step back.
      if converted.last() is some(last) and P.is_before(start, last.key) {
        fail OutOfOrder<O.Key> { earlier: old_last, later: old_start }
      }

      add_segment(edit converted, start, end, value)
      old_last = old_end
    }

    old_start = old_end
    start = end
  }

  RangeMapBy { tree: Tree.of(converted) }
}
