// Makes a map with other keys, in one pass over the boundaries.
part of rangemap

// A conversion was refused, as the answer for the old key `later` came before that for `earlier`.
pub data OutOfOrder<K> { earlier: K, later: K }

// A conversion was refused, as the segment between these old keys would have become empty.
pub data LostSegment<K> { start: K, end: K }

// A conversion's function failed with this. It's wrapped as it may itself be a refusal, which a
// caller further out would otherwise take for the conversion's own.
pub data FunctionFailed<E> { failure: E }

// What a conversion does about a segment whose converted span is empty.
pub type IfEmpty = refuse | drop

// Returns the map, in the order P, that holds each segment's value from `convert(start)` up to
// `convert(end)`. A gap may shrink to nothing, and equal segments that come to touch join. It
// takes linear time.
//
// `convert` is called in order, once for each key at which a segment starts or ends. If it fails,
// so does the conversion, with a FunctionFailed. The conversion is refused at the first answer that
// comes before the previous one, or at the first segment that would become empty, unless those are
// to be dropped.
pub fn RangeMapBy.convert_keys<O: Order, V: Equal + Copy + Owned, P: Order, E>(
  self,
  convert: fn(O.Key) -> P.Key fails E,
  if_empty: IfEmpty = :refuse,
) -> RangeMapBy<P, V> fails OutOfOrder<O.Key> | LostSegment<O.Key> | FunctionFailed<E> {
  spec boundaries = @tree.items()

  claim terminates

  // No segment is lost: whatever a point read, some point of the new map reads.
  claim if is_lawful<O>() and is_lawful<P>() and if_empty is :refuse and succeeds {
    every point: O.Key {
      @at(point) is none or any moved: P.Key { reads_as(result.at(moved), @at(point)) }
    }
  }

  claim if if_empty is :refuse and succeeds {
    keeps_each_segment<O, V, P, E>(boundaries, boundaries.size, convert)
  }

  claim if is_lawful<P>() and succeeds {
    moves_each_stretch(boundaries, boundaries.size, result.tree.items(), convert)
  }

  claim if is_lawful<P>() and succeeds {
    adds_nothing(boundaries, boundaries.size, result.tree.items(), convert)
  }

  // A refusal names the keys that caused it, and any other failure is `convert`'s.
  claim if is_lawful<P>() and fails {
    if fails OutOfOrder { earlier, later } {
      steps_back<O, V, P, E>(boundaries, earlier, later, convert)
    } else if fails LostSegment { start: first, end: last } {
      if_empty is :refuse and vanishes<O, V, P, E>(boundaries, first, last, convert)
    } else {
      fails FunctionFailed { failure: passed_on } and any boundary in boundaries {
        call1(convert, boundary.key) fails own and identical(own, passed_on)
      }
    }
  }

  var cursor = @tree.cursor()
  var start = convert_key<O, P, E>(cursor.advance() else return RangeMapBy.new(), convert)
  var kept = Kept<O, V, P> { boundaries: [], last_source: start.source }
  spec var done = 1
  loop {
    decreases cursor.remaining().size
    invariant 1 <= done <= boundaries.size
      and identical(cursor.remaining(), boundaries[done..])
      and identical(cursor.value, boundaries[done - 1].value)
      and identical(start.source, boundaries[done - 1].key)

    // This one mustn't name `convert`. A release needs it even for a function that has effects.
    invariant if is_lawful<P>() {
      is_canonical(kept.boundaries)
        and every boundary in kept.boundaries { not P.is_before(start.target, boundary.key) }
    }

    invariant call1(convert, start.source) returns target and identical(target, start.target)
    invariant if if_empty is :refuse { keeps_each_segment<O, V, P, E>(boundaries, done, convert) }
    invariant if is_lawful<P>() {
      all_end_by<O, V, P, E>(boundaries, done, start.target, convert)
        and moves_each_stretch(boundaries, done, kept.boundaries, convert)
    }

    invariant if is_lawful<P>() { adds_nothing(boundaries, done, kept.boundaries, convert) }

    found = cursor.value
    end = convert_key<O, P, E>(cursor.advance() else break, convert)
    if P.is_before(end.target, start.target) {
      fail OutOfOrder<O.Key> { earlier: start.source, later: end.source }
    }

    if found is some(value) {
      if P.is_before(start.target, end.target) {
        kept.add(start, end, value)
      } else if if_empty is :refuse {
        fail LostSegment<O.Key> { start: start.source, end: end.source }
      }
    }

    start = end
    spec done += 1
  }

  proof keeps_every_point(boundaries, kept.boundaries, convert)
  RangeMapBy { tree: Tree.of(kept.boundaries) }
}

// A key of the map that's being converted, and the new key that the function answered for it.
data Converted<O: Order, P: Order> { source: read O.Key, target: P.Key }

fn convert_key<O: Order, P: Order, E>(
  source: O.Key,
  convert: fn(O.Key) -> P.Key fails E,
) -> Converted<O, P> fails FunctionFailed<E> {
  from source

  target = convert(source) catch failure { fail FunctionFailed<E> { failure } }
  Converted { source, target }
}

// The segments that a conversion has kept so far.
type Kept<O: Order, V: Equal + Copy + Owned, P: Order> {
  boundaries: List<Boundary<P, V>>,
  last_source: read O.Key,  // The key that the last boundary came from, once there is one.
}

// Adds a segment, unless it starts before the last one ends. A step back can get this far if a
// dropped NaN hides it, since a NaN is neither before nor after the answers on each side of it.
fn Kept.add(edit self, take start: Converted<O, P>, take end: Converted<O, P>, take value: V)
    fails OutOfOrder<O.Key> {
  if @boundaries.last() is some(last) and P.is_before(start.target, last.key) {
    fail OutOfOrder<O.Key> { earlier: @last_source, later: start.source }
  }

  @last_source = end.source
  add_segment(edit @boundaries, start.target, end.target, value)
}

// The claims are written in terms of these definitions. Stretch i is the segment or the gap from
// boundary i - 1 to boundary i, and a `count` takes in those among the first so many boundaries.

// What two keys convert to, or none if the function fails on either.
spec fn converted_span<K: Copy + Owned, L: Copy + Owned, E>(
  start: K,
  end: K,
  convert: fn(K) -> L fails E,
) -> Span<L>? {
  if call1(convert, start) returns low and call1(convert, end) returns high {
    Span<L> { start: low, end: high }
  } else {
    none
  }
}

// The same, for the ends of stretch i.
spec fn converted_stretch<O: Order, V: Equal + Copy + Owned, L: Copy + Owned, E>(
  boundaries: [Boundary<O, V>],
  i: Int,
  convert: fn(O.Key) -> L fails E,
) -> Span<L>? {
  if not (0 < i < boundaries.size) { return none }
  converted_span(boundaries[i - 1].key, boundaries[i].key, convert)
}

// Whether each segment gets a span of its own, even in an order that has NaNs.
spec fn keeps_each_segment<O: Order, V: Equal + Copy + Owned, P: Order, E>(
  boundaries: [Boundary<O, V>],
  count: Int,
  convert: fn(O.Key) -> P.Key fails E,
) -> Bool {
  count <= boundaries.size and every i in 1..count {
    boundaries[i - 1].value is none
      or (converted_stretch(boundaries, i, convert) is some(span)
        and P.is_before(span.start, span.end))
  }
}

// Whether no answer steps back, and each stretch reads as it did between its converted ends.
spec fn moves_each_stretch<O: Order, V: Equal + Copy + Owned, P: Order, E>(
  boundaries: [Boundary<O, V>],
  count: Int,
  converted: [Boundary<P, V>],
  convert: fn(O.Key) -> P.Key fails E,
) -> Bool {
  count <= boundaries.size and every i in 1..count {
    converted_stretch(boundaries, i, convert) is some(span)
      and not P.is_before(span.end, span.start)
      and every point: P.Key {
        if is_within<P>(point, span.start, span.end) {
          reads_as(reading(none, converted, point), boundaries[i - 1].value)
        }
      }
  }
}

// Whether no point outside those stretches has a value.
spec fn adds_nothing<O: Order, V: Equal + Copy + Owned, P: Order, E>(
  boundaries: [Boundary<O, V>],
  count: Int,
  converted: [Boundary<P, V>],
  convert: fn(O.Key) -> P.Key fails E,
) -> Bool {
  every point: P.Key {
    reading(none, converted, point) is none or any i in 1..count {
      converted_stretch(boundaries, i, convert) is some(span)
        and is_within<P>(point, span.start, span.end)
    }
  }
}

// Whether these are neighbouring keys, and their answers step back.
spec fn steps_back<O: Order, V: Equal + Copy + Owned, P: Order, E>(
  boundaries: [Boundary<O, V>],
  earlier: O.Key,
  later: O.Key,
  convert: fn(O.Key) -> P.Key fails E,
) -> Bool {
  converted_span(earlier, later, convert) is some(span)
    and P.is_before(span.end, span.start)
    and any i in 1..boundaries.size {
      identical(earlier, boundaries[i - 1].key) and identical(later, boundaries[i].key)
    }
}

// Whether these are the ends of a segment, and their answers tie.
spec fn vanishes<O: Order, V: Equal + Copy + Owned, P: Order, E>(
  boundaries: [Boundary<O, V>],
  start: O.Key,
  end: O.Key,
  convert: fn(O.Key) -> P.Key fails E,
) -> Bool {
  converted_span(start, end, convert) is some(span)
    and not P.is_before(span.start, span.end)
    and not P.is_before(span.end, span.start)
    and any i in 1..boundaries.size {
      identical(start, boundaries[i - 1].key)
        and identical(end, boundaries[i].key)
        and boundaries[i - 1].value is not none
    }
}
