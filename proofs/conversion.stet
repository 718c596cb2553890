// Lemmas about conversions. They have no `require`, for the reason given in proofs/updates.stet.
part of rangemap

// Whether no stretch's converted end is past a limit.
spec fn all_end_by<O: Order, V: Equal + Copy + Owned, P: Order, E>(
  boundaries: [Boundary<O, V>],
  count: Int,
  limit: P.Key,
  convert: fn(O.Key) -> P.Key fails E,
) -> Bool {
  every i in 1..count {
    converted_stretch(boundaries, i, convert) is some(span) and not P.is_before(limit, span.end)
  }
}

// If each segment has a span of its own in the new map, what any point read is read there too.
proof fn keeps_every_point<O: Order, V: Equal + Copy + Owned, P: Order, E>(
  boundaries: [Boundary<O, V>],
  converted: [Boundary<P, V>],
  convert: fn(O.Key) -> P.Key fails E,
) {
  claim every point: O.Key {
    if is_canonical(boundaries)
        and is_lawful<P>()
        and keeps_each_segment<O, V, P, E>(boundaries, boundaries.size, convert)
        and moves_each_stretch(boundaries, boundaries.size, converted, convert) {
      reading(none, boundaries, point) is none or any moved: P.Key {
        reads_as(reading(none, converted, moved), reading(none, boundaries, point))
      }
    }
  } by {
    // The point's segment starts at the last boundary that it has reached.
    count = count_through(boundaries, point)
    if converted_stretch(boundaries, count, convert) is some(span) {
      is_read_at(converted, span.start)
    }
  }
}

// This gives the prover a point to try.
proof fn is_read_at<P: Order, V: Equal + Copy + Owned>(converted: [Boundary<P, V>], point: P.Key) {
  claim any moved: P.Key {
    identical(reading(none, converted, moved), reading(none, converted, point))
  }
}
