// Lemmas about conversions. They have no `require`, for the reason given in proofs/updates.stet.
part of rangemap

// If each segment has a span of its own in the new map, what any point read is read there too.
proof fn keeps_every_point<O: Order, V: Equal + Copy + Owned, P: Order, E>(
  boundaries: [Boundary<O, V>],
  converted: [Boundary<P, V>],
  convert: fn(O.Key) -> P.Key fails E,
) {
  claim every point: O.Key {
    if is_canonical(boundaries) and is_lawful<P>() and every i in 1..boundaries.size {
      call1(convert, boundaries[i - 1].key) returns low
        and call1(convert, boundaries[i].key) returns high
        and (boundaries[i - 1].value is none or P.is_before(low, high))
        and every moved: P.Key {
          if is_within<P>(moved, low, high) {
            reads_as(reading(none, converted, moved), boundaries[i - 1].value)
          }
        }
    } {
      reading(none, boundaries, point) is none or any moved: P.Key {
        reads_as(reading(none, converted, moved), reading(none, boundaries, point))
      }
    }
  } by {
    // The point's segment starts at the last boundary that it has reached.
    count = count_through(boundaries, point)
    if 0 < count <= boundaries.size and call1(convert, boundaries[count - 1].key) returns low {
      is_read_at(converted, low)
    }
  }
}

// This gives the prover a point to try.
proof fn is_read_at<P: Order, V: Equal + Copy + Owned>(converted: [Boundary<P, V>], point: P.Key) {
  claim any moved: P.Key {
    identical(reading(none, converted, moved), reading(none, converted, point))
  }
}
