// Lemmas about lists of boundaries.
part of boundary

// In an ascending list, the boundaries that a count takes in are the first ones.
internal proof fn counts_are_positions<O: Order, V: Copy + Owned>(
  boundaries: [Boundary<O, V>],
  point: O.Key,
) {
  require is_ascending(boundaries)
  claim every i, boundary in boundaries {
    (i < count_before(boundaries, point)) == O.is_before(boundary.key, point)
      and (i < count_through(boundaries, point)) == not O.is_before(point, boundary.key)
  }

  if boundaries.size > 0 {
    counts_are_positions(boundaries[..boundaries.size - 1], point)
  }
}

// What a search learns from comparing a point with one boundary of an ascending list.
internal proof fn splits_at<O: Order, V: Copy + Owned>(
  left: [Boundary<O, V>],
  middle: Boundary<O, V>,
  right: [Boundary<O, V>],
  point: O.Key,
) {
  spec all = left + [middle] + right
  claim if is_ascending(all) { is_ascending(left) and is_ascending(right) }
  claim if is_ascending(all) {
    count_before(all, point)
      == if O.is_before(middle.key, point) {
        left.size + 1 + count_before(right, point)
      } else {
        count_before(left, point)
      }
  }

  claim if is_ascending(all) {
    count_through(all, point)
      == if O.is_before(point, middle.key) {
        count_through(left, point)
      } else {
        left.size + 1 + count_through(right, point)
      }
  }

  if not is_ascending(all) { return }

  // The left side is the start of the whole list, so it ascends too.
  prove every i, boundary in left { identical(all[i], boundary) }
}

// What moving past the first boundary does to the readings.
internal proof fn steps_past<O: Order, V: Copy + Owned>(
  initial: V?,
  first: Boundary<O, V>,
  rest: [Boundary<O, V>],
) {
  claim if is_ascending([first] + rest) {
    is_ascending(rest)
      and (every boundary in rest { O.is_before(first.key, boundary.key) })
      and every point: O.Key {
        identical(
          reading(initial, [first] + rest, point),
          if O.is_before(point, first.key) { initial } else { reading(first.value, rest, point) },
        )
      }
  }

  if not is_ascending([first] + rest) { return }

  // This is what a search learns from a boundary that has nothing on its left.
  prove every point: O.Key {
    identical(
      reading(initial, [first] + rest, point),
      if O.is_before(point, first.key) { initial } else { reading(first.value, rest, point) },
    )
  }
}

// The first boundary starts a segment, the last ends one, and no segment is outside them.
internal proof fn ends_bound_the_segments<O: Order, V: Equal + Copy + Owned>(
  boundaries: [Boundary<O, V>],
) {
  spec start = boundaries[0].key
  spec end = boundaries[boundaries.size - 1].key

  require is_canonical(boundaries), is_consistent<V>(), boundaries.size > 0

  claim reading(none, boundaries, start) is not none
  claim every point: O.Key {
    reading(none, boundaries, point) is none or is_within<O>(point, start, end)
  }

  claim boundaries.size >= 2 and every point: O.Key {
    if is_within<O>(point, boundaries[boundaries.size - 2].key, end) {
      reading(none, boundaries, point) is not none
    }
  }
}

// The points from `start` on can be read from just the boundaries that are after it.
internal proof fn resumes_at<O: Order, V: Equal + Copy + Owned>(
  boundaries: [Boundary<O, V>],
  start: O.Key,
) {
  spec value = reading(none, boundaries, start)
  spec rest = boundaries[count_through(boundaries, start)..]

  require is_canonical(boundaries)

  claim is_ascending(rest) and always_changes(value, rest)
  claim every boundary in rest { O.is_before(start, boundary.key) }
  claim every point: O.Key {
    O.is_before(point, start)
      or identical(reading(value, rest, point), reading(none, boundaries, point))
  }

  counts_are_positions(boundaries, start)
}

// The list that `Tree.splice` leaves. Every edit is one of these, so to prove an edit, show that
// its `middle` fits, and then use `splicing_is_canonical` and `splicing_is_right`.
internal spec fn spliced<O: Order, V: Copy + Owned>(
  boundaries: [Boundary<O, V>],
  start: O.Key,
  end: O.Key,
  middle: [Boundary<O, V>],
) -> [Boundary<O, V>] {
  boundaries[..count_before(boundaries, start)]
    + middle
    + boundaries[count_through(boundaries, end)..]
}

// Whether `middle` takes over from the value before a span, and hands back to the one at its end.
// If `==` isn't consistent, it only has to hand back a gap for a gap, and a value for a value.
spec fn fits_between<O: Order, V: Equal + Copy + Owned>(
  boundaries: [Boundary<O, V>],
  start: O.Key,
  end: O.Key,
  middle: [Boundary<O, V>],
) -> Bool {
  initial = reading_before(none, boundaries, start)
  last = value_after(initial, middle, middle.size)
  resumed = reading(none, boundaries, end)
  is_canonical(boundaries)
    and O.is_before(start, end)
    and is_ascending(middle)
    and always_changes(initial, middle)
    and (last is none) == (resumed is none)
    and (if is_consistent<V>() { reads_as(last, resumed) })
    and every boundary in middle {
      not O.is_before(boundary.key, start) and not O.is_before(end, boundary.key)
    }
}

internal proof fn splicing_is_canonical<O: Order, V: Equal + Copy + Owned>(
  boundaries: [Boundary<O, V>],
  start: O.Key,
  end: O.Key,
  middle: [Boundary<O, V>],
) {
  spec edited = spliced(boundaries, start, end, middle)

  require fits_between(boundaries, start, end, middle)

  claim is_canonical(edited)

  counts_are_positions(boundaries, start)
  counts_are_positions(boundaries, end)
  prove is_ascending(edited)
  prove always_changes(none, edited)
}

// How a count divides between the two sides of a cut.
proof fn cutting_counts<O: Order, V: Copy + Owned>(
  boundaries: [Boundary<O, V>],
  cut: Int,
  point: O.Key,
) {
  spec count = count_through(boundaries, point)

  require is_ascending(boundaries), 0 <= cut <= boundaries.size

  claim count_through(boundaries[..cut], point) == min(count, cut)
  claim count_through(boundaries[cut..], point) == max(count - cut, 0)

  // The boundary before the cut settles one whole side. Saying so keeps an importer's search short.
  prove count == count_through(boundaries[..cut], point) + count_through(boundaries[cut..], point)
  if cut > 0 and O.is_before(point, boundaries[cut - 1].key) {
    counts_none(boundaries[cut..], point)  // All that follow are after the point.
  } else {
    counts_all(boundaries[..cut], point)  // None before the cut is.
  }
}

proof fn counts_none<O: Order, V: Copy + Owned>(boundaries: [Boundary<O, V>], point: O.Key) {
  require every boundary in boundaries { O.is_before(point, boundary.key) }
  claim count_through(boundaries, point) == 0
}

proof fn counts_all<O: Order, V: Copy + Owned>(boundaries: [Boundary<O, V>], point: O.Key) {
  require every boundary in boundaries { not O.is_before(point, boundary.key) }
  claim count_through(boundaries, point) == boundaries.size
}

// Where a point falls in a spliced list. This leaves values out, so that the search is short
// whatever an importer's values are.
proof fn splicing_counts<O: Order, V: Copy + Owned>(
  boundaries: [Boundary<O, V>],
  start: O.Key,
  end: O.Key,
  middle: [Boundary<O, V>],
  point: O.Key,
) {
  spec kept = count_before(boundaries, start)
  spec resumed = count_through(boundaries, end)
  spec before = count_through(boundaries, point)
  spec after = count_through(spliced(boundaries, start, end, middle), point)

  require is_ascending(boundaries), O.is_before(start, end)
  require every boundary in middle {
    not O.is_before(boundary.key, start) and not O.is_before(end, boundary.key)
  }

  claim if O.is_before(point, start) {
    before <= kept and after == before
  } else if O.is_before(point, end) {
    after == kept + count_through(middle, point)
  } else {
    resumed <= before and after == kept + middle.size + before - resumed
  }

  prove after
    == count_through(boundaries[..kept], point)
      + count_through(middle, point)
      + count_through(boundaries[resumed..], point)
  if O.is_before(point, start) {
    counts_none(middle, point)
    prove before <= kept and before <= resumed
  } else if O.is_before(point, end) {
    prove kept <= before <= resumed
  } else {
    counts_all(middle, point)
    prove kept <= before and resumed <= before
  }

  cutting_counts(boundaries, kept, point)
  cutting_counts(boundaries, resumed, point)
}

proof fn splicing_reads<O: Order, V: Equal + Copy + Owned>(
  boundaries: [Boundary<O, V>],
  start: O.Key,
  end: O.Key,
  middle: [Boundary<O, V>],
  point: O.Key,
) {
  spec edited = spliced(boundaries, start, end, middle)
  spec found = reading(none, edited, point)

  require fits_between(boundaries, start, end, middle), is_consistent<V>()

  claim if is_within<O>(point, start, end) {
    identical(found, reading(reading_before(none, boundaries, start), middle, point))
  } else {
    reads_as(found, reading(none, boundaries, point))
  }

  splicing_counts(boundaries, start, end, middle, point)
}

// Inside the span a point reads from `middle`, and outside it reads as before.
internal proof fn splicing_is_right<O: Order, V: Equal + Copy + Owned>(
  boundaries: [Boundary<O, V>],
  start: O.Key,
  end: O.Key,
  middle: [Boundary<O, V>],
) {
  spec edited = spliced(boundaries, start, end, middle)
  spec initial = reading_before(none, boundaries, start)

  require fits_between(boundaries, start, end, middle), is_consistent<V>()

  claim every point: O.Key {
    if is_within<O>(point, start, end) {
      identical(reading(none, edited, point), reading(initial, middle, point))
    } else {
      reads_as(reading(none, edited, point), reading(none, boundaries, point))
    }
  } by {
    splicing_reads(boundaries, start, end, middle, point)
  }
}

// The `middle` of an assignment or a clear: the boundaries that a span needs at its ends, if it's
// to read `value`.
internal spec fn ends_of<O: Order, V: Equal + Copy + Owned>(
  boundaries: [Boundary<O, V>],
  start: O.Key,
  end: O.Key,
  value: V?,
) -> [Boundary<O, V>] {
  after = reading(none, boundaries, end)
  opening: [Boundary<O, V>] = if reading_before(none, boundaries, start) != value {
    [Boundary<O, V> { key: start, value }]
  } else {
    []
  }

  closing: [Boundary<O, V>] = if after != value {
    [Boundary<O, V> { key: end, value: after }]
  } else {
    []
  }

  opening + closing
}

// Those boundaries fit, and the whole span reads the value from them.
internal proof fn ends_fit<O: Order, V: Equal + Copy + Owned>(
  boundaries: [Boundary<O, V>],
  start: O.Key,
  end: O.Key,
  value: V?,
) {
  spec ends = ends_of(boundaries, start, end, value)
  spec initial = reading_before(none, boundaries, start)

  require is_canonical(boundaries), O.is_before(start, end)

  claim fits_between(boundaries, start, end, ends)
  claim every point: O.Key {
    if is_within<O>(point, start, end) { reads_as(reading(initial, ends, point), value) }
  }
}
