// A map is stored as the keys at which its value changes, in order. A segment runs from one such
// boundary to the next, and so does a gap, so segments can't overlap.
import ./order { Order, is_lawful, is_within }

// The points from `key` up to the next boundary read `value`, which is none in a gap.
internal data Boundary<O: Order, V: Copy + Owned> { key: O.Key, value: V? }

// Makes the points from `key` on read `value`, in a list whose boundaries are all before `key`. It
// adds a boundary only if that changes what they read.
internal fn continue_with<O: Order, V: Equal + Copy + Owned>(
  edit boundaries: List<Boundary<O, V>>,
  take key: O.Key,
  take value: V?,
) {
  claim if is_ascending(old boundaries)
      and always_changes(none, old boundaries)
      and (every boundary in old boundaries { O.is_before(boundary.key, key) }) {
    is_ascending(boundaries)
      and always_changes(none, boundaries)
      and value_after(none, boundaries, boundaries.size) == value
      and (every boundary in boundaries { not O.is_before(key, boundary.key) })
      and every point: O.Key {
        reading(none, boundaries, point)
          == if O.is_before(point, key) { reading(none, old boundaries, point) } else { value }
      }
  }

  changes = if boundaries.last() is some(last) { last.value != value } else { value is not none }
  if changes { boundaries.push(Boundary { key, value }) }
}

// What a point reads, if the points before the first boundary read `initial`.
internal spec fn reading<O: Order, V: Copy + Owned>(
  initial: V?,
  boundaries: [Boundary<O, V>],
  point: O.Key,
) -> V? {
  value_after(initial, boundaries, count_through(boundaries, point))
}

// What the points just before this one read.
internal spec fn reading_before<O: Order, V: Copy + Owned>(
  initial: V?,
  boundaries: [Boundary<O, V>],
  point: O.Key,
) -> V? {
  value_after(initial, boundaries, count_before(boundaries, point))
}

// The value that's in force after the first `count` boundaries.
internal spec fn value_after<O: Order, V: Copy + Owned>(
  initial: V?,
  boundaries: [Boundary<O, V>],
  count: Int,
) -> V? {
  if 0 < count <= boundaries.size { boundaries[count - 1].value } else { initial }
}

internal spec fn count_before<O: Order, V: Copy + Owned>(
  boundaries: [Boundary<O, V>],
  point: O.Key,
) -> Int {
  boundaries.count(boundary => O.is_before(boundary.key, point))
}

internal spec fn count_through<O: Order, V: Copy + Owned>(
  boundaries: [Boundary<O, V>],
  point: O.Key,
) -> Int {
  boundaries.count(boundary => not O.is_before(point, boundary.key))
}

internal spec fn is_ascending<O: Order, V: Copy + Owned>(boundaries: [Boundary<O, V>]) -> Bool {
  is_lawful<O>() and every j in 0..boundaries.size {
    every i in 0..j { O.is_before(boundaries[i].key, boundaries[j].key) }
  }
}

// Whether the value really changes at each boundary, and is none after the last. Only one such list
// gives any one set of readings.
internal spec fn is_canonical<O: Order, V: Equal + Copy + Owned>(
  boundaries: [Boundary<O, V>],
) -> Bool {
  is_ascending(boundaries)
    and always_changes(none, boundaries)
    and value_after(none, boundaries, boundaries.size) is none
}

internal spec fn always_changes<O: Order, V: Equal + Copy + Owned>(
  initial: V?,
  boundaries: [Boundary<O, V>],
) -> Bool {
  every i, boundary in boundaries { boundary.value != value_after(initial, boundaries, i) }
}

// In an ascending list, the boundaries that a count takes in are the first ones.
internal proof fn counts_are_positions<O: Order, V: Copy + Owned>(
  boundaries: [Boundary<O, V>],
  point: O.Key,
) {
  require is_ascending(boundaries)
  claim every i, boundary in boundaries {
    (i < count_before(boundaries, point)) == O.is_before(boundary.key, point)
      and (i < count_through(boundaries, point)) == not O.is_before(point, boundary.key)
  }

  if boundaries.size > 0 {
    counts_are_positions(boundaries[..boundaries.size - 1], point)
  }
}

// What a search learns from comparing a point with one boundary of an ascending list.
internal proof fn splits_at<O: Order, V: Copy + Owned>(
  left: [Boundary<O, V>],
  middle: Boundary<O, V>,
  right: [Boundary<O, V>],
  point: O.Key,
) {
  spec all = left + [middle] + right
  claim if is_ascending(all) { is_ascending(left) and is_ascending(right) }
  claim if is_ascending(all) {
    count_before(all, point)
      == if O.is_before(middle.key, point) {
        left.size + 1 + count_before(right, point)
      } else {
        count_before(left, point)
      }
  }

  claim if is_ascending(all) {
    count_through(all, point)
      == if O.is_before(point, middle.key) {
        count_through(left, point)
      } else {
        left.size + 1 + count_through(right, point)
      }
  }

  if not is_ascending(all) { return }
  prove every i, boundary in left { identical(all[i], boundary) }
  prove identical(all[left.size], middle)
  prove every i, boundary in right { identical(all[left.size + 1 + i], boundary) }
  prove every boundary in left { O.is_before(boundary.key, middle.key) }
  prove every boundary in right { O.is_before(middle.key, boundary.key) }
}

// What moving past the first boundary does to the readings.
internal proof fn steps_past<O: Order, V: Copy + Owned>(
  initial: V?,
  first: Boundary<O, V>,
  rest: [Boundary<O, V>],
) {
  claim if is_ascending([first] + rest) {
    is_ascending(rest)
      and (every boundary in rest { O.is_before(first.key, boundary.key) })
      and every point: O.Key {
        identical(
          reading(initial, [first] + rest, point),
          if O.is_before(point, first.key) { initial } else { reading(first.value, rest, point) },
        )
      }
  }

  if not is_ascending([first] + rest) { return }
  splits_at([], first, rest, first.key)
  prove every i, boundary in rest { identical(([first] + rest)[i + 1], boundary) }
  prove every point: O.Key {
    identical(
      reading(initial, [first] + rest, point),
      if O.is_before(point, first.key) { initial } else { reading(first.value, rest, point) },
    )
  } by {
    splits_at([], first, rest, point)
  }
}

// The boundaries that a span needs, to read `value` between neighbours that read `before` and
// `after`.
internal spec fn ends_of<O: Order, V: Equal + Copy + Owned>(
  boundaries: [Boundary<O, V>],
  start: O.Key,
  end: O.Key,
  value: V?,
) -> [Boundary<O, V>] {
  after = reading(none, boundaries, end)
  opening: [Boundary<O, V>] = if reading_before(none, boundaries, start) != value {
    [Boundary<O, V> { key: start, value }]
  } else {
    []
  }

  closing: [Boundary<O, V>] = if after != value {
    [Boundary<O, V> { key: end, value: after }]
  } else {
    []
  }

  opening + closing
}

internal spec fn overwritten<O: Order, V: Equal + Copy + Owned>(
  boundaries: [Boundary<O, V>],
  start: O.Key,
  end: O.Key,
  value: V?,
) -> [Boundary<O, V>] {
  boundaries[..count_before(boundaries, start)]
    + ends_of(boundaries, start, end, value)
    + boundaries[count_through(boundaries, end)..]
}

internal proof fn overwriting_is_canonical<O: Order, V: Equal + Copy + Owned>(
  boundaries: [Boundary<O, V>],
  start: O.Key,
  end: O.Key,
  value: V?,
) {
  require is_canonical(boundaries), O.is_before(start, end)
  claim is_canonical(overwritten(boundaries, start, end, value))

  counts_are_positions(boundaries, start)
  counts_are_positions(boundaries, end)
}

internal proof fn overwriting_reads<O: Order, V: Equal + Copy + Owned>(
  boundaries: [Boundary<O, V>],
  start: O.Key,
  end: O.Key,
  value: V?,
  point: O.Key,
) {
  require is_canonical(boundaries), O.is_before(start, end)
  claim reading(none, overwritten(boundaries, start, end, value), point)
    == if is_within<O>(point, start, end) { value } else { reading(none, boundaries, point) }

  counts_are_positions(boundaries, start)
  counts_are_positions(boundaries, end)
  counts_are_positions(boundaries, point)
  overwriting_is_canonical(boundaries, start, end, value)
  counts_are_positions(overwritten(boundaries, start, end, value), point)
}

// The points from `start` on can be read from just the boundaries that are after it.
internal proof fn resumes_at<O: Order, V: Equal + Copy + Owned>(
  boundaries: [Boundary<O, V>],
  start: O.Key,
) {
  spec value = reading(none, boundaries, start)
  spec rest = boundaries[count_through(boundaries, start)..]

  require is_canonical(boundaries)

  claim is_ascending(rest) and always_changes(value, rest)
  claim every boundary in rest { O.is_before(start, boundary.key) }
  claim every point: O.Key {
    O.is_before(point, start)
      or identical(reading(value, rest, point), reading(none, boundaries, point))
  } by {
    counts_are_positions(boundaries, point)
    counts_are_positions(rest, point)
  }

  counts_are_positions(boundaries, start)
}
