// A map is stored as the keys at which its value changes, in order. A segment runs from one such
// boundary to the next, and so does a gap, so segments can't overlap.
import ./equality { is_consistent, reads_as }
import ./order { Order, is_lawful, is_within }

part proofs/boundary

// The points from `key` up to the next boundary read `value`, which is none in a gap.
internal data Boundary<O: Order, V: Copy + Owned> { key: O.Key, value: V? }

// Makes the points from `key` on read `value`, in a list whose boundaries are all before `key`. It
// adds a boundary only if that changes what they read. The points before the list read `initial`.
internal fn continue_with<O: Order, V: Equal + Copy + Owned>(
  initial: V?,
  edit boundaries: List<Boundary<O, V>>,
  take key: O.Key,
  take value: V?,
) {
  claim if is_ascending(old boundaries)
      and always_changes(initial, old boundaries)
      and (every boundary in old boundaries { O.is_before(boundary.key, key) }) {
    is_ascending(boundaries)
      and always_changes(initial, boundaries)
      and reads_as(value_after(initial, boundaries, boundaries.size), value)
      and (every boundary in boundaries { not O.is_before(key, boundary.key) })
      and every point: O.Key {
        if O.is_before(point, key) {
          identical(reading(initial, boundaries, point), reading(initial, old boundaries, point))
        } else {
          reads_as(reading(initial, boundaries, point), value)
        }
      }
  }

  changes = if boundaries.last() is some(last) { last.value != value } else { initial != value }
  if changes { boundaries.push(Boundary { key, value }) }
}

// Adds a segment that isn't empty to a map's boundaries, of which none may be after its start.
internal fn add_segment<O: Order, V: Equal + Copy + Owned>(
  edit boundaries: List<Boundary<O, V>>,
  take start: O.Key,
  take end: O.Key,
  take value: V,
) {
  claim if is_canonical(old boundaries)
      and O.is_before(start, end)
      and (every boundary in old boundaries { not O.is_before(start, boundary.key) }) {
    is_canonical(boundaries)
      and (every boundary in boundaries { not O.is_before(end, boundary.key) })
      and every point: O.Key {
        if is_within<O>(point, start, end) {
          reads_as(reading(none, boundaries, point), some(value))
        } else {
          identical(reading(none, boundaries, point), reading(none, old boundaries, point))
        }
      }
  }

  make_way_at(edit boundaries, start)
  continue_with(none, edit boundaries, start, value)
  continue_with(none, edit boundaries, end, none)
}

// Removes the last boundary if it's at `key`, since the stretch between them would be empty.
fn make_way_at<O: Order, V: Equal + Copy + Owned>(
  edit boundaries: List<Boundary<O, V>>,
  key: O.Key,
) {
  claim if is_canonical(old boundaries)
      and (every boundary in old boundaries { not O.is_before(key, boundary.key) }) {
    is_ascending(boundaries)
      and always_changes(none, boundaries)
      and (every boundary in boundaries { O.is_before(boundary.key, key) })
      and every point: O.Key {
        identical(
          reading(none, old boundaries, point),
          if O.is_before(point, key) { reading(none, boundaries, point) } else { none },
        )
      }
  }

  is_at_key = boundaries.last() is some(last) and not O.is_before(last.key, key)
  if is_at_key { _ = boundaries.pop() }
}

// The claims are written in terms of these definitions, which are never compiled.

// What a point reads, if the points before the first boundary read `initial`.
internal spec fn reading<O: Order, V: Copy + Owned>(
  initial: V?,
  boundaries: [Boundary<O, V>],
  point: O.Key,
) -> V? {
  value_after(initial, boundaries, count_through(boundaries, point))
}

// What the points just before this one read.
internal spec fn reading_before<O: Order, V: Copy + Owned>(
  initial: V?,
  boundaries: [Boundary<O, V>],
  point: O.Key,
) -> V? {
  value_after(initial, boundaries, count_before(boundaries, point))
}

// The value that's in force after the first `count` boundaries.
internal spec fn value_after<O: Order, V: Copy + Owned>(
  initial: V?,
  boundaries: [Boundary<O, V>],
  count: Int,
) -> V? {
  if 0 < count <= boundaries.size { boundaries[count - 1].value } else { initial }
}

internal spec fn count_before<O: Order, V: Copy + Owned>(
  boundaries: [Boundary<O, V>],
  point: O.Key,
) -> Int {
  boundaries.count(boundary => O.is_before(boundary.key, point))
}

// How many boundaries are at or before a point.
internal spec fn count_through<O: Order, V: Copy + Owned>(
  boundaries: [Boundary<O, V>],
  point: O.Key,
) -> Int {
  boundaries.count(boundary => not O.is_before(point, boundary.key))
}

// This also says that the order is lawful, since nothing follows from it otherwise.
internal spec fn is_ascending<O: Order, V: Copy + Owned>(boundaries: [Boundary<O, V>]) -> Bool {
  is_lawful<O>() and every j in 0..boundaries.size {
    every i in 0..j { O.is_before(boundaries[i].key, boundaries[j].key) }
  }
}

// Whether the boundaries ascend, the value really changes at each, and it's none after the last.
internal spec fn is_canonical<O: Order, V: Equal + Copy + Owned>(
  boundaries: [Boundary<O, V>],
) -> Bool {
  is_ascending(boundaries)
    and always_changes(none, boundaries)
    and value_after(none, boundaries, boundaries.size) is none
}

// This asks nothing of values whose `==` isn't consistent, as no edit could keep it for those.
internal spec fn always_changes<O: Order, V: Equal + Copy + Owned>(
  initial: V?,
  boundaries: [Boundary<O, V>],
) -> Bool {
  if is_consistent<V>() {
    every i, boundary in boundaries { boundary.value != value_after(initial, boundaries, i) }
  }
}
