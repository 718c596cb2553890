// What several test files need. They import this and model.tests, and never one another.
import rangemap { Changes, Natural, Order, RangeMap }

pub fn map_of<V: Equal + Copy + Owned>(spans: [(Int, Int, V)]) -> RangeMap<Int, V> {
  var map = RangeMap<Int, V>.new()
  for (start, end, value) in spans { map.assign(start, end, value) }
  map
}

pub fn shown<V: Shown + Copy>(value: V?) -> Text { value.map(it => "{it}") else "none" }

pub fn listed<V: Equal + Copy + Owned + Shown>(map: RangeMap<Int, V>) -> List<Text> {
  map.segments().map(segment => "{segment.start}-{segment.end} {segment.value}")
}

pub fn entries<V: Equal + Copy + Owned + Shown>(record: Changes<Natural<Int>, V>) -> List<Text> {
  record.entries.map(it => "{it.start}-{it.end}: {shown(it.before)} -> {shown(it.after)}")
}

pub fn memory() -> RangeMap<Int, Text> {
  map_of<Text>([(0, 10, "r"), (10, 20, "rw"), (20, 30, "r"), (40, 50, "rwx")])
}

pub fn room() -> RangeMap<Int, Text> { map_of<Text>([(0, 10, "Ann"), (14, 16, "Bob")]) }
pub fn repairs() -> RangeMap<Int, Text> { map_of<Text>([(2, 4, "paint"), (4, 6, "wiring")]) }

// Two of its segments touch, and a gap lies between the other two.
pub fn agenda() -> RangeMap<Int, Text> {
  map_of<Text>([(9, 11, "Ann"), (11, 13, "Bob"), (14, 16, "Ann")])
}

// What a test's function fails with, to say which stretch, key or call it had come to.
pub data Refused { start: Int, end: Int }
pub data BadKey { key: Int }
pub data BadCall { call: Int }

pub data Descending {}

pub Descending is Order {
  fn is_before(a: Int, b: Int) -> Bool { a > b }
}
