// Orders that break Order's promise. No answer is right for them, but no call may hang or panic.
import rangemap { IfEmpty, Natural, Order, RangeMapBy }
import ./model { Color, Edit, Point, apply, point_count }

data AtMost {}
data Always {}
data Unequal {}
data Circular {}
data Overlapping {}

AtMost is Order {
  fn is_before(a: Int, b: Int) -> Bool { a <= b }
}

Always is Order {
  fn is_before(_a: Int, _b: Int) -> Bool { true }
}

Unequal is Order {
  fn is_before(a: Int, b: Int) -> Bool { a != b }
}

// As on a clock, going forward leads back to the start.
Circular is Order {
  fn is_before(a: Int, b: Int) -> Bool { 0 < (b - a).floor_mod(point_count) < point_count / 2 }
}

// Here 0 ties with 1, and 1 with 2, but 0 is before 2.
Overlapping is Order {
  fn is_before(a: Int, b: Int) -> Bool { a + 1 < b }
}

test "an order that isn't strict can't make a merge or a comparison hang" {
  var map = RangeMapBy<AtMost, Int>.new()
  map.assign(0, 5, 1)
  var calls = 0
  merged = map.merge(map, (a, b) => {
    calls += 1
    a else b
  })

  _ = map == merged
  expect calls <= 4  // The two sides have four boundaries between them.
}

// Makes every call after each edit. An edit adds at most two boundaries, which limits how long a
// walk or a merge can be.
fn make_every_call<O: Order of Int>(edits: [Edit]) {
  var map = RangeMapBy<O, Color>.new()
  for done, change in edits {
    before = copy map
    apply(edit map, change)

    most = 2 * (done + 1)
    for point in 0..=point_count { _ = map.get(point) }
    expect map.segments().count() <= most
    expect map.segments_in(1, 9).count() + map.gaps_in(1, 9).count() <= most + 1
    expect (map.extent() is none) == map.is_empty()

    var calls = 0
    merged = map.merge(before, (a, b) => {
      calls += 1
      a else b
    })

    _ = map == merged
    expect calls <= 2 * most
  }
}

test "every call ends under an order that isn't strict" (edits: List<Edit>) {
  make_every_call<AtMost>(edits)
  make_every_call<Always>(edits)
  make_every_call<Unequal>(edits)
  make_every_call<Circular>(edits)
  make_every_call<Overlapping>(edits)
}

fn map_after<O: Order of Int>(edits: [Edit]) -> RangeMapBy<O, Color> {
  var map = RangeMapBy<O, Color>.new()
  for change in edits { apply(edit map, change) }
  map
}

// A span has at most one stretch more than the map has boundaries. An undo may be refused.
fn update_and_undo<O: Order of Int>(edits: [Edit], other_edits: [Edit], start: Int, end: Int) {
  most = 2 * edits.size + 1
  var map = map_after<O>(edits), twin = copy map, calls = 0
  record = map.update(start, end, (_, _, color) => {
    calls += 1
    if color is none { :red } else { none }
  })

  expect record.entries.size <= calls <= most
  map.undo(record) catch _ {}

  calls = 0
  twin_record = twin.update_by(map_after<O>(other_edits), (_, _, _, color) => {
    calls += 1
    color
  })

  expect twin_record.entries.size <= calls <= most * 2 * other_edits.size
  twin.undo(twin_record) catch _ {}
}

test "every update and undo ends under an order that isn't strict" (
  edits: List<Edit>,
  other_edits: List<Edit>,
  start: Point,
  end: Point,
) {
  update_and_undo<AtMost>(edits, other_edits, start, end)
  update_and_undo<Always>(edits, other_edits, start, end)
  update_and_undo<Unequal>(edits, other_edits, start, end)
  update_and_undo<Circular>(edits, other_edits, start, end)
  update_and_undo<Overlapping>(edits, other_edits, start, end)
}

// A conversion asks at most once for each boundary, and may be refused.
fn convert<O: Order of Int, P: Order of Int>(edits: [Edit], if_empty: IfEmpty) {
  var calls = 0
  converted = map_after<O>(edits).convert_keys<P>(key => {
    calls += 1
    key
  }, if_empty) catch _ {
    RangeMapBy<P, Color>.new()
  }

  expect converted.segments().count() <= calls <= 2 * edits.size
}

fn convert_each_way<O: Order of Int>(edits: [Edit]) {
  for if_empty in IfEmpty.all {
    convert<O, Natural<Int>>(edits, if_empty)
    convert<Natural<Int>, O>(edits, if_empty)
    convert<O, O>(edits, if_empty)
  }
}

test "every conversion ends under an order that isn't strict" (edits: List<Edit>) {
  convert_each_way<AtMost>(edits)
  convert_each_way<Always>(edits)
  convert_each_way<Unequal>(edits)
  convert_each_way<Circular>(edits)
  convert_each_way<Overlapping>(edits)
}
