// Orders that break Order's promise. No answer is right for them, but no call may hang or panic.
import rangemap { Order, RangeMapBy }
import ./model { Color, Edit, point_count }

data AtMost {}
data Always {}
data Unequal {}
data Circular {}
data Overlapping {}

AtMost is Order {
  fn is_before(a: Int, b: Int) -> Bool { a <= b }
}

Always is Order {
  fn is_before(_a: Int, _b: Int) -> Bool { true }
}

Unequal is Order {
  fn is_before(a: Int, b: Int) -> Bool { a != b }
}

// As on a clock, going forward leads back to the start.
Circular is Order {
  fn is_before(a: Int, b: Int) -> Bool { 0 < (b - a).floor_mod(point_count) < point_count / 2 }
}

// Here 0 ties with 1, and 1 with 2, but 0 is before 2.
Overlapping is Order {
  fn is_before(a: Int, b: Int) -> Bool { a + 1 < b }
}

// Makes every call after each edit. An edit adds at most two boundaries, which limits how long a
// walk or a merge can be.
fn make_every_call<O: Order of Int>(edits: [Edit]) {
  var map = RangeMapBy<O, Color>.new()
  for done, change in edits {
    before = copy map
    match change {
      :assign(start, end, color) => map.assign(start, end, color)
      :clear(start, end) => map.clear(start, end)
    }

    most = 2 * (done + 1)
    for point in 0..=point_count { _ = map.get(point) }
    expect map.segments().count() <= most
    expect map.segments_in(1, 9).count() + map.gaps_in(1, 9).count() <= most + 1
    expect (map.extent() is none) == map.is_empty()

    var calls = 0
    merged = map.merge(before, (a, b) => {
      calls += 1
      a else b
    })

    _ = map == merged
    expect calls <= 2 * most
  }
}

test "every call ends under an order that isn't strict" (edits: List<Edit>) {
  make_every_call<AtMost>(edits)
  make_every_call<Always>(edits)
  make_every_call<Unequal>(edits)
  make_every_call<Circular>(edits)
  make_every_call<Overlapping>(edits)
}
