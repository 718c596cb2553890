import rangemap { RangeMap, RangeMapBy, Span }
import ./helpers { Descending, listed }
import ./model { Colors, Edit, Model, apply, point_count }

test "a span has its start, but not its end" {
  var map = RangeMap<Int, Text>.new()
  map.assign(10, 20, "a")
  expect map.get(9) is none and map.get(10) == "a"
  expect map.get(19) == "a" and map.get(20) is none
}

test "an edit splits what it overlaps, and equal neighbours join" {
  var map = RangeMap<Int, Text>.new()
  map.assign(0, 30, "a")
  map.assign(10, 20, "b")
  expect listed(map) == ["0-10 a", "10-20 b", "20-30 a"]
  map.clear(5, 15)
  expect listed(map) == ["0-5 a", "15-20 b", "20-30 a"]
  map.assign(5, 20, "a")
  expect listed(map) == ["0-30 a"]
  map.assign(31, 40, "a")
  expect listed(map) == ["0-30 a", "31-40 a"]
}

test "an empty or a backward span changes nothing" {
  var map = RangeMap<Int, Text>.new()
  map.assign(5, 5, "a")
  map.assign(9, 1, "a")
  expect map.is_empty()
  map.assign(0, 10, "a")
  map.clear(5, 5)
  map.clear(9, 1)
  expect map.get(1) == "a" and map.get(5) == "a" and map.get(9) == "a"
}

test "a span can reach both ends of its key's type" {
  var map = RangeMap<Int, Bool>.new()
  map.assign(Int.min_value(), Int.max_value(), true)
  expect map.get(Int.min_value()) == true and map.get(Int.max_value() - 1) == true
  expect map.get(Int.max_value()) is none
}

test "i128 keys cover a whole 64-bit address space" {
  last = i128(u64.max_value())
  var memory = RangeMap<i128, Text>.new()
  memory.assign(0, last + 1, "user")
  memory.assign(last, last + 1, "guard")
  expect memory.get(0) == "user" and memory.get(last - 1) == "user" and memory.get(last) == "guard"
  expect memory.get(last + 1) is none and memory.gaps_in(0, last + 1).count() == 0

  memory.assign(last, last + 1, "user")
  expect memory.segments().map(segment => (segment.start, segment.end)) == [(i128(0), last + 1)]
  memory.clear(1, last)
  expect memory.gaps_in(0, last + 1).list() == [Span<i128> { start: 1, end: last }]
  expect memory.extent() == Span<i128> { start: 0, end: last + 1 }
}

test "spans follow the user's own order" {
  var map = RangeMapBy<Descending, Text>.new()
  map.assign(1, 9, "backward")
  expect map.is_empty()
  map.assign(9, 1, "a")
  expect map.get(9) == "a" and map.get(2) == "a" and map.get(1) is none
}

test "every point reads as in a plain list" (edits: List<Edit>) {
  var map = Colors.new(), model = Model.new()
  for change in edits {
    apply(edit map, change)
    model.apply(change)
    for point in -1..=point_count { expect map.get(point) == model.get(point) }
    expect map.is_empty() == model.points.all(color => color is none)
  }
}
