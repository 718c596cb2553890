import rangemap { Conflict, RangeMap, RangeMapBy }
import ./helpers { Descending, listed, map_of, memory, repairs, room }
import ./model { Answers, Edit, after_edits, apply, point_count }

test "an undo splits again what its update joined" {
  var map = memory()
  record = map.update(5, 45, (_, _, access) => (try access).replace("w", ""))
  map.undo(record)
  expect listed(map) == ["0-10 r", "10-20 rw", "20-30 r", "40-50 rwx"]
}

test "an undo keeps a later edit elsewhere, and can't be made twice" {
  var map = room()
  record = map.update_by(repairs(), (_, _, _, _) => "closed")
  map.assign(8, 12, "Cy")
  map.undo(record)
  expect listed(map) == ["0-8 Ann", "8-12 Cy", "14-16 Bob"]
  expect map.undo(record) fails Conflict { point: 2 }
  expect listed(map) == ["0-8 Ann", "8-12 Cy", "14-16 Bob"]
}

test "a record isn't used up, so a repeated undo takes back someone else's equal booking" {
  var seats = RangeMap<Int, Int>.new()
  first = seats.update(0, 5, (_, _, taken) => (taken else 0) + 1)
  seats.undo(first)
  seats.update(0, 5, (_, _, taken) => (taken else 0) + 1)
  expect listed(seats) == ["0-5 1"]
  seats.undo(first)
  expect seats.is_empty()
}

test "a record can be undone on another map, which leaves its own alone" {
  var first = map_of<Text>([(0, 10, "Ann")]), second = map_of<Text>([(0, 8, "closed")])
  record = first.update(2, 6, (_, _, _) => "closed")
  second.undo(record)
  expect listed(second) == ["0-2 closed", "2-6 Ann", "6-8 closed"]
  expect listed(first) == ["0-2 Ann", "2-6 closed", "6-10 Ann"]
}

test "an undo is refused at the first point that has changed since" {
  var map = room()
  record = map.update_by(repairs(), (_, _, _, _) => "closed")
  map.assign(5, 7, "Cy")
  expect map.undo(record) fails Conflict { point: 5 }
  expect listed(map) == ["0-2 Ann", "2-5 closed", "5-7 Cy", "7-10 Ann", "14-16 Bob"]
}

test "an empty record can be undone on any map" {
  var map = memory(), other = room(), empty = RangeMap<Int, Text>.new()
  record = map.update(0, 60, (_, _, access) => access)
  map.undo(record)
  other.undo(record)
  empty.undo(record)
  expect map == memory() and other == room() and empty.is_empty()
}

test "an update and its undo follow the user's own order" {
  var map = RangeMapBy<Descending, Text>.new(), starts = List<Int>()
  map.assign(7, 3, "a")
  record = map.update(9, 1, (start, _, _) => {
    starts.push(start)
    "b"
  })

  expect starts == [9, 7, 3] and map.segments().count() == 1
  map.clear(2, 1)
  map.clear(6, 5)
  expect map.undo(record) fails Conflict { point: 6 }
}

test "an undo straight away gives back the same segments" (
  edits: List<Edit>,
  other_edits: List<Edit>,
  answers: Answers,
) {
  (original, _) = after_edits(edits)
  (other, _) = after_edits(other_edits)
  var map = copy original
  first = map.update_by(other, (start, _, _, _) => answers[start])
  second = map.update(3, 20, (_, end, _) => answers[end])
  map.undo(second)
  map.undo(first)
  expect map == original and map.segments().list() == original.segments().list()
}

test "an undo after each later edit does what a plain list does" (
  edits: List<Edit>,
  other_edits: List<Edit>,
  answers: Answers,
  later_edits: List<Edit>,
) {
  (original, before) = after_edits(edits)
  (other, other_model) = after_edits(other_edits)
  after = before.with_answers(before.stretches_under(other_model), answers)
  var updated = copy original, calls = 0
  record = updated.update_by(other, (_, _, _, _) => {
    calls += 1
    answers[calls - 1]
  })

  // Each edit is tried alone, since a few of them together would nearly always be in the way.
  for change in later_edits {
    var map = copy updated, model = copy after, refused: Int? = none
    apply(edit map, change)
    model.apply(change)
    map.undo(record) catch conflict { refused = conflict.point }
    expect refused == model.undo(before, after)
    expect map.segments().list() == model.segments_in(0, point_count)
  }
}
