import rangemap { RangeMap }
import ./helpers { Refused, entries, listed, map_of, repairs, room, shown }
import ./model { Answers, Color, Edit, after_edits, point_count }

// Takes the seats that a request asks for, if no stretch then has more than three taken.
fn book(edit seats: RangeMap<Int, Int>, request: RangeMap<Int, Int>, edit calls: List<Text>) {
  seats.update_by(request, (start, end, taken, wanted) => {
    calls.push("{start}-{end} {shown(taken)} {wanted}")
    total = (taken else 0) + wanted
    if total > 3 { fail Refused { start, end } }
    total
  })
}

test "a request is booked once, and then refused as a whole" {
  request = map_of([(2, 8, 1), (10, 12, 2)])
  var seats = map_of([(0, 4, 1), (4, 6, 2), (20, 22, 2)]), calls = List<Text>()
  book(edit seats, request, edit calls)
  booked: List<Text> = ["0-2 1", "2-4 2", "4-6 3", "6-8 1", "10-12 2", "20-22 2"]
  expect calls == ["2-4 1 1", "4-6 2 1", "6-8 none 1", "10-12 none 2"]
  expect listed(seats) == booked

  calls.clear()
  expect book(edit seats, request, edit calls) fails Refused { start: 4, end: 6 }
  expect calls == ["2-4 2 1", "4-6 3 1"]
  expect listed(seats) == booked and seats.get(2) == 2
}

test "two calls that make the same change are one entry" {
  var map = room(), calls = 0
  record = map.update_by(repairs(), (_, _, _, _) => {
    calls += 1
    "closed"
  })

  expect calls == 2 and entries(record) == ["2-6: Ann -> closed"]
  expect listed(map) == ["0-2 Ann", "2-6 closed", "6-10 Ann", "14-16 Bob"]
}

test "the second map may have its own type of value, or be the first" {
  var map = room()
  map.update_by(map_of([(8, 15, 2)]), (_, _, name, times) => (try name).repeat(times))
  expect listed(map) == ["0-8 Ann", "8-10 AnnAnn", "14-15 BobBob", "15-16 Bob"]
  map.update_by(map, (_, _, name, same) => if name == same { "taken" } else { none })
  expect listed(map) == ["0-10 taken", "14-16 taken"]
}

test "an update by a map makes the calls, the map and the record that a plain list does" (
  edits: List<Edit>,
  other_edits: List<Edit>,
  answers: Answers,
) {
  (original, model) = after_edits(edits)
  (other, other_model) = after_edits(other_edits)
  stretches = model.stretches_under(other_model)
  updated = model.with_answers(stretches, answers)

  var map = copy original, calls = List<(Int, Int, Color?, Color?)>()
  record = map.update_by(other, (start, end, color, other_color) => {
    calls.push((start, end, color, other_color))
    answers[calls.size - 1]
  })

  expect calls
    == stretches.map(it => (it.start, it.end, model.get(it.start), other_model.get(it.start)))
  expect map.segments().list() == updated.segments_in(0, point_count)
  expect record.entries == model.changes_to(updated)
}

test "a failure under any of the second map's segments leaves the map as it was" (
  edits: List<Edit>,
  other_edits: List<Edit>,
  answers: Answers,
) {
  (original, model) = after_edits(edits)
  (other, other_model) = after_edits(other_edits)
  for refused, stretch in model.stretches_under(other_model) {
    var map = copy original, calls = 0
    expect map.update_by(other, (start, end, _, _) => {
      calls += 1
      if calls > refused { fail Refused { start, end } }
      answers[calls - 1]
    }) fails Refused { start: stretch.start, end: stretch.end }

    expect calls == refused + 1 and map.segments().list() == original.segments().list()
  }
}
