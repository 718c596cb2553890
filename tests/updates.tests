import ./helpers { Refused, entries, listed, map_of, memory, shown }
import ./model { Answers, Color, Edit, Point, after_edits, point_count }

test "dropping a permission keeps the others, and leaves the gaps" {
  var map = memory(), calls = List<Text>()
  record = map.update(5, 45, (start, end, access) => {
    calls.push("{start}-{end} {shown(access)}")
    (try access).replace("w", "")
  })

  expect calls == ["5-10 r", "10-20 rw", "20-30 r", "30-40 none", "40-45 rwx"]
  expect listed(map) == ["0-30 r", "40-45 rx", "45-50 rwx"]
  expect entries(record) == ["10-20: rw -> r", "40-45: rwx -> rx"]
}

test "adding one fills the gaps, and taking it away opens them again" {
  counts = map_of([(0, 2, 1), (2, 4, 2), (6, 8, 1)])
  var map = copy counts, calls = 0
  map.update(0, 8, (_, _, count) => {
    calls += 1
    (count else 0) + 1
  })

  expect calls == 4 and listed(map) == ["0-2 2", "2-4 3", "4-6 1", "6-8 2"]

  record = map.update(0, 8, (_, _, count) => if count == 1 { none } else { (try count) - 1 })
  expect map == counts and listed(map) == listed(counts)
  expect entries(record) == ["0-2: 2 -> 1", "2-4: 3 -> 2", "4-6: 1 -> none", "6-8: 2 -> 1"]
}

test "an empty or a backward span calls nothing" {
  (start, end) = each((7, 7), (9, 3))
  var map = memory()
  record = map.update(start, end, (low, high, _) => fail Refused { start: low, end: high })
  expect record.entries.is_empty() and map == memory()
}

test "answers that change nothing make an empty record" {
  var map = memory(), calls = 0
  record = map.update(0, 60, (_, _, access) => {
    calls += 1
    access
  })

  expect calls == 6 and record.entries.is_empty() and listed(map) == listed(memory())
}

test "answers join the neighbours on both sides of the span" {
  var map = memory()
  map.update(10, 20, (_, _, _) => "r")
  expect listed(map) == ["0-30 r", "40-50 rwx"]
}

test "an update makes the calls, the map and the record that a plain list does" (
  edits: List<Edit>,
  start: Point,
  end: Point,
  answers: Answers,
) {
  (original, model) = after_edits(edits)
  stretches = model.stretches_in(start, end)
  updated = model.with_answers(stretches, answers)

  var map = copy original, calls = List<(Int, Int, Color?)>()
  record = map.update(start, end, (low, high, color) => {
    calls.push((low, high, color))
    answers[calls.size - 1]
  })

  expect calls == stretches.map(it => (it.start, it.end, model.get(it.start)))
  expect map.segments().list() == updated.segments_in(0, point_count)
  expect record.entries == model.changes_to(updated)
}

test "a failure at any call is the last call, and leaves the map as it was" (
  edits: List<Edit>,
  start: Point,
  end: Point,
  answers: Answers,
) {
  (original, model) = after_edits(edits)
  for refused, stretch in model.stretches_in(start, end) {
    var map = copy original, calls = 0
    expect map.update(start, end, (low, high, _) => {
      calls += 1
      if calls > refused { fail Refused { start: low, end: high } }
      answers[calls - 1]
    }) fails Refused { start: stretch.start, end: stretch.end }

    expect calls == refused + 1 and map.segments().list() == original.segments().list()
  }
}
