import rangemap { Change, Order, RangeMap, RangeMapBy, Segment }
import ./helpers { listed, map_of }
import ./model { Answers, Color, Colors, Edit, after_edits, apply, point_count }

test "a map that's rebuilt a point at a time is identical" (edits: List<Edit>) {
  (map, model) = after_edits(edits)
  var rebuilt = Colors.new()
  for point in reverse 0..point_count {
    if model.get(point) is some(color) { rebuilt.assign(point, point + 1, color) }
  }

  expect rebuilt == map and rebuilt.segments().list() == map.segments().list()
}

test "maps are equal exactly when they agree everywhere" (edits: List<Edit>, change: Edit) {
  (map, model) = after_edits(edits)
  var changed = copy map, changed_model = copy model
  apply(edit changed, change)
  changed_model.apply(change)
  expect (changed == map) == (changed_model == model)
  expect (map == changed) == (changed_model == model)
}

test "values that are range maps join if they agree, however they were made" {
  var grid = RangeMap<Int, RangeMap<Int, Text>>.new()
  grid.assign(0, 4, map_of<Text>([(1, 5, "Ann")]))
  grid.assign(4, 9, map_of<Text>([(3, 5, "Ann"), (1, 3, "Ann")]))
  expect grid.segments().map(it => (it.start, it.end)) == [(0, 9)]
  expect grid.segments().list().flat_map(it => listed(it.value)) == ["1-5 Ann"]
}

// Keys and values whose case doesn't count.
data Alphabetical {}

Alphabetical is Order {
  fn is_before(a: Text, b: Text) -> Bool { a.lower_ascii() < b.lower_ascii() }
}

type Name { text: Text }

Name is Equal {
  fn equals(self, other: Self) -> Bool { @text.equals_no_case_ascii(other.text) }
}

test "keys that tie in the user's order are one point" {
  var shelves = RangeMapBy<Alphabetical, Int>.new(), whole = RangeMapBy<Alphabetical, Int>.new()
  shelves.assign("a", "m", 1)
  shelves.assign("M", "Z", 1)
  shelves.assign("Q", "q", 2)
  whole.assign("A", "z", 1)
  expect shelves.segments().count() == 1 and shelves == whole
  expect shelves.get("z") is none and shelves.gaps_in("A", "z").count() == 0
  expect shelves.merge(whole, (a, b) => a == b).segments().map(segment => segment.value) == [true]
}

test "neighbours join by the user's equality" {
  var rota = RangeMap<Int, Name>.new()
  rota.assign(0, 5, Name { text: "ann" })
  rota.assign(5, 9, Name { text: "Ann" })
  expect rota.segments().map(segment => (segment.start, segment.end)) == [(0, 9)]
}

type Booking { id: Int, note: Text }

Booking is Equal {
  fn equals(self, other: Self) -> Bool { @id == other.id }
}

test "if only ids are compared, an edit that keeps its id is lost or spreads" {
  var room = map_of([(9, 12, Booking { id: 1, note: "old" })])
  room.assign(10, 11, Booking { id: 1, note: "new" })
  expect room.get(10)?.note == "old"

  var other = copy room
  other.assign(9, 10, Booking { id: 1, note: "new" })
  expect other.segments().map(it => (it.start, it.end, it.value.note)) == [(9, 12, "new")]

  record = room.update(9, 10, (_, _, _) => Booking { id: 1, note: "new" })
  expect room.get(11)?.note == "new" and record.entries.is_empty()
}

// The keys 2n and 2n + 1 tie, and a paint's batch doesn't count.
data ByHalves {}

ByHalves is Order {
  fn is_before(a: Int, b: Int) -> Bool { a / 2 < b / 2 }
}

type Paint { color: Color, batch: Int }

Paint is Equal {
  fn equals(self, other: Self) -> Bool { @color == other.color }
}

fn plain_segments(map: RangeMapBy<ByHalves, Paint>) -> List<Segment<Int, Color>> {
  map.segments().map(it => Segment { start: it.start / 2, end: it.end / 2, value: it.value.color })
}

test "how a key or a value is spelled never changes the segments" (edits: List<Edit>) {
  var map = RangeMapBy<ByHalves, Paint>.new()
  for batch, change in edits {
    (low, high) = (batch % 2, batch / 2 % 2)
    match change {
      :assign(start, end, color) =>
        map.assign(2 * start + low, 2 * end + high, Paint { color, batch })
      :clear(start, end) => map.clear(2 * start + low, 2 * end + high)
    }
  }

  (_, model) = after_edits(edits)
  expect plain_segments(map) == model.segments_in(0, point_count)
  for key in 0..2 * point_count { expect map.get(key)?.color == model.get(key / 2) }

  // Each stretch gets a batch of its own, and they still have to join.
  var stripes = RangeMapBy<ByHalves, Int>.new()
  for point in 0..point_count { stripes.assign(2 * point + 1, 2 * point + 2, point) }
  repainted = map.merge(stripes, (paint, batch) => Paint { ..try paint, batch: try batch })
  expect repainted == map and plain_segments(repainted) == plain_segments(map)
}

// Each value and each key gets a spelling of its own.
fn respelled(colors: Colors, shift: Int) -> RangeMapBy<ByHalves, Paint> {
  var map = RangeMapBy<ByHalves, Paint>.new()
  for it in colors.segments() {
    map.assign(2 * it.start + shift, 2 * it.end + 1 - shift, Paint {
      color: it.value,
      batch: it.start,
    })
  }

  map
}

test "how a key or a value is spelled never changes a record or its undo" (
  edits: List<Edit>,
  other_edits: List<Edit>,
  answers: Answers,
) {
  (colors, model) = after_edits(edits)
  (other, other_model) = after_edits(other_edits)
  updated = model.with_answers(model.stretches_under(other_model), answers)

  var map = respelled(colors, 0), calls = 0
  record = map.update_by(respelled(other, 1), (_, _, _, _) => {
    calls += 1
    Paint { color: try answers[calls - 1], batch: -calls }
  })

  expect plain_segments(map) == updated.segments_in(0, point_count)
  entries = record.entries.map(it => Change {
    start: it.start / 2,
    end: it.end / 2,
    before: it.before?.color,
    after: it.after?.color,
  })

  expect entries == model.changes_to(updated)

  // An equal value isn't a change, and doesn't stand in an undo's way.
  repainted = map.update(0, 2 * point_count, (_, _, paint) => Paint { ..try paint, batch: 99 })
  expect repainted.entries.is_empty()
  map.undo(record)
  expect plain_segments(map) == model.segments_in(0, point_count)
}

test "how a key or a value is spelled never changes a conversion" (edits: List<Edit>) {
  (colors, model) = after_edits(edits)
  halved: RangeMapBy<ByHalves, Paint> = respelled(colors, 0).convert_keys(key => key / 2, :drop)
  expect plain_segments(halved) == model.converted(key => key / 2).segments_in(0, point_count)
}
