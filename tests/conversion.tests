import rangemap { FunctionFailed, IfEmpty, LostSegment, Natural, OutOfOrder, RangeMap }
import ./helpers { BadKey, Descending, agenda, listed, map_of }
import ./model { Colors, Edit, Point, after_edits, apply, point_count }

type Names = RangeMap<Int, Text>
type Ascending = Natural<Int>

test "a library moves to where it's loaded, and a shared key is one call" {
  library = map_of<Text>([(0, 4096, "rx"), (4096, 8192, "r"), (12288, 16384, "rw")])
  var calls = List<Int>()
  loaded: Names = library.convert_keys(address => {
    calls.push(address)
    address + 65536
  })

  expect calls == [0, 4096, 8192, 12288, 16384]
  expect listed(loaded) == ["65536-69632 rx", "69632-73728 r", "77824-81920 rw"]
  expect listed(library) == ["0-4096 rx", "4096-8192 r", "12288-16384 rw"]
}

test "a calendar in hours can be merged with one in minutes" {
  minutes: Names = agenda().convert_keys(hour => hour * 60)
  expect listed(minutes) == ["540-660 Ann", "660-780 Bob", "840-960 Ann"]
  day = minutes.merge(map_of<Text>([(600, 630, "closed")]), (under, over) => over else under)
  expect listed(day)
    == ["540-600 Ann", "600-630 closed", "630-660 Ann", "660-780 Bob", "840-960 Ann"]
}

test "the new map may have its own type of key" {
  times: RangeMap<Text, Text> = agenda().convert_keys(hour => "{hour.zero_pad(2)}:00")
  expect times.get("10:30") == "Ann" and times.get("11:00") == "Bob"
  expect times.get("13:30") is none and times.get("16:00") is none
}

test "the answers are judged by the new map's order" {
  negated = agenda().convert_keys<Descending>(hour => -hour)
  expect negated.segments().map(it => "{it.start} to {it.end} {it.value}")
    == ["-9 to -11 Ann", "-11 to -13 Bob", "-14 to -16 Ann"]
  expect negated.convert_keys<Ascending>(hour => -hour) == agenda()

  var calls = List<Int>()
  expect agenda().convert_keys<Ascending>(hour => {
    calls.push(hour)
    0 - hour
  }) fails OutOfOrder { earlier: 9, later: 11 }

  expect calls == [9, 11]
}

test "a step back across a gap is refused" {
  map = agenda()
  var calls = List<Int>()
  expect map.convert_keys<Ascending>(hour => {
    calls.push(hour)
    if hour >= 14 { hour - 2 } else { hour }
  }) fails OutOfOrder { earlier: 13, later: 14 }

  expect calls == [9, 11, 13, 14] and map == agenda()
}

fn up_to_noon(hour: Int, edit calls: List<Int>) -> Int {
  calls.push(hour)
  if hour > 12 { fail BadKey { key: hour } }
  hour
}

test "the function's failure stops the conversion" {
  map = agenda()
  var calls = List<Int>()
  expect map.convert_keys<Ascending>(hour => up_to_noon(hour, edit calls)) fails FunctionFailed {
    failure: BadKey { key: 13 },
  }

  expect calls == [9, 11, 13] and map == agenda()
}

test "an empty map gives an empty map, and calls nothing" {
  var calls = List<Int>()
  expect Names.new().convert_keys<Ascending>(hour => up_to_noon(hour, edit calls)).is_empty()
  expect calls.is_empty()
}

test "a gap may shrink to nothing, and equal segments then join" {
  if_empty = each(IfEmpty.all)
  expect listed(agenda().convert_keys<Ascending>(hour => (hour + 1) / 2, if_empty))
    == ["5-6 Ann", "6-7 Bob", "7-8 Ann"]

  map = map_of<Text>([(9, 11, "Ann"), (12, 14, "Ann")])
  expect listed(map.convert_keys<Ascending>(key => if key >= 12 { key - 1 } else { key }, if_empty))
    == ["9-13 Ann"]
}

test "a segment whose answers tie can be dropped, and equal neighbours join across it" {
  expect listed(agenda().convert_keys<Ascending>(hour => if hour == 13 { 11 } else { hour }, :drop))
    == ["9-11 Ann", "14-16 Ann"]
  expect listed(agenda().convert_keys<Ascending>(hour => hour / 5, :drop)) == ["1-3 Ann"]
  expect agenda().convert_keys<Ascending>(hour => hour / 24, :drop).is_empty()
}

test "rounding that would lose a booking is refused" {
  day = map_of<Text>([(540, 610, "Ann"), (610, 650, "Bob"), (650, 720, "Ann")])
  var calls = List<Int>()
  expect day.convert_keys<Ascending>(minute => {
    calls.push(minute)
    minute / 60
  }) fails LostSegment { start: 610, end: 650 }

  expect calls == [540, 610, 650]
  expect listed(day.convert_keys<Ascending>(minute => minute / 60, if_empty: :drop)) == ["9-12 Ann"]
  expect listed(day) == ["540-610 Ann", "610-650 Bob", "650-720 Ann"]
}

test "a booking that would vanish when the clocks go back is refused" {
  night = map_of<Text>([(30, 90, "Ann")])
  expect night.convert_keys<Ascending>(key => if key >= 60 {
    key - 60
  } else {
    key
  }) fails LostSegment { start: 30, end: 90 }
}

// A table with an answer for each key stands for any function.
type NewKeys = [Point; point_count + 1]

test "any function that never steps back gives an ordinary map that agrees with the model" (
  edits: List<Edit>,
  new_keys: NewKeys,
  later_edit: Edit,
) {
  (map, model) = after_edits(edits)
  rising = new_keys.sorted()
  var converted: Colors = map.convert_keys(key => rising[key], :drop)
  var expected = model.converted(key => rising[key])
  expect converted.segments().list() == expected.segments_in(0, point_count)
  expect converted.gaps_in(-1, point_count + 1).list() == expected.gaps_in(-1, point_count + 1)
  for point in -1..=point_count { expect converted.get(point) == expected.get(point) }

  apply(edit converted, later_edit)
  expected.apply(later_edit)
  expect converted.segments().list() == expected.segments_in(0, point_count)
  expect map.segments().list() == model.segments_in(0, point_count)
}

test "the function sees each key in order, up to a failure or a step back" (
  edits: List<Edit>,
  new_keys: NewKeys,
  steps_back: Bool,
) {
  (map, model) = after_edits(edits)
  (keys, rising) = (model.keys(), new_keys.sorted())

  // The first answer can't be a step back. In the last round, nothing goes wrong.
  for bad in (if steps_back { 1 } else { 0 })..=keys.size {
    var calls = List<Int>(), outcome = "converted"
    _ = map.convert_keys<Ascending>(key => {
      calls.push(key)
      if keys.get(bad) != key { return rising[key] }
      if steps_back { rising[keys[bad - 1]] - 1 } else { fail BadKey { key } }
    }, :drop) catch e {
      outcome = match e {
        OutOfOrder(it) => "refused {it.earlier} {it.later}"
        LostSegment(_) => "lost"
        FunctionFailed(it) => "failed {it.failure.key}"
      }
    }

    expect calls == keys.first_items(bad + 1)
    expect outcome == match keys.get(bad) {
      none => "converted"
      some(key) if steps_back => "refused {keys[bad - 1]} {key}"
      some(key) => "failed {key}"
    }
  }
}

// This passes every failure on, and knows nothing of the function's.
fn passed_on<E>(map: Colors, if_empty: IfEmpty, convert: fn(Int) -> Int fails E) -> Colors {
  map.convert_keys(convert, if_empty)
}

type Trouble = bad_key | out_of_order | lost_segment

fn convert_until(map: Colors, if_empty: IfEmpty, bad: Int, trouble: Trouble) -> Colors {
  passed_on(map, if_empty, key => {
    if key != bad { return key }
    match trouble {
      :bad_key => fail BadKey { key }
      :out_of_order => fail OutOfOrder<Int> { earlier: key, later: key }
      :lost_segment => fail LostSegment<Int> { start: key, end: key }
    }
  })
}

test "whatever the function fails with, and wherever, that's never the conversion's refusal" (
  edits: List<Edit>,
  trouble: Trouble,
  if_empty: IfEmpty,
) {
  (map, model) = after_edits(edits)
  for bad in model.keys() {
    var outcome = "converted"
    _ = convert_until(map, if_empty, bad, trouble) catch e {
      outcome = match e {
        OutOfOrder(_) | LostSegment(_) => "refused"
        FunctionFailed(it) => match it.failure {
          BadKey(own) => "bad_key {own.key}"
          OutOfOrder(own) => "out_of_order {own.later}"
          LostSegment(own) => "lost_segment {own.end}"
        }
      }
    }

    expect outcome == "{trouble} {bad}"
  }
}

// The compiler has the function unwrap the inner conversion's FunctionFailed.
fn shifted(hours: RangeMap<Int, Int>, convert_offset: fn(Int) -> Int) -> RangeMap<Int, Int> {
  hours.convert_keys(hour => {
    offsets = map_of([(22, 26, 1)]).convert_keys<Ascending>(
      convert_offset
    ) catch FunctionFailed(it) {
      fail it.failure
    }

    hour + (offsets.get(hour) else 0)
  })
}

test "the refusal of a conversion inside the function is the function's failure" {
  hours = map_of([(9, 11, 1)])
  expect shifted(hours, hour => hour % 24) fails FunctionFailed {
    failure: OutOfOrder { earlier: 22, later: 26 },
  }

  expect shifted(hours, hour => hour / 100) fails FunctionFailed {
    failure: LostSegment { start: 22, end: 26 },
  }
}

// Each answer moves this far from the one before. They mostly rise, so that a conversion gets far.
table Move | distance: Int {
  back     | -1
  stay     | 0
  step     | 1
  stride   | 2
  leap     | 3
}

test "a conversion is refused at the first segment that it would lose, or else keeps them all" (
  edits: List<Edit>,
  moves: [Move; point_count + 1],
) {
  (map, model) = after_edits(edits)
  answers = List.filled_by(moves.size, key => moves[..key + 1].sum(move => move.distance))
  var calls = List<Int>(), outcome = "converted", converted = Colors.new()
  converted = map.convert_keys(key => {
    calls.push(key)
    answers[key]
  }) catch e {
    outcome = match e {
      OutOfOrder(it) => "refused {it.earlier} {it.later}"
      LostSegment(it) => "lost {it.start} {it.end}"
      FunctionFailed(_) => "failed"
    }

    Colors.new()
  }

  extent = map.extent() else return
  for it in model.stretches_in(extent.start, extent.end) {
    (low, high) = (answers[it.start], answers[it.end])
    if low < high or (low == high and model.get(it.start) is none) { continue }
    expect outcome == "{if high < low { "refused" } else { "lost" }} {it.start} {it.end}"
    expect calls == model.keys().filter(key => key <= it.end)
    return
  }

  expect outcome == "converted" and calls == model.keys()
  expect converted == map.convert_keys<Ascending>(key => answers[key], :drop)
  for it in model.segments_in(0, point_count) {
    expect converted.get(answers[it.start]) == it.value
  }
}
