// A NaN value equals nothing, not even itself, so code that compares values can lose one.
import rangemap { Conflict, FunctionFailed, IfEmpty, Natural, RangeMap }
import ./helpers { BadCall, BadKey, Refused, listed, map_of }
import ./model { Answers, Color, Edit, Model, Point, Results, after_edits, look_up, point_count }

type Prices = RangeMap<Int, F64>

fn zero_and_two() -> Prices { map_of([(0, 5, 0.0), (5, 9, 2.0)]) }
fn nan_and_one() -> Prices { map_of([(0, 5, 0.0 / 0.0), (5, 9, 1.0)]) }

test "a NaN value equals nothing, so it never joins" {
  var map = RangeMap<Int, F64>.new()
  map.assign(0, 5, 0.0 / 0.0)
  map.assign(5, 9, 0.0 / 0.0)
  expect map.segments().map(segment => (segment.start, segment.end)) == [(0, 5), (5, 9)]
  same = copy map
  expect map != same
  map.clear(0, 9)
  expect map.is_empty()
}

test "a merge keeps a NaN that its function answers" {
  map = zero_and_two()
  expect listed(map.merge(map, (a, b) => (try a) / (try b))) == ["0-5 NaN", "5-9 1"]
}

test "an update keeps a number that its function turns into a NaN" {
  var map = zero_and_two()
  map.update(0, 9, (_, _, value) => (try value) / (try value))
  expect listed(map) == ["0-5 NaN", "5-9 1"]
}

test "a NaN that an update covers counts as changed, and joins nothing" {
  nan = 0.0 / 0.0
  var map = map_of([(0, 4, nan), (4, 8, nan), (8, 12, 1.0)])
  record = map.update(2, 10, (_, _, value) => value)
  expect record.entries.map(it => (it.start, it.end)) == [(2, 4), (4, 8)]
  expect map.segments().map(it => (it.start, it.end)) == [(0, 2), (2, 4), (4, 8), (8, 12)]
}

test "a failed update that starts on a NaN changes nothing" {
  var map = nan_and_one()
  expect map.update(0, 9, (start, end, _) => if start == 0 {
    7.0
  } else {
    fail Refused { start, end }
  }) fails Refused { start: 5, end: 9 }

  expect listed(map) == ["0-5 NaN", "5-9 1"]
}

test "a NaN comes back as a before, but is refused as an after" {
  nan = 0.0 / 0.0
  var map = map_of([(0, 4, 1.0), (4, 8, nan)])
  zeroed = map.update(0, 8, (_, _, _) => 0.0)
  map.undo(zeroed)
  expect map.get(0) == 1.0 and map.get(4)?.is_nan() == true

  raised = map.update(0, 8, (_, _, value) => (try value) + 1.0)
  expect map.undo(raised) fails Conflict { point: 4 }
  expect map.get(0) == 2.0
}

test "a conversion doesn't join NaN values that come to touch" {
  var map = RangeMap<Int, F64>.new()
  map.assign(0, 4, 0.0 / 0.0)
  map.assign(5, 9, 0.0 / 0.0)
  halved: RangeMap<Int, F64> = map.convert_keys(key => key / 2)
  expect halved.segments().map(segment => (segment.start, segment.end)) == [(0, 2), (2, 4)]
}

test "a conversion passes on its function's failure at the end of a NaN" {
  map = nan_and_one()
  var calls = List<Int>()
  expect map.convert_keys<Natural<Int>>(key => {
    calls.push(key)
    if key == 5 { fail BadKey { key } }
    key
  }, each(IfEmpty.all)) fails FunctionFailed { failure: BadKey { key: 5 } }

  expect calls == [0, 5] and listed(map) == ["0-5 NaN", "5-9 1"]
}

// The model's colors stand for prices, and blue is a NaN.
fn price_of(color: Color?) -> F64? {
  match try color {
    :red => 0.0
    :green => 1.0
    :blue => 0.0 / 0.0
  }
}

fn color_of(price: F64?) -> Color? {
  number = try price
  if number.is_nan() { :blue } else if number == 0.0 { :red } else { :green }
}

fn priced(edits: [Edit]) -> (Prices, Model) {
  (_, model) = after_edits(edits)
  var map = Prices.new()
  for it in model.segments_in(0, point_count) {
    map.assign(it.start, it.end, price_of(it.value) else panic("each color has a price"))
  }

  (map, model)
}

fn colored(map: Prices) -> Model {
  Model { points: List.filled_by(point_count, point => color_of(map.get(point))) }
}

test "a merge reads any function's answers, with NaNs on either side or in the result" (
  left_edits: List<Edit>,
  right_edits: List<Edit>,
  results: Results,
) {
  (left, left_model) = priced(left_edits)
  (right, right_model) = priced(right_edits)
  merged = left.merge(right, (a, b) => price_of(look_up(results, color_of(a), color_of(b))))
  for point, found in colored(merged).points {
    (a, b) = (left_model.get(point), right_model.get(point))
    expect found == if a is none and b is none { none } else { look_up(results, a, b) }
  }
}

// Returns the next answer, or fails if this is the call that's to be refused.
fn answer(answers: Answers, refused: Int, edit calls: Int) -> F64? {
  calls += 1
  if calls > refused { fail BadCall { call: refused } }
  price_of(answers[calls - 1])
}

test "an update of a map with NaNs writes all of its answers, or fails and changes nothing" (
  edits: List<Edit>,
  other_edits: List<Edit>,
  start: Point,
  end: Point,
  answers: Answers,
) {
  (original, model) = priced(edits)
  (other, other_model) = priced(other_edits)
  is_by_map = each(false, true)
  stretches = if is_by_map {
    model.stretches_under(other_model)
  } else {
    model.stretches_in(start, end)
  }

  // In the last round, no call fails.
  for refused in 0..=stretches.size {
    var map = copy original, calls = 0, failure: BadCall? = none
    _ = (if is_by_map {
      map.update_by(other, (_, _, _, _) => answer(answers, refused, edit calls))
    } else {
      map.update(start, end, (_, _, _) => answer(answers, refused, edit calls))
    }) catch e {
      failure = e
    }

    if refused < stretches.size {
      expect failure?.call == refused and calls == refused + 1 and listed(map) == listed(original)
    } else {
      expect failure is none and colored(map) == model.with_answers(stretches, answers)
    }
  }
}

test "a conversion of a map with NaNs keeps them, and stops at a failure on any key" (
  edits: List<Edit>,
  if_empty: IfEmpty,
) {
  (map, model) = priced(edits)
  expect listed(map.convert_keys<Natural<Int>>(key => key, if_empty)) == listed(map)
  for bad in model.keys() {
    var calls = List<Int>()
    expect map.convert_keys<Natural<Int>>(key => {
      calls.push(key)
      if key == bad { fail BadKey { key } }
      key
    }, if_empty) fails FunctionFailed(it) and it.failure.key == bad

    expect calls == model.keys().filter(key => key <= bad)
  }
}
