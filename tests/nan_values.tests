// A NaN value equals nothing, not even itself, so code that compares values can lose one.
import rangemap { FunctionFailed, IfEmpty, Natural, RangeMap }
import ./updates { Refused, listed, map_of }

type Prices = RangeMap<Int, F64>

fn zero_and_two() -> Prices { map_of([(0, 5, 0.0), (5, 9, 2.0)]) }
fn nan_and_one() -> Prices { map_of([(0, 5, 0.0 / 0.0), (5, 9, 1.0)]) }

test "a merge keeps a NaN that its function answers" {
  map = zero_and_two()
  expect listed(map.merge(map, (a, b) => (try a) / (try b))) == ["0-5 NaN", "5-9 1"]
}

test "an update keeps a number that its function turns into a NaN" {
  var map = zero_and_two()
  map.update(0, 9, (_, _, value) => (try value) / (try value))
  expect listed(map) == ["0-5 NaN", "5-9 1"]
}

test "a failed update that starts on a NaN changes nothing" {
  var map = nan_and_one()
  expect map.update(0, 9, (start, end, _) => if start == 0 {
    7.0
  } else {
    fail Refused { start, end }
  }) fails Refused { start: 5, end: 9 }

  expect listed(map) == ["0-5 NaN", "5-9 1"]
}

test "a conversion passes on its function's failure at the end of a NaN" {
  map = nan_and_one()
  var calls = List<Int>()
  expect map.convert_keys<Natural<Int>>(key => {
    calls.push(key)
    if key == 5 { fail Refused { start: key, end: key } }
    key
  }, each(IfEmpty.all)) fails FunctionFailed { failure: Refused { start: 5, end: 5 } }

  expect calls == [0, 5] and listed(map) == ["0-5 NaN", "5-9 1"]
}
