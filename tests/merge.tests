import rangemap { RangeMap }
import ./helpers { BadCall, listed, map_of }
import ./model { Color, Edit, Model, Results, after_edits, look_up, point_count }

test "the function sees each side's value or absence, and points missing from both stay missing" {
  left = map_of<Text>([(0, 10, "a"), (30, 40, "b")])
  right = map_of<Text>([(5, 20, "x")])
  merged = left.merge(right, (a, b) => "{a else "-"}{b else "-"}")
  expect listed(merged) == ["0-5 a-", "5-10 ax", "10-20 -x", "30-40 b-"]
}

test "equal results join, and none leaves a gap" {
  left = map_of<Text>([(0, 10, "a"), (10, 20, "b")])
  right = map_of<Text>([(5, 15, "a")])
  expect listed(left.merge(right, (a, b) => b else a)) == ["0-15 a", "15-20 b"]
  expect listed(left.merge(right, (a, b) => if b is none { a } else { none }))
    == ["0-5 a", "15-20 b"]
}

test "the two maps and the result may each have their own type of value" {
  var sizes = RangeMap<Int, Int>.new()
  sizes.assign(0, 20, 2)
  fits = map_of<Text>([(0, 5, "a"), (5, 10, "abc")])
    .merge(sizes, (name, size) => { (try name).size <= try size })

  expect fits.get(0) == true and fits.get(5) == false and fits.get(10) is none
}

test "the function is called once for each stretch, in order" {
  var calls = List<Text>()
  left = map_of<Text>([(0, 10, "a"), (20, 30, "b")])
  _ = left.merge(map_of<Text>([(0, 10, "x"), (25, 30, "y")]), (a, b) => {
    calls.push("{a else "-"}{b else "-"}")
    true
  })

  expect calls == ["ax", "b-", "by"]
}

data Clash { name: Text }

fn either(a: Text?, b: Text?) -> Text? {
  if a is some(name) and b is not none { fail Clash { name } }
  a else b
}

test "the function's failure stops the merge" {
  left = map_of<Text>([(0, 10, "a")])
  expect listed(left.merge(map_of<Text>([(10, 20, "b")]), either)) == ["0-10 a", "10-20 b"]
  expect left.merge(map_of<Text>([(9, 20, "b")]), either) fails Clash { name: "a" }
}

test "a merge agrees with applying any function at each point" (
  left_edits: List<Edit>,
  right_edits: List<Edit>,
  results: Results,
) {
  (left, left_model) = after_edits(left_edits)
  (right, right_model) = after_edits(right_edits)
  var model = Model.new()
  for point in 0..point_count {
    (a, b) = (left_model.get(point), right_model.get(point))
    if a is not none or b is not none { model.points[point] = look_up(results, a, b) }
  }

  merged = left.merge(right, (a, b) => look_up(results, a, b))
  expect merged.segments().list() == model.segments_in(0, point_count)
  for point in -1..=point_count { expect merged.get(point) == model.get(point) }
}

test "the function sees each stretch in order, up to the one on which it fails" (
  left_edits: List<Edit>,
  right_edits: List<Edit>,
) {
  (left, left_model) = after_edits(left_edits)
  (right, right_model) = after_edits(right_edits)
  var stretches = List.filled_by(point_count, at => (left_model.get(at), right_model.get(at)))
  stretches.dedup()
  stretches.retain(((a, b)) => a is not none or b is not none)

  // In the last round, no call fails.
  for refused in 0..=stretches.size {
    var calls = List<(Color?, Color?)>(), failure: BadCall? = none
    _ = left.merge(right, (a, b) => {
      calls.push((a, b))
      if calls.size > refused { fail BadCall { call: refused } }
      a
    }) catch e {
      failure = e
    }

    expect calls == stretches.first_items(refused + 1)
    expect failure?.call == if refused < stretches.size { some(refused) } else { none }
  }
}

test "the function can return either side's value as it is" {
  var low = RangeMap<Int, Int>.new(), high = RangeMap<Int, Int>.new()
  low.assign(0, 10, 1)
  high.assign(5, 15, 2)
  overlay = low.merge(high, (under, over) => over else under)
  expect overlay.get(4) == 1 and overlay.get(5) == 2 and overlay.get(15) is none
}
