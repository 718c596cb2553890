// Lemmas about updates.
//
// An importer has to prove every step in the body of an update, for its own types and closures, but
// only the claims that it relies on. So these have conditions in their claims, and no `require`.
// They then cost nothing to a program that only needs an update to end and not to panic.
part of rangemap

// Each point that's written reads the answer for a steady stretch, which is its answer's own span.
proof fn answers_each_point<O: Order, V: Equal + Copy + Owned, E>(
  earlier: RangeMapBy<O, V>,
  tree: Tree<O, V>,
  start: O.Key,
  end: O.Key,
  answers: [Change<O.Key, V>],
  answer: fn(O.Key, O.Key, V?) -> V? fails E,
) {
  claim every change in answers {
    if earlier.reads_befores(answers)
        and follows(tree, earlier.tree, answers)
        and not O.is_before(change.start, start)
        and not O.is_before(end, change.end)
        and call3(answer, change.start, change.end, change.before) returns given
        and identical(given, change.after) {
      every point: O.Key {
        if holds<O, V>(change, point) {
          any low: O.Key {
            any high: O.Key {
              earlier.is_steady_around(point, low, high)
                and not O.is_before(low, start)
                and not O.is_before(end, high)
                and call3(answer, low, high, earlier.at(point)) returns after
                and reads_as(tree.at(point), after)
            }
          }
        }
      }
    }
  }
}

// The same, for an update by another map.
proof fn answers_each_point_under<O: Order, V: Equal + Copy + Owned, W: Equal + Copy + Owned, E>(
  earlier: RangeMapBy<O, V>,
  tree: Tree<O, V>,
  other: RangeMapBy<O, W>,
  answers: [Change<O.Key, V>],
  answer: fn(O.Key, O.Key, V?, W) -> V? fails E,
) {
  claim every change in answers {
    if earlier.reads_befores(answers)
        and follows(tree, earlier.tree, answers)
        and other.at(change.start) is some(first)
        and (every point: O.Key {
          if holds<O, V>(change, point) { identical(other.at(point), some(first)) }
        })
        and call4(answer, change.start, change.end, change.before, first) returns given
        and identical(given, change.after) {
      every point: O.Key {
        if holds<O, V>(change, point) {
          other.at(point) is some(theirs) and any low: O.Key {
            any high: O.Key {
              earlier.is_steady_around(point, low, high)
                and other.is_steady_around(point, low, high)
                and call4(answer, low, high, earlier.at(point), theirs) returns after
                and reads_as(tree.at(point), after)
            }
          }
        }
      }
    }
  }
}
