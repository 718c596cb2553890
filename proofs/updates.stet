// Lemmas about updates.
//
// An importer has to prove every step in the body of an update, for its own types and closures, but
// only the claims that it relies on. So these have conditions in their claims, and no `require`.
// They then cost nothing to a program that only needs an update to end and not to panic.
part of rangemap

// Each point that's written reads the answer for a steady stretch, which is its proposal's span.
proof fn update_answers_each_point<O: Order, V: Equal + Copy + Owned, E>(
  earlier: RangeMapBy<O, V>,
  tree: Tree<O, V>,
  start: O.Key,
  end: O.Key,
  proposals: [Proposal<O.Key, V>],
  answer: fn(O.Key, O.Key, V?) -> V? fails E,
) {
  claim every proposal in proposals {
    if earlier.reads_befores(proposals)
        and follows(tree, earlier.tree, proposals)
        and not O.is_before(proposal.start, start)
        and not O.is_before(end, proposal.end)
        and call3(answer, proposal.start, proposal.end, proposal.before) returns given
        and identical(given, proposal.after) {
      every point: O.Key {
        if holds<O, V>(proposal, point) {
          any low: O.Key {
            any high: O.Key {
              earlier.is_steady_around(point, low, high)
                and not O.is_before(low, start)
                and not O.is_before(end, high)
                and call3(answer, low, high, earlier.at(point)) returns after
                and reads_as(tree.at(point), after)
            }
          }
        }
      }
    }
  }
}

// The same, for `update_by`.
proof fn update_by_answers_each_point<O: Order, V: Equal + Copy + Owned, W: Equal + Copy + Owned, E>(
  earlier: RangeMapBy<O, V>,
  tree: Tree<O, V>,
  other: RangeMapBy<O, W>,
  proposals: [Proposal<O.Key, V>],
  answer: fn(O.Key, O.Key, V?, W) -> V? fails E,
) {
  claim every proposal in proposals {
    if earlier.reads_befores(proposals)
        and follows(tree, earlier.tree, proposals)
        and other.at(proposal.start) is some(first)
        and (every point: O.Key {
          if holds<O, V>(proposal, point) { identical(other.at(point), some(first)) }
        })
        and call4(answer, proposal.start, proposal.end, proposal.before, first) returns given
        and identical(given, proposal.after) {
      every point: O.Key {
        if holds<O, V>(proposal, point) {
          other.at(point) is some(theirs) and any low: O.Key {
            any high: O.Key {
              earlier.is_steady_around(point, low, high)
                and other.is_steady_around(point, low, high)
                and call4(answer, low, high, earlier.at(point), theirs) returns after
                and reads_as(tree.at(point), after)
            }
          }
        }
      }
    }
  }
}
