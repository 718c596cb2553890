// Edits that depend on what the map holds. Each first asks the user's function, `answer`, about
// every stretch, and keeps what it says as proposals. Only then does it write them. So no answer
// alters a later call, and a failure has nothing to take back.
part of rangemap

// Gives each segment and each gap in a span the value that `answer` returns for it, or leaves a gap
// for none, and returns the record of what changed. It takes logarithmic time, and constant time
// more for each segment that the span touches.
//
// `answer` is called in order, with a stretch's start, end and value. A stretch that crosses an end
// of the span is cut off there. If it fails, so does the update, and the map is as it was.
pub fn RangeMapBy.update<O: Order, V: Equal + Copy + Owned, E>(
  edit self,
  start: O.Key,
  end: O.Key,
  answer: fn(O.Key, O.Key, V?) -> V? fails E,
) -> ignorable Changes<O, V> fails E {
  claim terminates
  claim if fails or not O.is_before(start, end) { identical(self, old self) }
  claim if not O.is_before(start, end) { succeeds and result.entries.is_empty() }
  claim if is_lawful<O>() and is_consistent<V>() and succeeds { @differs_by(old self, result) }
  claim if is_lawful<O>() and is_consistent<V>() and succeeds {
    every point: O.Key {
      if is_within<O>(point, start, end) {
        any low: O.Key {
          any high: O.Key {
            (old self).is_steady_around(point, low, high)
              and not O.is_before(low, start)
              and not O.is_before(end, high)
              and call3(answer, low, high, (old self).at(point)) returns after
              and reads_as(@at(point), after)
          }
        }
      } else {
        reads_as(@at(point), (old self).at(point))
      }
    }
  }

  // It fails only if `answer` does, on what a point of the span reads.
  claim if is_lawful<O>() and fails {
    any low: O.Key {
      any high: O.Key {
        is_within<O>(low, start, end) and call3(answer, low, high, @at(low)) fails
      }
    }
  }

  var proposals = List<Proposal<O.Key, V>>()
  @ask(start, end, edit proposals, answer)
  spec earlier = self
  write(edit @tree, proposals)
  proof update_answers_each_point(earlier, @tree, start, end, proposals, answer)
  Changes { entries: entries_of<O, V>(proposals) }
}

// Updates the points that have a value in another map, and leaves the rest alone. It costs at most
// what `update` does for each of that map's segments, whatever lies between them.
//
// `answer` is called in order, once for each stretch over which neither map changes, with its
// start, its end and the two maps' values. If it fails, so does the update, and the map is as it
// was.
pub fn RangeMapBy.update_by<O: Order, V: Equal + Copy + Owned, W: Equal + Copy + Owned, E>(
  edit self,
  other: RangeMapBy<O, W>,
  answer: fn(O.Key, O.Key, V?, W) -> V? fails E,
) -> ignorable Changes<O, V> fails E {
  claim terminates
  claim if fails { identical(self, old self) }
  claim if is_lawful<O>() and is_consistent<V>() and succeeds { @differs_by(old self, result) }
  claim if is_lawful<O>() and is_consistent<V>() and is_consistent<W>() and succeeds {
    every point: O.Key {
      if other.at(point) is some(theirs) {
        any low: O.Key {
          any high: O.Key {
            (old self).is_steady_around(point, low, high)
              and other.is_steady_around(point, low, high)
              and call4(answer, low, high, (old self).at(point), theirs) returns after
              and reads_as(@at(point), after)
          }
        }
      } else {
        reads_as(@at(point), (old self).at(point))
      }
    }
  }

  // It fails only if `answer` does, on what the two maps read at a point that the other has.
  claim if is_lawful<O>() and is_consistent<W>() and fails {
    any low: O.Key {
      any high: O.Key {
        other.at(low) is some(theirs) and call4(answer, low, high, @at(low), theirs) fails
      }
    }
  }

  proposals = @ask_by(other, answer)
  spec earlier = self
  write(edit @tree, proposals)
  proof update_by_answers_each_point(earlier, @tree, other, proposals, answer)
  Changes { entries: entries_of<O, V>(proposals) }
}

// Whether a point is in the span from `low` to `high`, and all of that span reads as it does.
pub spec fn RangeMapBy.is_steady_around(self, point: O.Key, low: O.Key, high: O.Key) -> Bool {
  is_within<O>(point, low, high) and every other: O.Key {
    if is_within<O>(other, low, high) { identical(@at(other), @at(point)) }
  }
}
