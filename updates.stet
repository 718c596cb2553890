// Edits that depend on what the map holds. Each first asks for all of its answers, and only then
// writes them. So no answer alters a later call, and a failure has nothing to take back.
part of rangemap

// The record of what an update changed, which only an update can make. Its entries are in order,
// and cover just the points whose reading changed. Touching entries with equal befores and equal
// afters are one entry.
pub type Changes<O: Order, V: Equal + Copy + Owned> { pub readonly entries: List<Change<O.Key, V>> }
  claim if is_lawful<O>() { are_in_order<O, V>(@entries) and are_fewest<O, V>(@entries) }

pub type Change<K, V> = changes.Change<K, V>

// Gives each segment and each gap in a span the value that `answer` returns for it, or leaves a gap
// for none, and returns the record of what changed. It takes logarithmic time, and constant time
// more for each segment that the span touches.
//
// `answer` is called in order, with a stretch's start, end and value. A stretch that crosses an end
// of the span is cut off there. If it fails, so does the update, and the map is as it was.
pub fn RangeMapBy.update<O: Order, V: Equal + Copy + Owned, E>(
  edit self,
  start: O.Key,
  end: O.Key,
  answer: fn(O.Key, O.Key, V?) -> V? fails E,
) -> ignorable Changes<O, V> fails E {
  claim terminates
  claim if fails or not O.is_before(start, end) { identical(self, old self) }
  claim if not O.is_before(start, end) { succeeds and result.entries.is_empty() }
  claim if is_lawful<O>() and is_consistent<V>() and succeeds { @differs_by(old self, result) }
  claim if is_lawful<O>() and is_consistent<V>() and succeeds {
    every point: O.Key {
      if is_within<O>(point, start, end) {
        any low: O.Key {
          any high: O.Key {
            (old self).is_steady_around(point, low, high)
              and not O.is_before(low, start)
              and not O.is_before(end, high)
              and call3(answer, low, high, (old self).at(point)) returns after
              and reads_as(@at(point), after)
          }
        }
      } else {
        reads_as(@at(point), (old self).at(point))
      }
    }
  }

  // It fails only if `answer` does, on what a point of the span reads.
  claim if is_lawful<O>() and fails {
    any low: O.Key {
      any high: O.Key {
        is_within<O>(low, start, end) and call3(answer, low, high, @at(low)) fails
      }
    }
  }

  var answers = List<Change<O.Key, V>>()
  @ask(start, end, edit answers, answer)
  spec earlier = self
  write(edit @tree, answers)
  proof answers_each_point(earlier, @tree, start, end, answers, answer)
  Changes { entries: entries_of<O, V>(answers) }
}

// Updates the points that have a value in another map, and leaves the rest alone. It costs at most
// what `update` does for each of that map's segments, whatever lies between them.
//
// `answer` is called in order, once for each stretch over which neither map changes, with its
// start, its end and the two maps' values. If it fails, so does the update, and the map is as it
// was.
pub fn RangeMapBy.update_by<O: Order, V: Equal + Copy + Owned, W: Equal + Copy + Owned, E>(
  edit self,
  other: RangeMapBy<O, W>,
  answer: fn(O.Key, O.Key, V?, W) -> V? fails E,
) -> ignorable Changes<O, V> fails E {
  claim terminates
  claim if fails { identical(self, old self) }
  claim if is_lawful<O>() and is_consistent<V>() and succeeds { @differs_by(old self, result) }
  claim if is_lawful<O>() and is_consistent<V>() and is_consistent<W>() and succeeds {
    every point: O.Key {
      if other.at(point) is some(theirs) {
        any low: O.Key {
          any high: O.Key {
            (old self).is_steady_around(point, low, high)
              and other.is_steady_around(point, low, high)
              and call4(answer, low, high, (old self).at(point), theirs) returns after
              and reads_as(@at(point), after)
          }
        }
      } else {
        reads_as(@at(point), (old self).at(point))
      }
    }
  }

  // It fails only if `answer` does, on what the two maps read at a point that the other has.
  claim if is_lawful<O>() and is_consistent<W>() and fails {
    any low: O.Key {
      any high: O.Key {
        other.at(low) is some(theirs) and call4(answer, low, high, @at(low), theirs) fails
      }
    }
  }

  answers = @ask_under(other, answer)
  spec earlier = self
  write(edit @tree, answers)
  proof answers_each_point_under(earlier, @tree, other, answers, answer)
  Changes { entries: entries_of<O, V>(answers) }
}

// An undo was refused, and this is the first point of its record that doesn't read its `after`.
pub data Conflict<K> { point: K }

// Gives each point of a record its `before` again, and leaves all other points as they are now. It
// takes logarithmic time for each entry.
//
// If any point of the record no longer reads its `after`, it fails, and the map is as it was.
pub fn RangeMapBy.undo(edit self, record: Changes<O, V>) fails Conflict<O.Key> {
  claim terminates
  claim if fails { identical(self, old self) }
  claim if record.entries.is_empty() { succeeds and identical(self, old self) }

  // It's refused just when a point is in the way, and names the first.
  claim if is_lawful<O>() and is_consistent<V>() {
    if fails Conflict { point: first } {
      @is_in_the_way(record.entries, first) and every point: O.Key {
        if O.is_before(point, first) { not @is_in_the_way(record.entries, point) }
      }
    } else {
      every point: O.Key { not (old self).is_in_the_way(record.entries, point) }
    }
  }

  claim if is_lawful<O>() and is_consistent<V>() and succeeds { @reverts(old self, record.entries) }

  for i, change in record.entries {
    invariant if is_lawful<O>() and is_consistent<V>() {
      every point: O.Key { not @is_in_the_way(record.entries[..i], point) }
    }

    if @first_conflict(change) is some(point) { fail Conflict<O.Key> { point } }
  }

  for i, change in record.entries {
    invariant if i == 0 { identical(self, old self) }
    invariant if is_lawful<O>() and is_consistent<V>() { @reverts(old self, record.entries[..i]) }

    @overwrite(change.start, change.end, change.before)
  }
}

// Returns the first point of a change that doesn't read its `after`. Neighbours always differ, so
// there's no need to look past the first boundary.
fn RangeMapBy.first_conflict(self, change: Change<O.Key, V>) -> O.Key? {
  claim if is_lawful<O>() and is_consistent<V>() and O.is_before(change.start, change.end) {
    (if result is some(first) { holds<O, V>(change, first) and @at(first) != change.after })
      and every point: O.Key {
        if holds<O, V>(change, point) and @at(point) != change.after {
          result is some(first) and not O.is_before(point, first)
        }
      }
  }

  proof changes_at_next_boundary(@tree.items(), change.start)
  cursor = @tree.cursor_at(change.start)
  if cursor.value != change.after { return change.start }

  // An order that isn't strict can make an entry that's empty, and so has no boundary inside it.
  if not O.is_before(change.start, change.end) { return none }
  next = try cursor.next_key()
  if O.is_before(next, change.end) { next } else { none }
}

// Adds the answer for each stretch of a span to a list, whether or not it changes anything.
fn RangeMapBy.ask<O: Order, V: Equal + Copy + Owned, E>(
  self,
  start: O.Key,
  end: O.Key,
  edit answers: List<Change<O.Key, V>>,
  answer: fn(O.Key, O.Key, V?) -> V? fails E,
) fails E {
  spec asked = old answers
  spec is_ready = are_in_order<O, V>(asked)
    and every change in asked { not O.is_before(start, change.end) }

  claim if is_ready { are_in_order<O, V>(answers) }
  claim if is_ready and O.is_before(start, end) {
    every change in answers { not O.is_before(end, change.end) }
  }

  claim answers.size >= asked.size and every i, change in asked { identical(answers[i], change) }
  claim if not O.is_before(start, end) { succeeds and identical(answers, asked) }
  claim if is_lawful<O>() and @reads_befores(asked) { @reads_befores(answers) }
  claim if is_lawful<O>() and succeeds {
    every point: O.Key {
      covers<O, V>(answers, point)
        == (covers<O, V>(asked, point) or is_within<O>(point, start, end))
    }
  }

  claim if is_lawful<O>() {
    every i in asked.size..answers.size {
      not O.is_before(answers[i].start, start)
        and call3(answer, answers[i].start, answers[i].end, answers[i].before) returns after
        and identical(after, answers[i].after)
    }
  }

  claim if is_lawful<O>() and fails {
    any low: O.Key {
      any high: O.Key {
        is_within<O>(low, start, end) and call3(answer, low, high, @at(low)) fails
      }
    }
  }

  var walk = Walk.new(self, start, end)
  loop {
    decreases walk.steps_left()
    invariant if is_ready {
      are_in_order<O, V>(answers) and every change in answers {
        (if O.is_before(start, end) { not O.is_before(end, change.end) })
          and if walk.rest is some(rest) { not O.is_before(rest.start, change.end) }
      }
    }

    invariant if is_lawful<O>() and walk.rest is some(rest) {
      identical(rest.end, end) and not O.is_before(rest.start, start)
    }

    invariant answers.size >= asked.size
      and every i, change in asked { identical(answers[i], change) }
    invariant if not O.is_before(start, end) { walk.rest is none and identical(answers, asked) }
    invariant if is_lawful<O>() and @reads_befores(asked) { @reads_befores(answers) }
    invariant if is_lawful<O>() {
      every point: O.Key {
        (if walk.covers(point) { identical(walk.at(point), @at(point)) })
          and (covers<O, V>(answers, point) or walk.covers(point))
            == (covers<O, V>(asked, point) or is_within<O>(point, start, end))
      }
    }

    invariant if is_lawful<O>() {
      every i in asked.size..answers.size {
        not O.is_before(answers[i].start, start)
          and call3(answer, answers[i].start, answers[i].end, answers[i].before) returns after
          and identical(after, answers[i].after)
      }
    }

    stretch = walk.step() else return
    after = answer(stretch.start, stretch.end, stretch.value)
    answers.push(Change { start: stretch.start, end: stretch.end, before: stretch.value, after })
  }
}

// Returns the answer for each stretch that has a value in another map.
fn RangeMapBy.ask_under<O: Order, V: Equal + Copy + Owned, W: Equal + Copy + Owned, E>(
  self,
  other: RangeMapBy<O, W>,
  answer: fn(O.Key, O.Key, V?, W) -> V? fails E,
) -> List<Change<O.Key, V>> fails E {
  claim if is_lawful<O>() and succeeds { are_in_order<O, V>(result) }
  claim if is_lawful<O>() and succeeds { @reads_befores(result) }
  claim if is_lawful<O>() and is_consistent<W>() and succeeds {
    every point: O.Key { covers<O, V>(result, point) == (other.at(point) is not none) }
  }

  claim if is_lawful<O>() and is_consistent<W>() and succeeds {
    every change in result {
      other.at(change.start) is some(theirs)
        and (every point: O.Key {
          if holds<O, V>(change, point) { identical(other.at(point), some(theirs)) }
        })
        and call4(answer, change.start, change.end, change.before, theirs) returns after
        and identical(after, change.after)
    }
  }

  claim if is_lawful<O>() and is_consistent<W>() and fails {
    any low: O.Key {
      any high: O.Key {
        other.at(low) is some(theirs) and call4(answer, low, high, @at(low), theirs) fails
      }
    }
  }

  var answers = List<Change<O.Key, V>>()
  var segments = other.segments()
  while segments.next() is some(segment) {
    decreases segments.walk.steps_left()
    invariant if is_lawful<O>() {
      are_in_order<O, V>(answers) and every change in answers {
        if segments.walk.rest is some(rest) { not O.is_before(rest.start, change.end) }
      }
    }

    invariant if is_lawful<O>() and is_consistent<W>() {
      every point: O.Key {
        if covers<O, V>(answers, point) {
          other.at(point) is not none
        } else {
          identical(segments.at(point), other.at(point))
        }
      }
    }

    // What's left of the walk reads as the whole map does, which saves a long search.
    invariant if is_lawful<O>() and is_consistent<W>() {
      every point: O.Key {
        segments.at(point) is none or identical(segments.at(point), other.at(point))
      }
    }

    invariant if is_lawful<O>() { @reads_befores(answers) }
    invariant if is_lawful<O>() and is_consistent<W>() {
      every change in answers {
        other.at(change.start) is some(theirs)
          and (every point: O.Key {
            if holds<O, V>(change, point) { identical(other.at(point), some(theirs)) }
          })
          and call4(answer, change.start, change.end, change.before, theirs) returns after
          and identical(after, change.after)
      }
    }

    @ask(segment.start, segment.end, edit answers, (start, end, value) => {
      answer(start, end, value, segment.value)
    })
  }

  answers
}

// Whether a point is in the span from `low` to `high`, and all of that span reads as it does.
pub spec fn RangeMapBy.is_steady_around(self, point: O.Key, low: O.Key, high: O.Key) -> Bool {
  is_within<O>(point, low, high) and every other: O.Key {
    if is_within<O>(other, low, high) { identical(@at(other), @at(point)) }
  }
}

// Whether this map reads the changes' `before` values.
pub spec fn RangeMapBy.reads_befores(self, changes: [Change<O.Key, V>]) -> Bool {
  every change in changes {
    every point: O.Key {
      if holds<O, V>(change, point) { identical(@at(point), change.before) }
    }
  }
}

// Whether a record covers just the points at which this map differs from an earlier one, and gives
// what each of them read and reads. A NaN that's left alone isn't a difference.
pub spec fn RangeMapBy.differs_by(self, earlier: RangeMapBy<O, V>, record: Changes<O, V>) -> Bool {
  follows(@tree, earlier.tree, record.entries) and every change in record.entries {
    every point: O.Key {
      if holds<O, V>(change, point) {
        reads_as(earlier.at(point), change.before) and earlier.at(point) != @at(point)
      }
    }
  }
}

// Whether a point is in one of the changes, and doesn't read its `after`.
pub spec fn RangeMapBy.is_in_the_way(self, changes: [Change<O.Key, V>], point: O.Key) -> Bool {
  any change in changes { holds<O, V>(change, point) and @at(point) != change.after }
}

// Whether this map reads the changes' `before` values, and elsewhere what an earlier map did.
pub spec fn RangeMapBy.reverts(
  self,
  earlier: RangeMapBy<O, V>,
  changes: [Change<O.Key, V>],
) -> Bool {
  every point: O.Key {
    (every change in changes {
      if holds<O, V>(change, point) { reads_as(@at(point), change.before) }
    }) and (covers<O, V>(changes, point) or reads_as(@at(point), earlier.at(point)))
  }
}
