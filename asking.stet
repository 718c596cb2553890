// The first half of an update, which calls the user's function and changes nothing.
part of rangemap

// Adds the answer for each stretch of a span to a list, whether or not it changes anything.
fn RangeMapBy.ask<O: Order, V: Equal + Copy + Owned, E>(
  self,
  start: O.Key,
  end: O.Key,
  edit answers: List<Change<O.Key, V>>,
  answer: fn(O.Key, O.Key, V?) -> V? fails E,
) fails E {
  spec asked = old answers
  spec is_ready = are_in_order<O, V>(asked)
    and every change in asked { not O.is_before(start, change.end) }

  claim if is_ready { are_in_order<O, V>(answers) }
  claim if is_ready and O.is_before(start, end) {
    every change in answers { not O.is_before(end, change.end) }
  }

  claim answers.size >= asked.size and every i, change in asked { identical(answers[i], change) }
  claim if not O.is_before(start, end) { succeeds and identical(answers, asked) }
  claim if is_lawful<O>() and @reads_befores(asked) { @reads_befores(answers) }
  claim if is_lawful<O>() and succeeds {
    every point: O.Key {
      covers<O, V>(answers, point)
        == (covers<O, V>(asked, point) or is_within<O>(point, start, end))
    }
  }

  claim if is_lawful<O>() {
    every i in asked.size..answers.size {
      not O.is_before(answers[i].start, start)
        and call3(answer, answers[i].start, answers[i].end, answers[i].before) returns after
        and identical(after, answers[i].after)
    }
  }

  claim if is_lawful<O>() and fails {
    any low: O.Key {
      any high: O.Key {
        is_within<O>(low, start, end) and call3(answer, low, high, @at(low)) fails
      }
    }
  }

  var walk = Walk.new(self, start, end)
  loop {
    decreases walk.steps_left()
    invariant if is_ready {
      are_in_order<O, V>(answers) and every change in answers {
        (if O.is_before(start, end) { not O.is_before(end, change.end) })
          and if walk.rest is some(rest) { not O.is_before(rest.start, change.end) }
      }
    }

    invariant if is_lawful<O>() and walk.rest is some(rest) {
      identical(rest.end, end) and not O.is_before(rest.start, start)
    }

    invariant answers.size >= asked.size
      and every i, change in asked { identical(answers[i], change) }
    invariant if not O.is_before(start, end) { walk.rest is none and identical(answers, asked) }
    invariant if is_lawful<O>() and @reads_befores(asked) { @reads_befores(answers) }
    invariant if is_lawful<O>() {
      every point: O.Key {
        (if walk.covers(point) { identical(walk.at(point), @at(point)) })
          and (covers<O, V>(answers, point) or walk.covers(point))
            == (covers<O, V>(asked, point) or is_within<O>(point, start, end))
      }
    }

    invariant if is_lawful<O>() {
      every i in asked.size..answers.size {
        not O.is_before(answers[i].start, start)
          and call3(answer, answers[i].start, answers[i].end, answers[i].before) returns after
          and identical(after, answers[i].after)
      }
    }

    stretch = walk.step() else return
    after = answer(stretch.start, stretch.end, stretch.value)
    answers.push(Change { start: stretch.start, end: stretch.end, before: stretch.value, after })
  }
}

// Returns the answer for each stretch that has a value in another map.
fn RangeMapBy.ask_under<O: Order, V: Equal + Copy + Owned, W: Equal + Copy + Owned, E>(
  self,
  other: RangeMapBy<O, W>,
  answer: fn(O.Key, O.Key, V?, W) -> V? fails E,
) -> List<Change<O.Key, V>> fails E {
  claim if is_lawful<O>() and succeeds { are_in_order<O, V>(result) }
  claim if is_lawful<O>() and succeeds { @reads_befores(result) }
  claim if is_lawful<O>() and is_consistent<W>() and succeeds {
    every point: O.Key { covers<O, V>(result, point) == (other.at(point) is not none) }
  }

  claim if is_lawful<O>() and is_consistent<W>() and succeeds {
    every change in result {
      other.at(change.start) is some(theirs)
        and (every point: O.Key {
          if holds<O, V>(change, point) { identical(other.at(point), some(theirs)) }
        })
        and call4(answer, change.start, change.end, change.before, theirs) returns after
        and identical(after, change.after)
    }
  }

  claim if is_lawful<O>() and is_consistent<W>() and fails {
    any low: O.Key {
      any high: O.Key {
        other.at(low) is some(theirs) and call4(answer, low, high, @at(low), theirs) fails
      }
    }
  }

  var answers = List<Change<O.Key, V>>()
  var segments = other.segments()
  while segments.next() is some(segment) {
    decreases segments.walk.steps_left()
    invariant if is_lawful<O>() {
      are_in_order<O, V>(answers) and every change in answers {
        if segments.walk.rest is some(rest) { not O.is_before(rest.start, change.end) }
      }
    }

    invariant if is_lawful<O>() and is_consistent<W>() {
      every point: O.Key {
        if covers<O, V>(answers, point) {
          other.at(point) is not none
        } else {
          identical(segments.at(point), other.at(point))
        }
      }
    }

    // What's left of the walk reads as the whole map does, which saves a long search.
    invariant if is_lawful<O>() and is_consistent<W>() {
      every point: O.Key {
        segments.at(point) is none or identical(segments.at(point), other.at(point))
      }
    }

    invariant if is_lawful<O>() { @reads_befores(answers) }
    invariant if is_lawful<O>() and is_consistent<W>() {
      every change in answers {
        other.at(change.start) is some(theirs)
          and (every point: O.Key {
            if holds<O, V>(change, point) { identical(other.at(point), some(theirs)) }
          })
          and call4(answer, change.start, change.end, change.before, theirs) returns after
          and identical(after, change.after)
      }
    }

    @ask(segment.start, segment.end, edit answers, (start, end, value) => {
      answer(start, end, value, segment.value)
    })
  }

  answers
}

// Whether this map reads the changes' `before` values.
pub spec fn RangeMapBy.reads_befores(self, changes: [Change<O.Key, V>]) -> Bool {
  every change in changes {
    every point: O.Key {
      if holds<O, V>(change, point) { identical(@at(point), change.before) }
    }
  }
}
