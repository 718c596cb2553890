// The first half of an update, which calls the user's function and changes nothing.
part of rangemap

// Asks about each stretch of a span, for `update`, and adds the proposals to a list.
fn RangeMapBy.ask<O: Order, V: Equal + Copy + Owned, E>(
  self,
  start: O.Key,
  end: O.Key,
  edit proposals: List<Proposal<O.Key, V>>,
  answer: fn(O.Key, O.Key, V?) -> V? fails E,
) fails E {
  spec asked = old proposals
  spec starts_after_asked = are_in_order<O, V>(asked)
    and every proposal in asked { not O.is_before(start, proposal.end) }

  claim if starts_after_asked { are_in_order<O, V>(proposals) }
  claim if starts_after_asked and O.is_before(start, end) {
    every proposal in proposals { not O.is_before(end, proposal.end) }
  }

  claim proposals.size >= asked.size
    and every i, proposal in asked { identical(proposals[i], proposal) }
  claim if not O.is_before(start, end) { succeeds and identical(proposals, asked) }
  claim if is_lawful<O>() and @reads_befores(asked) { @reads_befores(proposals) }
  claim if is_lawful<O>() and succeeds {
    every point: O.Key {
      covers<O, V>(proposals, point)
        == (covers<O, V>(asked, point) or is_within<O>(point, start, end))
    }
  }

  claim if is_lawful<O>() {
    every i in asked.size..proposals.size {
      not O.is_before(proposals[i].start, start)
        and call3(answer, proposals[i].start, proposals[i].end, proposals[i].before) returns after
        and identical(after, proposals[i].after)
    }
  }

  claim if is_lawful<O>() and fails {
    any low: O.Key {
      any high: O.Key {
        is_within<O>(low, start, end) and call3(answer, low, high, @at(low)) fails
      }
    }
  }

  var walk = Walk.new(self, start, end)
  loop {
    decreases walk.steps_left()
    invariant if starts_after_asked {
      are_in_order<O, V>(proposals) and every proposal in proposals {
        (if O.is_before(start, end) { not O.is_before(end, proposal.end) })
          and if walk.rest is some(rest) { not O.is_before(rest.start, proposal.end) }
      }
    }

    invariant if is_lawful<O>() and walk.rest is some(rest) {
      identical(rest.end, end) and not O.is_before(rest.start, start)
    }

    invariant proposals.size >= asked.size
      and every i, proposal in asked { identical(proposals[i], proposal) }
    invariant if not O.is_before(start, end) { walk.rest is none and identical(proposals, asked) }
    invariant if is_lawful<O>() and @reads_befores(asked) { @reads_befores(proposals) }
    invariant if is_lawful<O>() {
      every point: O.Key {
        (if walk.covers(point) { identical(walk.at(point), @at(point)) })
          and (covers<O, V>(proposals, point) or walk.covers(point))
            == (covers<O, V>(asked, point) or is_within<O>(point, start, end))
      }
    }

    invariant if is_lawful<O>() {
      every i in asked.size..proposals.size {
        not O.is_before(proposals[i].start, start)
          and call3(answer, proposals[i].start, proposals[i].end, proposals[i].before) returns after
          and identical(after, proposals[i].after)
      }
    }

    stretch = walk.step() else return
    after = answer(stretch.start, stretch.end, stretch.value)
    proposals.push(Proposal {
      start: stretch.start,
      end: stretch.end,
      before: stretch.value,
      after,
    })
  }
}

// Asks about each stretch that has a value in another map, for `update_by`.
fn RangeMapBy.ask_by<O: Order, V: Equal + Copy + Owned, W: Equal + Copy + Owned, E>(
  self,
  other: RangeMapBy<O, W>,
  answer: fn(O.Key, O.Key, V?, W) -> V? fails E,
) -> List<Proposal<O.Key, V>> fails E {
  claim if is_lawful<O>() and succeeds { are_in_order<O, V>(result) }
  claim if is_lawful<O>() and succeeds { @reads_befores(result) }
  claim if is_lawful<O>() and is_consistent<W>() and succeeds {
    every point: O.Key { covers<O, V>(result, point) == (other.at(point) is not none) }
  }

  claim if is_lawful<O>() and is_consistent<W>() and succeeds {
    every proposal in result {
      other.at(proposal.start) is some(theirs)
        and (every point: O.Key {
          if holds<O, V>(proposal, point) { identical(other.at(point), some(theirs)) }
        })
        and call4(answer, proposal.start, proposal.end, proposal.before, theirs) returns after
        and identical(after, proposal.after)
    }
  }

  claim if is_lawful<O>() and is_consistent<W>() and fails {
    any low: O.Key {
      any high: O.Key {
        other.at(low) is some(theirs) and call4(answer, low, high, @at(low), theirs) fails
      }
    }
  }

  var proposals = List<Proposal<O.Key, V>>()
  var segments = other.segments()
  while segments.next() is some(segment) {
    decreases segments.walk.steps_left()
    invariant if is_lawful<O>() {
      are_in_order<O, V>(proposals) and every proposal in proposals {
        if segments.walk.rest is some(rest) { not O.is_before(rest.start, proposal.end) }
      }
    }

    invariant if is_lawful<O>() and is_consistent<W>() {
      every point: O.Key {
        if covers<O, V>(proposals, point) {
          other.at(point) is not none
        } else {
          identical(segments.at(point), other.at(point))
        }
      }
    }

    // What's left of the walk reads as the whole map does, which saves a long search.
    invariant if is_lawful<O>() and is_consistent<W>() {
      every point: O.Key {
        segments.at(point) is none or identical(segments.at(point), other.at(point))
      }
    }

    invariant if is_lawful<O>() { @reads_befores(proposals) }
    invariant if is_lawful<O>() and is_consistent<W>() {
      every proposal in proposals {
        other.at(proposal.start) is some(theirs)
          and (every point: O.Key {
            if holds<O, V>(proposal, point) { identical(other.at(point), some(theirs)) }
          })
          and call4(answer, proposal.start, proposal.end, proposal.before, theirs) returns after
          and identical(after, proposal.after)
      }
    }

    @ask(segment.start, segment.end, edit proposals, (start, end, value) => {
      answer(start, end, value, segment.value)
    })
  }

  proposals
}

// Whether this map reads the changes' `before` values.
pub spec fn RangeMapBy.reads_befores(self, changes: [Change<O.Key, V>]) -> Bool {
  every change in changes {
    every point: O.Key {
      if holds<O, V>(change, point) { identical(@at(point), change.before) }
    }
  }
}
