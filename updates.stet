// Edits that depend on what the map holds. Each first asks for all of its answers, and only then
// writes them. So no answer alters a later call, and a failure has nothing to take back.
part of rangemap

// Gives each segment and each gap in a span the value that `answer` returns for it, or leaves a gap
// for none, and returns the record of what changed. It takes logarithmic time, and constant time
// more for each segment that the span touches.
//
// `answer` is called in order, with a stretch's start, end and value. A stretch that crosses an end
// of the span is cut off there. If it fails, so does the update, and the map is as it was.
pub fn RangeMapBy.update<O: Order, V: Equal + Copy + Owned, E>(
  edit self,
  start: O.Key,
  end: O.Key,
  answer: fn(O.Key, O.Key, V?) -> V? fails E,
) -> ignorable Changes<O, V> fails E {
  claim terminates

  answers = @ask(start, end, answer)
  @write_run(answers)
  Changes.of(answers)
}

// Returns the answer for each stretch of a span, whether or not it changes anything.
fn RangeMapBy.ask<O: Order, V: Equal + Copy + Owned, E>(
  self,
  start: O.Key,
  end: O.Key,
  answer: fn(O.Key, O.Key, V?) -> V? fails E,
) -> List<Change<O.Key, V>> fails E {
  var answers = List<Change<O.Key, V>>(), walk = Walk.new(self, start, end)
  loop {
    decreases walk.steps_left()

    before = walk.cursor.value
    stretch = walk.step() else return answers
    after = answer(stretch.start, stretch.end, before)
    answers.push(Change { start: stretch.start, end: stretch.end, before, after })
  }
}

// Writes answers that each start where the one before ends. They go in with one splice, as an
// `overwrite` for each would take logarithmic time for each.
fn RangeMapBy.write_run(edit self, run: [Change<O.Key, V>]) {
  start = (run.first() else return).start
  end = run[run.size - 1].end

  initial = @tree.value_before(start)
  var boundaries = List<Boundary<O, V>>()
  for change in run {
    continue_with(initial, edit boundaries, change.start, change.after)
  }

  continue_with(initial, edit boundaries, end, @tree.value_at(end))
  @tree.splice(start, end, Tree.of(boundaries))
}
