// Edits that depend on what the map holds. Each first asks for all of its answers, and only then
// writes them. So no answer alters a later call, and a failure has nothing to take back.
part of rangemap

// Gives each segment and each gap in a span the value that `answer` returns for it, or leaves a gap
// for none, and returns the record of what changed. It takes logarithmic time, and constant time
// more for each segment that the span touches.
//
// `answer` is called in order, with a stretch's start, end and value. A stretch that crosses an end
// of the span is cut off there. If it fails, so does the update, and the map is as it was.
pub fn RangeMapBy.update<O: Order, V: Equal + Copy + Owned, E>(
  edit self,
  start: O.Key,
  end: O.Key,
  answer: fn(O.Key, O.Key, V?) -> V? fails E,
) -> ignorable Changes<O, V> fails E {
  claim terminates

  var answers = List<Change<O.Key, V>>()
  @ask(start, end, edit answers, answer)
  @write(answers)
  Changes.of(answers)
}

// Updates the points that have a value in another map, and leaves the rest alone. It costs at most
// what `update` does for each of that map's segments, whatever lies between them.
//
// `answer` is called in order, once for each stretch over which neither map changes, with its
// start, its end and the two maps' values. If it fails, so does the update, and the map is as it
// was.
pub fn RangeMapBy.update_by<O: Order, V: Equal + Copy + Owned, W: Equal + Copy + Owned, E>(
  edit self,
  other: RangeMapBy<O, W>,
  answer: fn(O.Key, O.Key, V?, W) -> V? fails E,
) -> ignorable Changes<O, V> fails E {
  claim terminates

  var answers = List<Change<O.Key, V>>()
  for segment in other.segments() {
    @ask(segment.start, segment.end, edit answers, (start, end, value) => {
      answer(start, end, value, segment.value)
    })
  }

  @write(answers)
  Changes.of(answers)
}

// An undo was refused, and this is the first point of its record that doesn't read its `after`.
pub data Conflict<K> { point: K }

// Gives each point of a record its `before` again, and leaves all other points as they are now. It
// takes logarithmic time for each entry.
//
// If any point of the record no longer reads its `after`, it fails, and the map is as it was.
pub fn RangeMapBy.undo(edit self, record: Changes<O, V>) fails Conflict<O.Key> {
  claim terminates

  for change in record.entries {
    if @first_conflict(change) is some(point) { fail Conflict<O.Key> { point } }
  }

  for change in record.entries { @overwrite(change.start, change.end, change.before) }
}

// Returns the first point of a change that doesn't read its `after`. Neighbours always differ, so
// there's no need to look past the first boundary.
fn RangeMapBy.first_conflict(self, change: Change<O.Key, V>) -> O.Key? {
  var walk = Walk.new(self, change.start, change.end)
  if walk.cursor.value != change.after { return change.start }
  _ = walk.step()
  walk.rest?.start
}

// Adds the answer for each stretch of a span to a list, whether or not it changes anything.
fn RangeMapBy.ask<O: Order, V: Equal + Copy + Owned, E>(
  self,
  start: O.Key,
  end: O.Key,
  edit answers: List<Change<O.Key, V>>,
  answer: fn(O.Key, O.Key, V?) -> V? fails E,
) fails E {
  var walk = Walk.new(self, start, end)
  loop {
    decreases walk.steps_left()

    before = walk.cursor.value
    stretch = walk.step() else return
    after = answer(stretch.start, stretch.end, before)
    answers.push(Change { start: stretch.start, end: stretch.end, before, after })
  }
}

// Writes answers that are in order, and leaves what lies between them alone.
fn RangeMapBy.write(edit self, answers: [Change<O.Key, V>]) {
  var written = 0
  for i, answer in answers {
    if answers.get(i + 1) is some(next) and not O.is_before(answer.end, next.start) { continue }
    @write_run(answers[written..i + 1])
    written = i + 1
  }
}

// Writes answers that each start where the one before ends. They go in with one splice, as an
// `overwrite` for each would take logarithmic time for each.
fn RangeMapBy.write_run(edit self, run: [Change<O.Key, V>]) {
  start = (run.first() else return).start
  end = run[run.size - 1].end

  initial = @tree.value_before(start)
  var boundaries = List<Boundary<O, V>>()
  for change in run {
    continue_with(initial, edit boundaries, change.start, change.after)
  }

  continue_with(initial, edit boundaries, end, @tree.value_at(end))
  @tree.splice(start, end, Tree.of(boundaries))
}
