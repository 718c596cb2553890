// The iterators over a map's segments and gaps. They borrow the map, so to edit it by what they
// find, first collect that with `list()`.
part of rangemap

pub type Segments<O: Order, V: Equal + Copy + Owned> { walk: Walk<O, V> }

// What a point reads in the segments that are still to come.
pub spec fn Segments.at(self, point: O.Key) -> V? { @walk.at(point) }

pub Segments<O, V> is Iterator {
  fn next(edit self) -> Segment<O.Key, V>? {
    claim terminates
    claim if result is not none { @walk.steps_left() < (old self).walk.steps_left() }

    // The next segment can't start before this one ends.
    claim if is_lawful<O>() and result is some(segment) {
      (old self).walk.rest is some(before)
        and not O.is_before(segment.start, before.start)
        and if @walk.rest is some(rest) { identical(rest.start, segment.end) }
    }

    claim if is_lawful<O>() and result is none {
      every point: O.Key { (old self).at(point) is none and @at(point) is none }
    }

    claim if is_lawful<O>() and result is some(segment) {
      O.is_before(segment.start, segment.end)
        and (if is_consistent<V>() { (old self).at(segment.end) != segment.value })
        and every point: O.Key {
          if O.is_before(point, segment.end) {
            @at(point) is none
              and identical(
                (old self).at(point),
                if O.is_before(point, segment.start) { none } else { some(segment.value) },
              )
          } else {
            identical(@at(point), (old self).at(point))
          }
        }
    }

    loop {
      decreases @walk.steps_left()

      // Skipping a gap only moves the walk forward, so a segment never starts behind it.
      invariant if is_lawful<O>() and @walk.rest is some(rest) {
        (old self).walk.rest is some(before) and not O.is_before(rest.start, before.start)
      }

      invariant if is_lawful<O>() {
        every point: O.Key { identical(@at(point), (old self).at(point)) }
      }

      Stretch { start, end, value: found } = try @walk.step()
      if found is some(value) { return Segment { start, end, value } }
    }
  }
}

pub type Gaps<O: Order, V: Equal + Copy + Owned> { walk: Walk<O, V> }

// Whether a point is in one of the gaps that are still to come.
pub spec fn Gaps.covers(self, point: O.Key) -> Bool { @walk.has_gap_at(point) }

pub Gaps<O, V> is Iterator {
  fn next(edit self) -> Span<O.Key>? {
    claim terminates
    claim if result is not none { @walk.steps_left() < (old self).walk.steps_left() }
    claim if is_lawful<O>() and result is none {
      every point: O.Key { not (old self).covers(point) and not @covers(point) }
    }

    claim if is_lawful<O>() and result is some(gap) {
      O.is_before(gap.start, gap.end)
        and (if is_consistent<V>() { not (old self).covers(gap.end) })
        and every point: O.Key {
          if O.is_before(point, gap.end) {
            not @covers(point) and (old self).covers(point) == not O.is_before(point, gap.start)
          } else {
            @covers(point) == (old self).covers(point)
          }
        }
    }

    @walk.skip_to_gap()
    Stretch { start, end, .. } = try @walk.step()
    Span { start, end }
  }
}

// A segment or a gap, or as much of one as is in a walk's span. Its value is none for a gap.
data Stretch<K, V> { start: K, end: K, value: read V? }

// Cuts a span at each boundary inside it.
type Walk<O: Order, V: Equal + Copy + Owned> {
  cursor: Cursor<O, V>,  // This is at the start of `rest`.
  rest: Span<O.Key>?,    // The part of the span that's still to come, which is never empty.
}
  claim if is_lawful<O>() and @rest is some(rest) {
    O.is_before(rest.start, rest.end)
      and not @cursor.is_ahead(rest.start)
      and is_ascending(@cursor.remaining())
      and always_changes(@cursor.value, @cursor.remaining())
  }

spec fn Walk.covers(self, point: O.Key) -> Bool {
  @rest is some(rest) and is_within<O>(point, rest.start, rest.end)
}

spec fn Walk.steps_left(self) -> Int {
  if @rest is none { 0 } else { @cursor.remaining().size + 1 }
}

spec fn Walk.at(self, point: O.Key) -> V? {
  if @covers(point) { @cursor.at(point) } else { none }
}

spec fn Walk.has_gap_at(self, point: O.Key) -> Bool { @covers(point) and @at(point) is none }

fn Walk.new(map: RangeMapBy<O, V>, start: O.Key, end: O.Key) -> Walk<O, V> {
  from map
  claim if is_lawful<O>() {
    every point: O.Key {
      result.covers(point) == is_within<O>(point, start, end)
        and (if result.covers(point) { identical(result.at(point), map.at(point)) })
    }
  }

  proof if is_lawful<O>() { resumes_at(map.tree.items(), start) }
  rest = if O.is_before(start, end) { some(Span { start, end }) } else { none }
  Walk { cursor: map.tree.cursor_at(start), rest }
}

// Returns the next stretch of the span.
fn Walk.step(edit self) -> Stretch<O.Key, V>? {
  claim (result is none) == (old @rest is none)
  claim if result is none {
    identical(self, old self)
  } else {
    @steps_left() < (old self).steps_left()
  }

  // The stretch is the start of what was to come, and the rest still is.
  claim if result is some(stretch) and old @rest is some(before) {
    identical(stretch.start, before.start)
      and identical(stretch.value, old @cursor.value)
      and if @rest is some(rest) {
        identical(rest.start, stretch.end) and identical(rest.end, before.end)
      } else {
        identical(stretch.end, before.end)
      }
  }

  claim if is_lawful<O>() and result is some(stretch) {
    O.is_before(stretch.start, stretch.end)
      and identical((old self).at(stretch.start), stretch.value)
      and (if is_consistent<V>() and (old self).covers(stretch.end) {
        (old self).at(stretch.end) != stretch.value
      })
      and every point: O.Key {
        if O.is_before(point, stretch.end) {
          not @covers(point)
            and (old self).covers(point) == not O.is_before(point, stretch.start)
            and (if (old self).covers(point) { identical((old self).at(point), stretch.value) })
        } else {
          @covers(point) == (old self).covers(point) and identical(@at(point), (old self).at(point))
        }
      }
  }

  proof @cursor.reads_value_until_next()
  value = @cursor.value
  edit rest = @rest else return none
  if @cursor.next_key() is some(cut) and O.is_before(cut, rest.end) {
    stretch = Stretch<O.Key, V> { start: replace(edit rest.start, cut), end: cut, value }
    _ = @cursor.advance()
    return stretch
  }

  Span { start, end } = try @rest.take()
  Stretch { start, end, value }
}

// Moves past any segments that come next, so that the next step is a gap, if there is one. A single
// loop over steps in `Gaps.next` would do the same, but a long walk took a third longer that way.
fn Walk.skip_to_gap(edit self) {
  claim @rest is none or @cursor.value is none
  claim @steps_left() <= (old self).steps_left()
  claim if is_lawful<O>() {
    every point: O.Key { @has_gap_at(point) == (old self).has_gap_at(point) }
  }

  while @cursor.value is not none {
    decreases @steps_left()

    // Only segments are passed, so every gap is still to come.
    invariant if is_lawful<O>() {
      every point: O.Key { @has_gap_at(point) == (old self).has_gap_at(point) }
    }

    _ = @step() else return
  }
}
