// The iterators over a map's segments and gaps. They borrow the map, so to edit it by what they
// find, first collect that with `list()`.
part of rangemap

pub type Segments<O: Order, V: Equal + Copy + Owned> { walk: Walk<O, V> }

pub Segments<O, V> is Iterator {
  fn next(edit self) -> Segment<O.Key, V>? {
    loop {
      found = @walk.cursor.value
      Span { start, end } = try @walk.step()
      if found is some(value) { return Segment { start, end, value } }
    }
  }
}

pub type Gaps<O: Order, V: Equal + Copy + Owned> { walk: Walk<O, V> }

pub Gaps<O, V> is Iterator {
  fn next(edit self) -> Span<O.Key>? {
    while @walk.cursor.value is not none { _ = try @walk.step() }
    @walk.step()
  }
}

// Cuts a span at each boundary inside it.
type Walk<O: Order, V: Equal + Copy + Owned> {
  cursor: Cursor<O, V>,  // This is at the start of `rest`.
  rest: Span<O.Key>?,    // The part of the span that's still to come, which is never empty.
}

fn Walk.new(tree: Tree<O, V>, start: O.Key, end: O.Key) -> Walk<O, V> {
  from tree

  rest = if O.is_before(start, end) { some(Span { start, end }) } else { none }
  Walk { cursor: tree.cursor_at(start), rest }
}

// Returns the next piece of the span. Its points read what the cursor did before the call.
fn Walk.step(edit self) -> Span<O.Key>? {
  rest = try @rest.take()
  cut = @cursor.next_key() else return rest
  if not O.is_before(cut, rest.end) { return rest }

  piece = Span<O.Key> { start: rest.start, end: cut }
  @rest = Span { start: cut, end: rest.end }
  @cursor.advance()
  piece
}
