// A plain version of a range map, written from the spec: a list with an item for each point.
import rangemap { Change, Order, RangeMap, RangeMapBy, Segment, Span }

pub const point_count = 24

// With so few points and values, random spans often overlap, touch and join.
pub type Point = Int where 0 <= it <= point_count
pub type Color = red | green | blue
pub type Edit = assign(Point, Point, Color) | clear(Point, Point)

pub type Colors = RangeMap<Int, Color>
pub data Model { points: List<Color?> }

pub fn Model.new() -> Model { Model { points: List.filled_by(point_count, _ => none) } }

pub fn Model.get(self, point: Int) -> Color? {
  if 0 <= point < point_count { @points[point] } else { none }
}

pub fn Model.apply(edit self, change: Edit) {
  match change {
    :assign(start, end, color) => for point in start..end { @points[point] = color }
    :clear(start, end) => for point in start..end { @points[point] = none }
  }
}

pub fn Model.segments_in(self, start: Int, end: Int) -> List<Segment<Int, Color>> {
  var segments = List<Segment<Int, Color>>()
  for point in start..end {
    value = @get(point) else continue
    if point > start and @get(point - 1) == value {
      segments[segments.size - 1].end += 1
    } else {
      segments.push(Segment { start: point, end: point + 1, value })
    }
  }

  segments
}

pub fn Model.gaps_in(self, start: Int, end: Int) -> List<Span<Int>> {
  var gaps = List<Span<Int>>()
  for point in start..end {
    if @get(point) is not none { continue }
    if point > start and @get(point - 1) is none {
      gaps[gaps.size - 1].end += 1
    } else {
      gaps.push(Span { start: point, end: point + 1 })
    }
  }

  gaps
}

// The segments and the gaps of a span together, in order.
pub fn Model.stretches_in(self, start: Int, end: Int) -> List<Span<Int>> {
  filled = @segments_in(start, end).map(segment => Span { start: segment.start, end: segment.end })
  (filled + @gaps_in(start, end)).sorted_by(span => span.start)
}

// The stretches that have a value in another model, and over which neither changes.
pub fn Model.stretches_under(self, other: Model) -> List<Span<Int>> {
  other.segments_in(0, point_count).flat_map(segment => @stretches_in(segment.start, segment.end))
}

// A table with a result for each pair of colors or absences stands for any function of them.
pub type Results = [Color?; 16]

pub fn look_up(results: Results, a: Color?, b: Color?) -> Color? {
  results[4 * (a.map(color => Int(color)) else 3) + (b.map(color => Int(color)) else 3)]
}

// An answer for each call in turn stands for any function, even one that keeps state.
pub type Answers = [Color?; point_count]

pub fn Model.with_answers(self, stretches: [Span<Int>], answers: Answers) -> Model {
  var updated = copy self
  for call, stretch in stretches {
    for point in stretch.start..stretch.end { updated.points[point] = answers[call] }
  }

  updated
}

// The entries that the record of going from this model to another should have.
pub fn Model.changes_to(self, updated: Model) -> List<Change<Int, Color>> {
  var changes = List<Change<Int, Color>>()
  for point in 0..point_count {
    (before, after) = (@get(point), updated.get(point))
    if before == after { continue }
    if @get(point - 1) == before and updated.get(point - 1) == after {
      changes[changes.size - 1].end += 1
    } else {
      changes.push(Change { start: point, end: point + 1, before, after })
    }
  }

  changes
}

// Undoes the change from one model to another, or returns the first point that stands in the way.
pub fn Model.undo(edit self, before: Model, after: Model) -> Int? {
  var undone = copy self
  for point in 0..point_count {
    if before.get(point) == after.get(point) { continue }
    if @get(point) != after.get(point) { return point }
    undone.points[point] = before.get(point)
  }

  self = undone
  none
}

// The keys at which a segment starts or ends, in order.
pub fn Model.keys(self) -> List<Int> {
  List.filled_by(point_count + 1, key => key).filter(key => @get(key - 1) != @get(key))
}

// Holds each segment's value from its converted start up to its converted end.
pub fn Model.converted(self, convert: fn(Int) -> Int) -> Model {
  var converted = Model.new()
  for it in @segments_in(0, point_count) {
    for point in convert(it.start)..convert(it.end) { converted.points[point] = it.value }
  }

  converted
}

// Makes the same edits to a new map and to a new model.
pub fn after_edits(edits: [Edit]) -> (Colors, Model) {
  var map = Colors.new(), model = Model.new()
  for change in edits {
    apply(edit map, change)
    model.apply(change)
  }

  (map, model)
}

pub fn apply<O: Order of Int>(edit map: RangeMapBy<O, Color>, change: Edit) {
  match change {
    :assign(start, end, color) => map.assign(start, end, color)
    :clear(start, end) => map.clear(start, end)
  }
}
