// A plain version of a range map, written from the spec: a list with an item for each point.
import rangemap { RangeMap, Segment, Span }

pub const point_count = 24

// With so few points and values, random spans often overlap, touch and join.
pub type Point = Int where 0 <= it <= point_count
pub type Color = red | green | blue
pub type Edit = assign(Point, Point, Color) | clear(Point, Point)

pub type Colors = RangeMap<Int, Color>
pub data Model { points: List<Color?> }

pub fn Model.new() -> Model { Model { points: List.filled_by(point_count, _ => none) } }

pub fn Model.get(self, point: Int) -> Color? {
  if 0 <= point < point_count { @points[point] } else { none }
}

pub fn Model.apply(edit self, change: Edit) {
  match change {
    :assign(start, end, color) => for point in start..end { @points[point] = color }
    :clear(start, end) => for point in start..end { @points[point] = none }
  }
}

pub fn Model.segments_in(self, start: Int, end: Int) -> List<Segment<Int, Color>> {
  var segments = List<Segment<Int, Color>>()
  for point in start..end {
    value = @get(point) else continue
    if point > start and @get(point - 1) == value {
      segments[segments.size - 1].end += 1
    } else {
      segments.push(Segment { start: point, end: point + 1, value })
    }
  }

  segments
}

pub fn Model.gaps_in(self, start: Int, end: Int) -> List<Span<Int>> {
  var gaps = List<Span<Int>>()
  for point in start..end {
    if @get(point) is not none { continue }
    if point > start and @get(point - 1) is none {
      gaps[gaps.size - 1].end += 1
    } else {
      gaps.push(Span { start: point, end: point + 1 })
    }
  }

  gaps
}

// Makes the same edits to a new map and to a new model.
pub fn after_edits(edits: [Edit]) -> (Colors, Model) {
  var map = Colors.new(), model = Model.new()
  for change in edits {
    apply(edit map, change)
    model.apply(change)
  }

  (map, model)
}

pub fn apply(edit map: Colors, change: Edit) {
  match change {
    :assign(start, end, color) => map.assign(start, end, color)
    :clear(start, end) => map.clear(start, end)
  }
}
