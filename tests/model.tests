// A plain version of a range map, written from the spec: a list with an item for each point.
import rangemap { RangeMap }

pub const point_count = 24

// With so few points and values, random spans often overlap, touch and join.
pub type Point = Int where 0 <= it <= point_count
pub type Color = red | green | blue
pub type Edit = assign(Point, Point, Color) | clear(Point, Point)

pub type Colors = RangeMap<Int, Color>
pub data Model { points: List<Color?> }

pub fn Model.new() -> Model { Model { points: List.filled_by(point_count, _ => none) } }

pub fn Model.get(self, point: Int) -> Color? {
  if 0 <= point < point_count { @points[point] } else { none }
}

pub fn Model.apply(edit self, change: Edit) {
  match change {
    :assign(start, end, color) => for point in start..end { @points[point] = color }
    :clear(start, end) => for point in start..end { @points[point] = none }
  }
}

pub fn apply(edit map: Colors, change: Edit) {
  match change {
    :assign(start, end, color) => map.assign(start, end, color)
    :clear(start, end) => map.clear(start, end)
  }
}
