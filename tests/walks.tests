import rangemap { RangeMap, Segment, Span }
import ./model { Colors, Edit, Model, after_edits, apply, point_count }

test "a walk is cut off at the ends of its span" {
  var map = RangeMap<Text, Int>.new()
  map.assign("b", "f", 1)
  map.assign("m", "t", 2)
  expect map.segments_in("c", "m").list() == [Segment<Text, Int> { start: "c", end: "f", value: 1 }]
  expect map.gaps_in("a", "h").map(gap => "{gap.start}{gap.end}") == ["ab", "fh"]
}

test "an empty map has no segments, and is one gap" {
  map = Colors.new()
  expect map.segments().count() == 0 and map.extent() is none
  expect map.gaps_in(3, 7).list() == [Span { start: 3, end: 7 }]
}

test "a value that is itself none makes a segment, and not a gap" {
  var map = RangeMap<Int, Int?>.new()
  map.assign(0, 5, none)
  expect not map.is_empty()
  expect map.segments().list() == [Segment<Int, Int?> { start: 0, end: 5, value: none }]
  expect map.gaps_in(0, 9).list() == [Span { start: 5, end: 9 }]
}

test "a walk that has ended stays ended" {
  (map, _) = after_edits([:assign(0, 2, :red), :assign(4, 6, :red), :assign(8, 9, :red)])
  var segments = map.segments_in(1, 3), gaps = map.gaps_in(1, 3)
  expect segments.next() is not none and segments.next() is none and segments.next() is none
  expect gaps.next() is not none and gaps.next() is none and gaps.next() is none
}

test "the segments after each edit are a plain list's runs" (edits: List<Edit>) {
  var map = Colors.new(), model = Model.new()
  for change in edits {
    apply(edit map, change)
    model.apply(change)
    runs = model.segments_in(0, point_count)
    expect map.segments().list() == runs
    expect map.extent()?.start == runs.first()?.start and map.extent()?.end == runs.last()?.end
  }
}

test "every span is walked as in a plain list" (edits: List<Edit>) {
  (map, model) = after_edits(edits)
  for start in -1..=point_count + 1 {
    for end in -1..=point_count + 1 {
      expect map.segments_in(start, end).list() == model.segments_in(start, end)
      expect map.gaps_in(start, end).list() == model.gaps_in(start, end)
    }
  }
}
