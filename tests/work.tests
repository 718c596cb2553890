// The work that test/growth.sh measures, on maps of any size. Each function returns whether its
// answers were right, so that doing nothing can't pass as being quick.
import rangemap { LostSegment, Natural, OutOfOrder, RangeMap }

// A call that should be logarithmic is made this often, whatever the size.
const call_count = 128

type Numbers = RangeMap<Int, Int>

// In `map`, segment n runs from 10n to 10n + 6, and holds n. `shifted` has it 3 further on.
pub data Maps { size: Int, map: Numbers, twin: Numbers, shifted: Numbers }

pub fn Maps.new(size: Int) -> Maps {
  map = numbered(size, 0, n => n)
  Maps { size, map, twin: copy map, shifted: numbered(size, 3, n => n) }
}

fn numbered(size: Int, shift: Int, order: fn(Int) -> Int) -> Numbers {
  var map = Numbers.new()
  for turn in 0..size {
    n = order(turn)
    map.assign(10 * n + shift, 10 * n + shift + 6, n)
  }

  map
}

// The numbers of some segments that are spread evenly over the map.
fn Maps.spread(self, count: Int) -> List<Int> { List.filled_by(count, i => i * @size / count) }

pub fn Maps.is_empty(self) -> Bool { @spread(call_count).all(_ => not @map.is_empty()) }
pub fn Maps.get(self) -> Bool { @spread(call_count).all(n => @map.get(10 * n + 5) == n) }
pub fn Maps.extent(self) -> Bool { @spread(call_count).all(_ => @map.extent()?.start == 0) }

pub fn Maps.first_segment(self) -> Bool {
  @spread(call_count).all(n => @map.segments_in(10 * n, 10 * @size).first()?.value == n)
}

pub fn Maps.first_gap(self) -> Bool {
  @spread(call_count).all(n => @map.gaps_in(10 * n, 10 * @size).first()?.start == 10 * n + 6)
}

// A walk that finds nothing has to stop at the end of its span.
pub fn Maps.walk_over_nothing(self) -> Bool {
  @spread(call_count).all(n => {
    @map.segments_in(10 * n + 6, 10 * n + 10).count() + @map.gaps_in(10 * n, 10 * n + 6).count()
      == 0
  })
}

pub fn Maps.split_segments(edit self) -> Bool {
  for n in @spread(call_count) { @map.assign(10 * n + 2, 10 * n + 4, -1) }
  @map.get(2) == -1 and @map.get(4) == 0
}

pub fn Maps.join_pairs(edit self) -> Bool {
  for n in @spread(call_count) { @map.assign(10 * n + 6, 10 * n + 16, n) }
  @map.segments().first()?.end == 16
}

pub fn Maps.clear_segments(edit self) -> Bool {
  for n in @spread(call_count) { @map.clear(10 * n, 10 * n + 6) }
  @map.get(0) is none
}

// Each of these edits covers 16 segments, whatever the size.
pub fn Maps.cover_runs(edit self) -> Bool {
  for n in @spread(16) { @map.assign(10 * n + 1, 10 * (n + 16), -1) }
  @map.get(0) == 0 and @map.get(159) == -1
}

// These edits cover the map between them, so each touches more segments as it grows.
pub fn Maps.assign_wide_spans(edit self) -> Bool {
  for n in @spread(4) { @map.assign(10 * n, 10 * (n + @size / 4), n) }
  @map.segments().count() == 4
}

pub fn Maps.clear_wide_spans(edit self) -> Bool {
  for n in @spread(4) { @map.clear(10 * n + 1, 10 * (n + @size / 4)) }
  @map.segments().count() == 4
}

pub fn Maps.update_short_spans(edit self) -> Bool {
  @spread(call_count).all(n => {
    @map.update(10 * n + 2, 10 * n + 18, (start, _, _) => -start).entries.size == 4
  })
}

// Changing only the segments leaves entries that don't touch, but they can't cost a search each.
pub fn Maps.update_everything(edit self) -> Bool {
  @map.update(0, 10 * @size, (_, _, n) => (try n) + 1).entries.size == @size
}

// The span is the whole map, but nothing past the failure may be looked at.
pub fn Maps.fail_early(edit self) -> Bool {
  @spread(call_count).all(n => {
    @map.update(10 * n, 10 * @size, (_, _, value) => value else fail Gap {}) catch _ { return true }
    false
  })
}

data Gap {}

// The second map has a short segment at each end of the first.
pub fn Maps.update_by_ends_and_undo(edit self) -> Bool {
  var ends = Numbers.new()
  ends.assign(2, 4, -1)
  ends.assign(10 * @size - 8, 10 * @size - 6, -1)
  @spread(call_count).all(_ => {
    record = @map.update_by(ends, (_, _, _, value) => value)
    @map.undo(record) catch _ { return false }
    record.entries.size == 2
  })
}

pub fn Maps.update_by_one_wide_segment(edit self) -> Bool {
  var wide = Numbers.new()
  wide.assign(0, 10 * @size, 1)
  @map.update_by(wide, (_, _, n, step) => (try n) + step).entries.size == @size
}

// The record's one entry spans all of the map that it's tried on.
pub fn Maps.refuse_wide_undos(edit self) -> Bool {
  var empty = Numbers.new()
  record = empty.update(0, 10 * @size, (_, _, _) => 0)
  @spread(call_count).all(_ => {
    @map.undo(record) catch conflict { return conflict.point == 6 }
    false
  })
}

pub fn Maps.segments(self) -> Bool { @map.segments().count() == @size }
pub fn Maps.gaps(self) -> Bool { @map.gaps_in(0, 10 * @size).count() == @size }
pub fn Maps.compare(self) -> Bool { @map == @twin }

pub fn Maps.merge(self) -> Bool {
  @map.merge(@shifted, (a, b) => a is not none and b is not none).get(3) == true
}

// The result is empty, so the cost of building it can't hide that of reading the two maps.
pub fn Maps.merge_to_nothing(self) -> Bool {
  @map.merge(@twin, (a, b) => if a == b { none } else { a }).is_empty()
}

pub fn Maps.convert(self) -> Bool { @map.convert_keys<Natural<Int>>(key => key + 3).get(18) == 1 }

// The result is empty here too.
pub fn Maps.convert_to_nothing(self) -> Bool {
  @map.convert_keys<Natural<Int>>(_ => 0, :drop).is_empty()
}

// Nothing past the refusal may be looked at.
pub fn Maps.refuse_conversions(self) -> Bool {
  @spread(call_count).all(_ => {
    _ = @map.convert_keys<Natural<Int>>(key => -key) catch OutOfOrder(keys) {
      return keys.later == 6
    }

    false
  })
}

pub fn Maps.refuse_losses(self) -> Bool {
  @spread(call_count).all(_ => {
    _ = @map.convert_keys<Natural<Int>>(_ => 0) catch LostSegment(lost) { return lost.end == 6 }
    false
  })
}

pub fn Maps.fill_upward(self) -> Bool { numbered(@size, 0, n => n).get(10) == 1 }
pub fn Maps.fill_downward(self) -> Bool { numbered(@size, 0, n => @size - 1 - n).get(10) == 1 }

// Alternating between the two ends makes a tree that isn't rebalanced into one long zigzag.
pub fn Maps.fill_inward(self) -> Bool {
  numbered(@size, 0, n => if n % 2 == 0 { n / 2 } else { @size - 1 - n / 2 }).get(10) == 1
}
