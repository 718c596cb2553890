// Float keys have no strict order, because of NaN, so the proofs say little about them.
import rangemap { FunctionFailed, IfEmpty, LostSegment, Natural, OutOfOrder, RangeMap, Segment }
import ./helpers { agenda }

const nan: F64 = 0.0 / 0.0

test "a NaN is in no span, and a span with one is empty" {
  var map = RangeMap<F64, Text>.new()
  map.assign(-F64.infinity(), F64.infinity(), "all")
  map.assign(nan, 1.0, "a")
  map.clear(0.0, nan)
  map.update(nan, 1.0, (_, _, _) => "a")
  map.update(0.0, nan, (_, _, _) => "a")
  expect map.get(0.5) == "all" and map.get(nan) is none
}

// Converts the agenda's keys, which are 9, 11, 13, 14 and 16, to these in turn.
fn convert_agenda(new_keys: [F64; 5], if_empty: IfEmpty, edit calls: Int) -> List<Text> {
  converted: RangeMap<F64, Text> = agenda().convert_keys(_ => {
    calls += 1
    new_keys[calls - 1]
  }, if_empty)

  converted.segments().map(it => "{it.start}-{it.end} {it.value}")
}

fn coarse_agenda(new_keys: [F64; 5]) -> List<Text> {
  var calls = 0
  convert_agenda(new_keys, :drop, edit calls)
}

fn refusal(new_keys: [F64; 5], if_empty: IfEmpty) -> Text {
  var calls = 0
  _ = convert_agenda(new_keys, if_empty, edit calls) catch e {
    return match e {
      OutOfOrder(it) => "back {it.earlier}-{it.later} after {calls}"
      LostSegment(it) => "lost {it.start}-{it.end} after {calls}"
      FunctionFailed(_) => "failed"
    }
  }

  "none"
}

test "the two zeros tie, and the infinities are ordinary keys" {
  new_keys = [-F64.infinity(), -0.0, 0.0, 1.0, F64.infinity()]
  expect refusal(new_keys, :refuse) == "lost 11-13 after 3"

  var calls = 0
  coarse: RangeMap<F64, Text> = agenda().convert_keys(_ => {
    calls += 1
    new_keys[calls - 1]
  }, :drop)

  expect calls == 5
  expect coarse.segments().list() == [
    Segment<F64, Text> { start: -F64.infinity(), end: 0.0, value: "Ann" },
    Segment<F64, Text> { start: 1.0, end: F64.infinity(), value: "Ann" },
  ]
}

test "a short segment at a high address is refused, as floats can't tell its ends apart" {
  start: u64 = 0xffff_0000_0000_0000
  end: u64 = 0xffff_0000_0000_0100
  var memory = RangeMap<u64, Text>.new()
  memory.assign(start, end, "io")
  expect memory.convert_keys<Natural<F64>>(key => F64(key)) fails LostSegment(lost)
    and (lost.start, lost.end) == (start, end)
}

test "a segment that starts or ends at a NaN answer is refused" {
  expect refusal([1.0, nan, 3.0, 4.0, 5.0], :refuse) == "lost 9-11 after 2"
  expect refusal([9.0, nan, 1.0, 2.0, 3.0], :refuse) == "lost 9-11 after 2"
  expect refusal([nan, 2.0, 3.0, 4.0, 5.0], :refuse) == "lost 9-11 after 2"
  expect refusal([1.0, 5.0, nan, 3.0, 8.0], :refuse) == "lost 11-13 after 3"
  expect refusal([1.0, 2.0, 3.0, nan, 5.0], :refuse) == "lost 14-16 after 5"
  expect refusal([1.0, 2.0, 3.0, 4.0, nan], :refuse) == "lost 14-16 after 5"
}

test "a step back isn't a lost segment, and the first of the two is the refusal" {
  expect refusal([2.0, 1.0, 3.0, 4.0, 5.0], each(IfEmpty.all)) == "back 9-11 after 2"
  expect refusal([1.0, 1.0, 0.0, 4.0, 5.0], :refuse) == "lost 9-11 after 2"
  expect refusal([1.0, 1.0, 0.0, 4.0, 5.0], :drop) == "back 11-13 after 3"
}

test "a segment that starts or ends at a NaN answer can be dropped" {
  expect coarse_agenda([nan, 2.0, 3.0, 4.0, 5.0]) == ["2-3 Bob", "4-5 Ann"]
  expect coarse_agenda([1.0, nan, 3.0, 4.0, 5.0]) == ["4-5 Ann"]
  expect coarse_agenda([1.0, 2.0, nan, 4.0, 5.0]) == ["1-2 Ann", "4-5 Ann"]
  expect coarse_agenda([1.0, 2.0, nan, 2.0, 5.0]) == ["1-5 Ann"]
  expect coarse_agenda([1.0, 2.0, 3.0, 4.0, nan]) == ["1-2 Ann", "2-3 Bob"]
  expect coarse_agenda([nan; 5]).is_empty()
}

test "a step back that a dropped NaN hides is refused if it would put segments out of order" {
  expect coarse_agenda([1.0, 5.0, nan, 3.0, 8.0]) fails OutOfOrder { earlier: 11, later: 14 }
  expect coarse_agenda([4.0, 5.0, nan, 1.0, 2.0]) fails OutOfOrder { earlier: 11, later: 14 }
  expect coarse_agenda([9.0, nan, 1.0, 2.0, 3.0]) == ["2-3 Ann"]
  expect coarse_agenda([4.0, 5.0, nan, 1.0, 1.0]) == ["4-5 Ann"]
}
