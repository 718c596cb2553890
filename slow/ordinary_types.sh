#!/bin/sh
# Releases one program, which makes every call under both `must` lines, for each of many types of key
# and value. An importer proves the package's claims again for its own types, so a proof that only
# just passes here would fail for some of them. To try only some pairs, give their names.
set -eu
. test/support/importer.sh

# Each line has a name, an order, its key, a key made from the u8 n, a value, and one made from n.
pairs='
numbers   |Natural<Int>       |Int       |Int(n)                     |Int           |Int(n)
texts     |Natural<Text>      |Text      |"{n}"                      |Text          |"{n}"
flags     |Natural<u8>        |u8        |n                          |Bool          |n == 1
prices    |Natural<u32>       |u32       |u32(n)                     |F64           |F64(n)
lists     |Natural<i128>      |i128      |i128(n)                    |List<Text>    |["{n}"]
sets      |Natural<u16>       |u16       |u16(n)                     |Set<u8>       |Set.of([n])
maps      |Natural<i32>       |i32       |i32(n)                     |Map<u8, u8>   |Map.of_pairs([(n, n)])
bookings  |Natural<Moment>    |Moment    |Moment.from_seconds(Int(n))|Booking       |Booking { name: "Ann", seats: n }
variants  |Natural<Duration>  |Duration  |Duration.from_ms(Int(n))   |Address       |:at(u64(n))
tuples    |Natural<(Int, Int)>|(Int, Int)|(0, Int(n))                |(Text, F64)   |("Ann", F64(n))
optionals |Natural<F64>       |F64       |F64(n)                     |List<Int?>    |[some(Int(n)), none]
addresses |ByAddress          |Address   |:at(u64(n))                |Booking       |Booking { name: "Ann", seats: n }
names     |Descending         |Int       |0 - Int(n)                 |Name          |Name { text: "{n}" }
grid      |Natural<u64>       |u64       |u64(n)                     |Row           |row_of(n)
calendars |Natural<Text>      |Text      |"{n}"                      |Row           |row_of(n)
frozen    |Natural<Int>       |Int       |Int(n)                     |Frozen<Booking>|Frozen.of(Booking { name: "Ann", seats: n })
'

write_program() {
  cat <<END
must not panic
must terminate

import local/rangemap { Natural, Order, RangeMapBy }

type Key = $key
type Value = $value
type Spans = RangeMapBy<$order, Value>

fn key(n: u8) -> Key { $key_of }
fn value(n: u8) -> Value { $value_of }

pub type Address = at(u64) | top
pub type Name { text: Text }
pub type Row = RangeMapBy<Natural<u64>, Text>
pub data Booking { name: Text, seats: Int }
pub data ByAddress {}
pub data Descending {}
data Taken { start: Key }

ByAddress is Order {
  fn is_before(a: Address, b: Address) -> Bool {
    match (a, b) {
      (:top, _) => false
      (_, :top) => true
      (:at(x), :at(y)) => x < y
    }
  }
}

Descending is Order {
  fn is_before(a: Int, b: Int) -> Bool { a > b }
}

Name is Equal {
  fn equals(self, other: Self) -> Bool { @text.equals_no_case_ascii(other.text) }
}

pub fn row_of(n: u8) -> Row {
  var row = Row.new()
  row.assign(0, u64(n), "Ann")
  row
}

fn print_segments(title: Str, map: Spans) {
  for segment in map.segments() { Console.print("{title} {segment.value == value(1)}") }
}

fn main() {
  var map = Spans.new(), request = Spans.new()
  map.assign(key(1), key(5), value(1))
  map.clear(key(3), key(5))
  request.assign(key(5), key(7), value(2))

  map.update(key(1), key(4), (_, _, found) => found else value(2))
  print_segments("updated", map)

  record = map.update_by(request, (start, _, found, wanted) => {
    if found is not none { fail Taken { start } }
    wanted
  })

  for gap in map.gaps_in(key(1), key(7)) { Console.print("gap {gap.start == key(4)}") }
  map.undo(record)
  for segment in map.segments_in(key(3), key(9)) { Console.print("undone {segment.end == key(4)}") }

  print_segments("merged", map.merge(request, (under, over) => over else under))
  print_segments("converted", request.convert_keys(point => point))
  Console.print("{map == request} {map.is_empty()} {map.extent() is none} {map.get(key(1)) is none}")
}
END
}

cat > "$projects/expected" <<'END'
updated true
updated false
gap true
undone true
merged true
merged false
merged false
converted false
false false false false
END

report=$projects/report
status=0
while IFS='|' read -r name order key key_of value value_of; do
  [ -n "$name" ] || continue
  case " ${*:-$name} " in *" $name "*) ;; *) continue ;; esac

  if write_program | (release_and_run "$name" && diff -u ../expected printed) > "$report" 2>&1; then
    echo "released: $name"
  else
    cat "$report" >&2
    echo "failed: $name" >&2
    status=1
  fi
done <<END
$(echo "$pairs" | sed 's/ *|/|/g')
END

exit $status
