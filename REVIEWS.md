# Reviews

## 2027-01-06, at e6f32a1
One minor bug. Under a strict order and a consistent `==`, I saw no wrong map, panic or slow call.

### What I tried
All from callers that added the package as a user would.
- A million random steps on maps of 300 points, checked against a plain list: edits, walks, merges,
  `==`, both updates and their records, failing updates, 73,000 undos (21,000 refused) and 25,000
  conversions (1,100 refused). That included the calls that `update` and a conversion make.
- Round trips through a descending order, an order with ties, Text keys and tuple keys.
- Conversions to Moments, infinities, both zeros and NaNs, at the top of u64, with optional values,
  and by a function that reads the map or converts another.
- Times on 250,000, one million and four million segments, for a shift, many ties, all ties, Text
  keys and a refusal at the last key. They grow about linearly. A shift of four million took 0.66 s,
  and a merge 0.71 s.
- Releasing a program that converts to F64 and Text keys under `must not panic` and `must terminate`.

### Bug (minor): my function's failure can be caught as the conversion's refusal
```stet
import local/rangemap { Natural, OutOfOrder, RangeMap }

type Hours = RangeMap<Int, Int>

fn shifted(room: Hours, offsets: Hours) -> Hours {
  room.convert_keys(hour => {
    hour + (offsets.convert_keys<Natural<Int>>(h => h % 24).get(hour) else 0)
  })
}

fn main() {
  var room = Hours.new(), offsets = Hours.new()
  room.assign(9, 11, 1)
  offsets.assign(22, 26, 1)
  _ = shifted(room, offsets) catch OutOfOrder(keys) {
    Console.print("refused at {keys.earlier} and {keys.later}")
  }
}
```
- **Right answer:** the compiler refuses this, or the catch doesn't take the failure for the room's
  refusal. It's the function that failed, and no answer for the room stepped back. The ticket says
  "I can tell it from my own function's failure", and NOTES.md says "the compiler won't let me catch
  that as the refusal".
- **What it did:** it compiles, and prints `refused at 22 and 26`. Neither is a key of the room. The
  compiler does refuse the catch if it's put straight on the `convert_keys` call.

### For the owner to decide
README.md, NOTES.md or the ticket allows each of these, but they could hurt a user. I saw them all.
1. **Rounding loses a booking without warning, and can give its time to someone else.** 540-610 Ann,
   610-650 Bob, 650-720 Ann, converted by `minute / 60`, is just 9-12 Ann. Ties come in other ways
   too. When clocks go back (take 60 from each minute of 60 or more), a booking of 30-90 vanishes.
   So does a 256-byte region at 0xffff_0000_0000_0000 that's converted to F64 keys. Should losing a
   segment be refused unless the caller asks for it?
2. **One NaN answer loses the segments on both sides.** The ticket's room with the answers 1, NaN, 3,
   4, 5 is just 4-5 Ann. With 9, NaN, 1, 2, 3 it succeeds too, though the answers went back. With 1,
   5, NaN, 3, 8 it's refused with the keys 11 and 14, which aren't neighbours, and only after the
   call for 16. Should a NaN answer be refused?
3. **An update that writes a NaN can't be undone at all.** Update 0-5 0.0, 5-9 2.0 by `x / x`. An
   undo straight away is refused at 0, so 5-9 doesn't get its 2.0 back either.
4. **A NaN inside a key erases segments.** With (2, 1)-(2, 2) "a" and (2, 3)-(2, 4) "b", assigning
   (1, 0)-(2, NaN) removes both.
5. **A bad order or equality changes points that weren't edited.** With `a + 10 < b` as the order,
   assign 0-100 "a", 100-200 "b" and then 108-150 "c". The last turns point 92 from "b" to "a". With
   "within 1" as the equality, 50 assignments beside a point took it from 0 to 50.

One more is only a nuisance. A function can't pass on the refusals of two conversions whose old keys
differ in type, such as Int to Text and back. The compiler has it catch one of them.

### What README.md called proved
It said too much in two places, which the next commit corrects.
- **"Any consistent `==`" and "any `==` at all".** Where equal doesn't mean identical, merges, updates
  and conversions are proved only for the functions in any_equality.stet, and none of those fails.
  In a scratch copy I made four slips: a merge and an update each dropped a new NaN, a failed update
  that started on a NaN emptied the map, and a conversion hid a failure at the end of a NaN segment.
  A caller with F64 values saw all four, and `stet prove --thorough` still passed. The committed
  code gives that caller the right answers.
- **"Any strict order".** The proofs also need ties to carry over, which only order.stet said.
  `a + 10 < b` is strict in the usual sense, and gives the wrong answer in 5 above.

## 2027-01-06, a second review, at eb51209
One minor bug, which stops a release. I saw no wrong map, panic, leak or slow call.

### What I tried
Again from callers that added the package, and where the first review didn't look.
- 100,000 random steps of every call against a plain list, for each of 13 pairs of key and value.
  Keys included optionals (none first, and none last), lists, Bools, Chars, empty and non-ASCII
  Texts, and the extremes of u8, i128 and F64. Values included optionals, an empty record, variants,
  Frozens and other range maps.
- The memory of that run, whose merges, updates and conversions often fail. Its peak was 14 MB at
  both 10,000 and 400,000 steps, and valgrind reported nothing in 1,000.
- A map that's updated by itself, assigned its own value, or kept in a record or a Map. Short edits
  there don't copy the map. The compiler refuses an edit during a walk, and an update whose function
  reads the map that's being updated.
- 200,000 updates of a million segments, all undone in reverse (3 s), a sliding window, and 500
  tasks that book and undo on one shared map.
- Releasing some twenty callers under `must not panic`, `must terminate` or both, with 64 KB values,
  functions that keep a count, and Moment, float and custom keys. Most passed, but not those below.

### Bug (minor): some programs that use an update can't be released under a `must` line
```stet
must not panic

import local/rangemap { RangeMap }

type Row = RangeMap<u64, Text>

fn main() {
  var grid = RangeMap<u64, Row>.new()
  grid.update(0, 9, (_, _, row) => {
    var next = row else Row.new()
    next.assign(1, 4, "Ann")
    next
  })

  for s in grid.segments() { Console.print("{s.end - s.start}") }
}
```
- **Right answer:** `stet release` passes, as it does with `List<Text>` for the values, and the
  program prints 9. README.md says that a program with `must not panic` "can use them all", and
  that every call and walk is proved to end.
- **What it did:** `release: FAILED: 2 claims aren't proved`, both inside the package. The search
  reached its limit at updates.stet:60.

Two programs under `must terminate` fail too, with `the claim at deps/local.rangemap/rangemap.stet:36
isn't proved`. Their search reached its limit at proofs/boundary.stet:292.
- README.md's `ByAddress` example, with these lines in place of its print. Without the update, it's
  released.
  ```stet
  memory.update(:at(0), :top, (_, _, v) => v else "user")
  for s in memory.segments() { Console.print(s.value) }
  ```
- A `RangeMap<Moment, Booking>`, where a Booking is a Text and an Int, with an `update_by` that can
  fail, a `for` over its segments and an undo.

The grid and the address program also fail with `--thorough`, run alone. Without their `must` lines,
both are released and print the right answers.

### For the owner to decide
NOTES.md allows both of these, but they could hurt a user. I saw them both.
1. **A repeated undo can take back someone else's booking.** Ann adds a seat on 0-5, and undoes it.
   Someone else then adds a seat on 0-5. Undoing Ann's record again, as a retried request would,
   succeeds and leaves the map empty. README.md shows only a second undo that's refused. Should it
   warn of this?
2. **With an `equals` that compares just an id, an edit to another field is lost or spreads.**
   README.md suggests such an `equals` for speed. Take 9-12 with id 1 and the note "old". After
   assigning 10-11 the same id and a new note, 10 still reads "old". Updating 9-10 in that way gives
   the new note to 11 as well. Its record is empty, so an undo doesn't bring "old" back. Should
   README.md say that the id has to change whenever the rest does?
