# Reviews

## 2027-01-06, at e6f32a1
One minor bug. Under a strict order and a consistent `==`, I saw no wrong map, panic or slow call.

### What I tried
All from callers that added the package as a user would.
- A million random steps on maps of 300 points, checked against a plain list: edits, walks, merges,
  `==`, both updates and their records, failing updates, 73,000 undos (21,000 refused) and 25,000
  conversions (1,100 refused). That included the calls that `update` and a conversion make.
- Round trips through a descending order, an order with ties, Text keys and tuple keys.
- Conversions to Moments, infinities, both zeros and NaNs, at the top of u64, with optional values,
  and by a function that reads the map or converts another.
- Times on 250,000, one million and four million segments, for a shift, many ties, all ties, Text
  keys and a refusal at the last key. They grow about linearly. A shift of four million took 0.66 s,
  and a merge 0.71 s.
- Releasing a program that converts to F64 and Text keys under `must not panic` and `must terminate`.

### Bug (minor): my function's failure can be caught as the conversion's refusal
```stet
import local/rangemap { Natural, OutOfOrder, RangeMap }

type Hours = RangeMap<Int, Int>

fn shifted(room: Hours, offsets: Hours) -> Hours {
  room.convert_keys(hour => {
    hour + (offsets.convert_keys<Natural<Int>>(h => h % 24).get(hour) else 0)
  })
}

fn main() {
  var room = Hours.new(), offsets = Hours.new()
  room.assign(9, 11, 1)
  offsets.assign(22, 26, 1)
  _ = shifted(room, offsets) catch OutOfOrder(keys) {
    Console.print("refused at {keys.earlier} and {keys.later}")
  }
}
```
- **Right answer:** the compiler refuses this, or the catch doesn't take the failure for the room's
  refusal. It's the function that failed, and no answer for the room stepped back. The ticket says
  "I can tell it from my own function's failure", and NOTES.md says "the compiler won't let me catch
  that as the refusal".
- **What it did:** it compiles, and prints `refused at 22 and 26`. Neither is a key of the room. The
  compiler does refuse the catch if it's put straight on the `convert_keys` call.

### For the owner to decide
README.md, NOTES.md or the ticket allows each of these, but they could hurt a user. I saw them all.
1. **Rounding loses a booking without warning, and can give its time to someone else.** 540-610 Ann,
   610-650 Bob, 650-720 Ann, converted by `minute / 60`, is just 9-12 Ann. Ties come in other ways
   too. When clocks go back (take 60 from each minute of 60 or more), a booking of 30-90 vanishes.
   So does a 256-byte region at 0xffff_0000_0000_0000 that's converted to F64 keys. Should losing a
   segment be refused unless the caller asks for it?
2. **One NaN answer loses the segments on both sides.** The ticket's room with the answers 1, NaN, 3,
   4, 5 is just 4-5 Ann. With 9, NaN, 1, 2, 3 it succeeds too, though the answers went back. With 1,
   5, NaN, 3, 8 it's refused with the keys 11 and 14, which aren't neighbours, and only after the
   call for 16. Should a NaN answer be refused?
3. **An update that writes a NaN can't be undone at all.** Update 0-5 0.0, 5-9 2.0 by `x / x`. An
   undo straight away is refused at 0, so 5-9 doesn't get its 2.0 back either.
4. **A NaN inside a key erases segments.** With (2, 1)-(2, 2) "a" and (2, 3)-(2, 4) "b", assigning
   (1, 0)-(2, NaN) removes both.
5. **A bad order or equality changes points that weren't edited.** With `a + 10 < b` as the order,
   assign 0-100 "a", 100-200 "b" and then 108-150 "c". The last turns point 92 from "b" to "a". With
   "within 1" as the equality, 50 assignments beside a point took it from 0 to 50.

One more is only a nuisance. A function can't pass on the refusals of two conversions whose old keys
differ in type, such as Int to Text and back. The compiler has it catch one of them.

### What README.md called proved
It said too much in two places, which the next commit corrects.
- **"Any consistent `==`" and "any `==` at all".** Where equal doesn't mean identical, merges, updates
  and conversions are proved only for the functions in any_equality.stet, and none of those fails.
  In a scratch copy I made four slips: a merge and an update each dropped a new NaN, a failed update
  that started on a NaN emptied the map, and a conversion hid a failure at the end of a NaN segment.
  A caller with F64 values saw all four, and `stet prove --thorough` still passed. The committed
  code gives that caller the right answers.
- **"Any strict order".** The proofs also need ties to carry over, which only order.stet said.
  `a + 10 < b` is strict in the usual sense, and gives the wrong answer in 5 above.
