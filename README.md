# rangemap
This Stet package keeps values over spans of keys, such as who has booked a room for which hours, or which addresses of a memory can be written. The keys can be of any ordered type.

Assigning or clearing a span splits whatever it overlaps, and touching segments with equal values join. So maps that agree at every point have identical segments, whatever edits made them. That is proved, as are the answers of the other calls, while their speed is only tested. [What's proved](#whats-proved) gives the conditions and the limits.

## A first program
This program books a room, lays some repairs over the bookings, and finds the free hours. In your own project, run `stet add PATH_TO_THIS_FOLDER local/rangemap`. Then save the program as src/main.stet, and run `stet run src/main.stet`. Its comments show what it prints.

```stet
import local/rangemap { RangeMap }

fn main() {
  var room = RangeMap<Int, Text>.new()
  room.assign(9, 12, "Ann")
  room.assign(12, 15, "Ann")  // This joins the first booking.
  room.assign(11, 13, "Bob")  // This splits it.
  Console.print(room.get(12) else "free")  // Bob

  var repairs = RangeMap<Int, Text>.new()
  repairs.assign(14, 16, "closed")
  day = room.merge(repairs, (booking, repair) => repair else booking)

  // 9-11 Ann, 11-13 Bob, 13-14 Ann, 14-16 closed
  for slot in day.segments() { Console.print("{slot.start}-{slot.end} {slot.value}") }

  // 8-9 free, 16-18 free
  for gap in day.gaps_in(8, 18) { Console.print("{gap.start}-{gap.end} free") }
}
```

For a longer example, see demo/main.stet, which overlays two calendars and tracks memory permissions.

## Calls
A span has its start but not its end, and is empty unless its start is before its end. Here n is the number of segments, and k is how many of them the span touches. The times count a copy or a comparison of a key or a value as one step. So put a large value in a `Frozen`, whose copies are quick to make and to compare. Two that were made separately, or that hold floats, are still compared in full, unless your own `equals` compares something small, such as an id.

**If your `equals` compares just an id, the id has to change whenever the rest does.** Otherwise the map takes the old value and the new one for the same, so an edit can be lost, or spread to its neighbours. Say that 9-12 holds a booking, and you change its note but not its id. Assigning it to 10-11 leaves the old note there, and assigning it to 9-10 gives the new note to all of 9-12. An update's record doesn't list such an edit, so an undo won't take it back.

| Call | What it does | Time |
|-|-|-|
| `assign(start, end, value)` | Gives the value to every point of the span | log n + k |
| `clear(start, end)` | Leaves the span's points with no value | log n + k |
| `update(start, end, answer)` | Gives each segment and each gap in the span what `answer(start, end, value)` returns, and returns a record | log n + k |
| `a.update_by(b, answer)` | Gives each stretch that has a value in b what `answer(start, end, a's value, b's value)` returns, and returns a record | log n + k for each of b's segments |
| `undo(record)` | Takes an update back, or fails with `Conflict { point }` | log n for each entry |
| `get(point)` | Returns the value at a point, or none | log n |
| `segments()` | Walks every `Segment { start, end, value }`, in order | n |
| `segments_in(start, end)` | Walks the segments within a span, cut off at its ends | log n + k |
| `gaps_in(start, end)` | Walks each `Span { start, end }` within a span that has no value | log n + k |
| `a.merge(b, combine)` | Returns a map that reads `combine(a.get(point), b.get(point))` at each point. Points missing from both stay missing | n of both |
| `convert_keys(convert)` | Returns a map whose segments start and end at what `convert(key)` returns, or fails with `OutOfOrder { earlier, later }`, `LostSegment { start, end }` or `FunctionFailed { failure }` | n |
| `convert_keys(convert, if_empty: :drop)` | Does the same, but leaves out each segment that would become empty | n |
| `a == b` | Says whether two maps agree at every point | n of both |
| `extent()` | Returns the smallest span that holds every segment, or none | log n |
| `is_empty()` | Says whether no point has a value | 1 |

Walks are lazy, so `gaps_in(start, end).first()` stops at the first gap. They borrow the map, so collect one with `list()` before you edit by what it found.

In a merge, the two maps and the result may each have their own type of value. `combine` returns none to leave a gap, and if it fails, so does the merge. It's called in order, once for each stretch over which neither map changes.

## Updates and undos
An update edits a map by what it holds, all or nothing.

```stet
import local/rangemap { RangeMap }

data Full { start: Int, end: Int }

// Takes the seats that a request asks for, but only if all of its days have room.
fn book(edit taken: RangeMap<Int, Int>, request: RangeMap<Int, Int>) {
  taken.update_by(request, (start, end, seats, wanted) => {
    total = (seats else 0) + wanted
    if total > 3 { fail Full { start, end } }
    total
  })
}

fn main() {
  var taken = RangeMap<Int, Int>.new(), request = RangeMap<Int, Int>.new()
  taken.assign(4, 6, 3)
  request.assign(2, 8, 1)
  book(edit taken, request) catch full { Console.print("{full.start}-{full.end} is full") }  // 4-6
  Console.print("{taken.get(2) else 0} taken")  // 0, though 2-4 had room

  var memory = RangeMap<Int, Text>.new()
  memory.assign(0, 10, "r")
  memory.assign(10, 20, "rw")

  // This drops the write permission. `try` returns none for a gap, so that stays a gap.
  record = memory.update(5, 30, (_, _, access) => (try access).replace("w", ""))

  // 10-20: rw -> r
  for it in record.entries {
    Console.print("{it.start}-{it.end}: {it.before else "none"} -> {it.after else "none"}")
  }

  memory.undo(record)
  Console.print(memory.get(15) else "unmapped")  // rw
  memory.undo(record) catch conflict { Console.print("{conflict.point} has changed") }  // 10
}
```

`answer` is called in order, and sees the map as it was before the update. `update` calls it once for each segment and each gap, cut off at the span's ends. `update_by` calls it once for each stretch that has a value in the second map and over which neither map changes. It returns none to leave a gap. If it fails, it isn't called again, the update fails in the same way, and the map is as it was.

You can keep the record or ignore it, but only an update can make one. Its type is `Changes<Natural<K>, V>` for a `RangeMap<K, V>`, and `Changes<O, V>` for a `RangeMapBy<O, V>`. Its `entries` are each a `Change { start, end, before, after }`, in order, with none for a gap. They cover just the points whose reading changed, and touching entries with equal befores and equal afters are one.

`undo` gives each point of the record its `before` again, and leaves all other points as they are now. If any of them no longer reads its `after`, it changes nothing, and fails with the first such point. A NaN equals nothing, so one that an update covers counts as changed, and a record with one as an `after` is refused.

**A record isn't used up, so a repeated undo can take back someone else's booking.** An undo asks only what the record's points read now, on whichever map you give it to. Say that Ann takes a seat on 0-5 and undoes that, and Bob then takes a seat on 0-5. Those points read her record's `after` again, so undoing it a second time succeeds, and frees Bob's seat. If a request can be retried, discard its record as soon as you've undone it.

## Converting keys
`convert_keys` makes a new map by passing each segment's start and end through your function. The old map is left as it was.

```stet
import local/rangemap { LostSegment, Natural, OutOfOrder, RangeMap }

fn main() {
  var room = RangeMap<Int, Text>.new()
  room.assign(9, 11, "Ann")
  room.assign(11, 13, "Bob")
  minutes: RangeMap<Int, Text> = room.convert_keys(hour => hour * 60)

  // 540-660 Ann, 660-780 Bob
  for slot in minutes.segments() { Console.print("{slot.start}-{slot.end} {slot.value}") }

  _ = room.convert_keys<Natural<Int>>(hour => hour % 12) catch OutOfOrder(keys) {
    Console.print("{keys.later} would come before {keys.earlier}")  // 13 and 11
  }

  _ = room.convert_keys<Natural<Int>>(hour => hour / 5) catch LostSegment(lost) {
    Console.print("{lost.start}-{lost.end} would be lost")  // 11-13
  }

  coarse: RangeMap<Int, Text> = room.convert_keys(hour => hour / 5, if_empty: :drop)
  for slot in coarse.segments() { Console.print("{slot.start}-{slot.end} {slot.value}") }  // 1-2 Ann
}
```

The new map may have its own type of key and its own order. So give its type, as for `minutes`, or name its order in the call, where `Natural<K>` is that of a `RangeMap<K, V>`.

The function is called in order, once for each key at which a segment starts or ends. If it fails, the conversion fails with `FunctionFailed`, which holds that failure. If an answer comes before the previous one in the new order, the conversion fails with `OutOfOrder`, which has those two old keys. If a segment's answers tie, or either is a NaN, its span would be empty, and the conversion fails with `LostSegment`, which has its old start and end. After any of these, the function isn't called again. A gap may shrink to nothing, and equal segments that come to touch join.

For a coarse map, pass `if_empty: :drop`. A segment that would become empty is then left out, so **its points may go to a neighbour,** and one NaN answer drops the segments on both sides of it. A step back is still refused.

Your function's failure is wrapped so that it's never taken for a refusal, even if it is another conversion's.

```stet
import local/rangemap { FunctionFailed, RangeMap }

data TooLate { hour: Int }

fn main() {
  var room = RangeMap<Int, Text>.new()
  room.assign(9, 25, "Ann")
  minutes: RangeMap<Int, Text> = room.convert_keys(hour => {
    if hour > 24 { fail TooLate { hour } }
    hour * 60
  }) catch FunctionFailed(it) {
    Console.print("{it.failure.hour} is too late")  // 25
    return
  }

  Console.print(minutes.get(540) else "free")
}
```

To pass your function's failure on as it is, write `catch FunctionFailed(it) { fail it.failure }` after the call. You need that inside another conversion's function, and where you pass on the failures of two conversions whose functions fail differently. The compiler counts `FunctionFailed` even if your function can't fail, so a `match` needs an arm for it, and a function that lists its failures needs that `catch`.

## Your own order and equality
`RangeMap<K, V>` orders its keys by `<`. For any other order, give a type a line for `Order`, and use `RangeMapBy`, which has the same calls. The order has to be strict, like `<` and unlike `<=`. Keys tie if neither is before the other, and are then one point. So "strict" here also means that if a ties with b, and b with c, then a ties with c. "More than 10 before" doesn't keep that rule, and lets an edit change points outside its span.

**A key that holds a NaN has no strict order,** and isn't refused. The tuple (2, NaN) ties with every (2, x), so an edit that starts or ends there can change the wrong segments without warning. Keep NaNs out of your keys.

No span holds the greatest key of a type, as nothing comes after it to be the end. To cover all 64 bits of an address, use i128 keys, or add a key of your own:

```stet
import local/rangemap { Order, RangeMapBy }

type Address = at(u64) | top
data ByAddress {}

ByAddress is Order {
  fn is_before(a: Address, b: Address) -> Bool {
    match (a, b) {
      (:top, _) => false
      (_, :top) => true
      (:at(x), :at(y)) => x < y
    }
  }
}

fn main() {
  var memory = RangeMapBy<ByAddress, Text>.new()
  memory.assign(:at(0xffff_0000_0000_0000), :top, "kernel")
  Console.print(memory.get(:at(u64.max_value())) else "unmapped")  // kernel
}
```

Values join if they're `==`. To decide that yourself, give your value's type a line such as `Name is Equal { fn equals(self, other: Self) -> Bool { … } }`. It has to be consistent: if `a == b` then `b == a`, and if also `b == c` then `a == c`. "Within 0.1" isn't, and lets a point that you never edit drift to any value, so round such values before you assign them.

## What's proved
It's proved that the calls give the right maps and answers, so long as your order is strict and your `==` is consistent, as described above. Even if they aren't, it's proved that no call panics or hangs, and that a failed update or a refused undo changes nothing.

Speed is only tested. So are the answers for float keys, and when and how often your function is called. The rest of this page gives the details.

### If your order is strict and your `==` is consistent
Where neighbours join, a point may read an equal value in place of its own, such as 0.0 for -0.0.

**Edits.** After `assign` or `clear`, `get` reads the new value, or none, inside the span, and reads as before everywhere else. An empty span changes nothing.

**Equal maps.** Maps that agree at every point list identical segments, judged by your order and your `==`. Two maps are `==` just when they agree at every point. A map that holds a NaN agrees with no map, not even itself.

**Walks.** A walk yields exactly the segments or the gaps in its span, in order. None is empty, and none is cut in two. `extent` is the smallest span that holds every segment, and `is_empty` is true just when no point has a value.

**Merges.** A merged map reads, at each point, your function's answer for what the two maps read there. Points missing from both stay missing. A merge fails only if your function fails on what's read at a point that either map has.

**Updates.** Each point that an update covers reads your function's answer for a stretch that holds the point, given what that stretch read before. Every other point reads as before. An update fails only if your function fails on what's read at a point that it covers.

**Records.** A record lists just the points that changed, with what they read before and after. Its entries are in order, and none is empty or could join the next.

**Undos.** An undo is refused just when a point of its record doesn't read its `after`, and it names the first. Otherwise those points read their `before`, and all others read as they did. Straight after an update, an undo succeeds and gives back an equal map, unless the map held a NaN before or after the update.

**Converted maps.** A converted map holds each segment's value from its converted start up to its converted end, and nothing anywhere else. Unless you ask to drop segments, none is lost: whatever a point read, some point of the new map reads. All that's proved of other maps holds for it too.

**Failed conversions.** A conversion succeeds just when your function succeeds on each key, no answer comes before the previous one, and no segment becomes empty unless it may be dropped. A refusal names two neighbouring keys whose answers step back, or a segment whose answers tie. Any other failure is a `FunctionFailed`, which holds what your function failed with on one of the keys.

### Whatever your order and your `==` are
These only suppose that your own order, equality and function return.

**A failure changes nothing.** An update that fails, or an undo that's refused, leaves the map exactly as it was. An update of an empty span, or an undo of an empty record, succeeds and changes nothing. A conversion never changes the old map, since the compiler only lets it read that map.

**No segment becomes empty unnoticed.** If a conversion succeeds and wasn't asked to drop segments, each one's converted start is before its converted end. That covers NaN answers.

**Nothing hangs or panics.** Every call and every walk comes to an end, and none panics or runs out of stack. So a program or a package that says `must not panic` can use them all, within the limit on releases below. A function's own `claim never panics` has to add `except ["deep recursion"]`.

Memory can still run out. A release lists `out_of_memory` as a risk, but this package only calls that for a tree of 2⁶⁴ nodes or more.

**The tree stays balanced.** Its height is at most about 2 log₂ of its size. That's all that's proved about cost.

### Where the proofs stop
**Your order and `==`.** The natural orders of Int, i128, u64, u32, u16, Text and Moment are proved to be strict, and the `==` of Int, Text and F64 to be consistent. Nothing checks any other, and a bad one gives wrong answers without warning. Float keys have no strict order, because of NaN, so what needs one isn't proved for them.

**Your function.** What's proved about its answers and failures is for a function whose answer depends only on its arguments.

**Your values.** Every call is proved for any values that are equal just when they're identical, as Ints and Texts are. Other values, such as floats, Sets and those with your own `equals`, have two stand-ins in the proofs. One has many spellings and may equal nothing, like a NaN, and the other's `==` keeps no rule at all. Both are proved for every such function, even one that fails.

**Your release.** Under `must not panic` or `must terminate`, a release proves the claims that it needs again, for your own types and functions. The first release can take a minute or two. The search has a limit, so a kind of key or value that hasn't been tried could fail. One is known to: **a map of maps of maps can't be released under either line.** It can without them.

## What's only tested
**The times in the table.** Each call's work is counted at 2⁸ and 2¹⁶ segments, and may grow at most a tenth more than the table allows. That count leaves out freeing what an edit covers, so the calls are also timed on a million segments. There, an edit or a lookup at a random place took about 1.5 µs, and an update by two short segments and its undo about 5 µs together. Merging two such maps took about 0.25 s, and converting one map's keys a little less.

**The calls of your function.** Only tests check when and how often a merge, an update or a conversion calls it, and that each stops at the first failure and passes that on. They check that an update asks about each stretch whole, and not in pieces, and that a conversion is refused at the first step back or lost segment.

**Floats.** The answers for float keys and for real NaN values are tested. So is that a record lists a NaN which an update covers and leaves in place.

**Keys.** It's only tested that `RangeMap` orders its keys by `<`, and not by some other strict order. A conversion's proof is about the segments as they're stored, and it's only tested that those start and end where a walk shows.

**What the compiler refuses.** Tests check that a program doesn't compile if it makes or alters a record, or if one conversion's function passes on all of another's failures.

**Releases.** A program that makes every call is released under both `must` lines for sixteen kinds of key and value, which include records, variants, lists, floats, Sets and other range maps.

The tests also run this page's examples, and compare edits, lookups, walks, merges, updates, undos and conversions with a plain list of points.

## Working on the package
`stet prove` proves the claims, and `stet test --scripts` runs the tests in tests/ and the scripts in test/. The releases take some minutes, so they're in slow/, which those commands leave out. AGENTS.md says what each folder holds, and NOTES.md has the rules that a change has to keep.
