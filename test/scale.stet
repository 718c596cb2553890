// Runs each call on a map of a million segments, checks the answers, and prints the times. If an
// edit or a lookup took linear time, or a merge quadratic, its stage would take hours. growth.sh
// catches smaller slips, but doesn't count freeing what an edit covers, as these times do.
import random
import rangemap { RangeMap }

const size = 1_000_000
const stage_limit = 60s

type Numbers = RangeMap<Int, Int>

data StageFailed { stage: Text, reason: Text }

// Times some work, which returns whether its answers were right.
fn stage(name: Str, work: fn() -> Bool) {
  start = Clock.monotonic()
  is_right = work()
  elapsed = Clock.monotonic() - start
  Console.print("{name.pad_end(32)}{elapsed.ms()} ms")
  if not is_right { fail StageFailed { stage: name, reason: "a wrong answer" } }
  if elapsed > stage_limit { fail StageFailed { stage: name, reason: "too slow" } }
}

// Segment n runs from 10n to 10n + 6, and holds n.
fn numbered(order: [Int]) -> Numbers {
  var map = Numbers.new()
  for n in order { map.assign(10 * n, 10 * n + 6, n) }
  map
}

data Stopped { at: Int }

fn shifted(key: Int, offset: Int) -> Int { key.checked_add(offset) else fail Stopped { at: key } }

fn time_updates(original: Numbers) {
  rounds = 100_000
  var map = copy original, ends = Numbers.new()
  ends.assign(12, 18, -1)
  ends.assign(10 * size - 18, 10 * size - 12, -2)

  stage("update by two ends, and undo", () => {
    for _ in 0..rounds {
      record = map.update_by(ends, (_, _, _, value) => value)
      if record.entries.size != 4 or map.get(17) != -1 { return false }
      map.undo(record) catch _ { return false }
    }

    map == original
  })

  stage("fail at the second call", () => {
    for round in 0..rounds {
      start = 10 * (round * 7919 % size)
      var refused: Int? = none
      map.update(start, start + 25, (at, _, value) => {
        if value is none { fail Stopped { at } }
        -1
      }) catch e {
        refused = e.at
      }

      if refused != start + 6 { return false }
    }

    map == original
  })

  stage("update everything, and undo", () => {
    record = map.update(0, 10 * size, (_, _, value) => if value is none { -1 } else { none })
    map.undo(record) catch _ { return false }
    record.entries.size == 2 * size and map == original
  })

  stage("update by a million segments", () => {
    record = map.update_by(original, (_, _, _, _) => none)
    record.entries.size == size and map.is_empty()
  })
}

fn main() {
  ascending = List.filled_by(size, n => n)
  var shuffled = copy ascending, rng = random.new(1), map = Numbers.new(), other = Numbers.new()
  rng.shuffle(edit shuffled)

  stage("assign in ascending order", () => {
    map = numbered(ascending)
    map.segments().count() == size
  })

  stage("assign in descending order", () => numbered(ascending.reversed()) == map)
  stage("assign in random order", () => numbered(shuffled) == map)
  stage("look up at random", () => shuffled.all(n => map.get(10 * n + 5) == n))
  stage("walk all the gaps", () => map.gaps_in(0, 10 * size).count() == size)
  stage("find the next gap at random", () => {
    shuffled.all(n => map.gaps_in(10 * n, 10 * size).first()?.start == 10 * n + 6)
  })

  for n in ascending { other.assign(10 * n + 3, 10 * n + 9, 1) }
  stage("merge", () => {
    map.merge(other, (a, b) => (a, b) is (some(_), some(_))).segments().count() == 3 * size
  })

  stage("convert keys, and back", () => {
    moved: Numbers = map.convert_keys(key => shifted(key, 1000)) catch _ { return false }
    back: Numbers = moved.convert_keys(key => shifted(key, -1000)) catch _ { return false }
    moved.get(1015) == 1 and back == map
  })

  stage("convert keys, dropping half", () => {
    coarse: Numbers = map.convert_keys(key => shifted(key, 5) / 20, :drop) catch _ { return false }
    coarse.segments().map(segment => segment.value) == List.filled_by(size / 2, n => 2 * n + 1)
  })

  stage("join into one at random", () => {
    for n in shuffled { other.assign(10 * n, 10 * n + 10, 1) }
    other.segments().count() == 1
  })

  // Block n has the thousand segments from 1000n on. Every other block is cleared.
  var covered = copy map
  stage("cover a thousand at a time", () => {
    for n in shuffled.filter(n => n < size / 1000) {
      (start, end) = (10_000 * n, 10_000 * (n + 1))
      if n % 2 == 0 { covered.assign(start, end, n) } else { covered.clear(start, end) }
    }

    covered.segments().map(segment => segment.value) == List.filled_by(size / 2000, n => 2 * n)
  })

  time_updates(map)
  stage("clear all but the ends at once", () => {
    map.clear(1, 10 * size - 5)
    map.segments().map(segment => segment.value) == [0, size - 1]
  })
}
