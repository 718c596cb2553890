// Two programs that use the package: one overlays calendars, and one tracks memory permissions.
import rangemap { RangeMap }

// Hours of the day, and what each is booked for.
type Calendar = RangeMap<Int, Text>

fn plan_a_meeting() {
  var ann = Calendar.new(), bob = Calendar.new()
  ann.assign(9, 13, "workshop")
  ann.clear(11, 12)  // This splits the workshop in two.
  bob.assign(10, 11, "dentist")
  bob.assign(15, 17, "interviews")

  busy = ann.merge(bob, (hers, his) => {
    if hers is none { "Bob" } else if his is none { "Ann" } else { "Ann and Bob" }
  })

  for slot in busy.segments() {
    Console.print("{slot.start} to {slot.end}: {slot.value} busy")
  }

  for gap in busy.gaps_in(9, 18) { Console.print("{gap.start} to {gap.end}: both free") }
}

type Access = read_only | writable
type Memory = RangeMap<u64, Access>

fn can_write(memory: Memory, start: u64, end: u64) -> Bool {
  memory.gaps_in(start, end).first() is none
    and memory.segments_in(start, end).all(region => region.value == :writable)
}

fn describe(memory: Memory) -> Text {
  regions = memory.segments().map(it => "{it.start.hex(4)}-{it.end.hex(4)} {it.value}")
  regions.join(", ")
}

fn protect_a_page() {
  var memory = Memory.new()
  memory.assign(0x1000, 0x4000, :writable)
  memory.assign(0x2000, 0x3000, :read_only)
  Console.print(describe(memory))
  Console.print("can write 8 bytes at 1ffc: {can_write(memory, 0x1ffc, 0x2004)}")

  memory.assign(0x2000, 0x3000, :writable)  // The three regions become one again.
  Console.print(describe(memory))
  Console.print("can write 8 bytes at 1ffc: {can_write(memory, 0x1ffc, 0x2004)}")
}

fn main() {
  plan_a_meeting()
  protect_a_page()
}
