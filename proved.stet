// Laws about several calls. This file is only here for its proofs, and users can't import it.
import ./order { Natural, Order, is_lawful }
import ./rangemap { RangeMapBy }

// The claims ask for a lawful order. These show that the usual ones are.
pub proof fn natural_orders_are_lawful() {
  claim is_lawful<Natural<Int>>() and is_lawful<Natural<u64>>()
  claim is_lawful<Natural<Text>>() and is_lawful<Natural<Moment>>()
}

// Maps that agree at every point have identical segments. This compares the two walks item by item.
pub fn have_same_segments<O: Order, V: Equal + Copy + Owned>(
  a: RangeMapBy<O, V>,
  b: RangeMapBy<O, V>,
) -> Bool {
  claim if is_lawful<O>() and a.agrees_with(b) { result }

  var left = a.segments(), right = b.segments()
  loop {
    invariant if is_lawful<O>() and a.agrees_with(b) {
      every point: O.Key { left.at(point) == right.at(point) }
    }

    match (left.next(), right.next()) {
      (none, none) => return true
      (some(x), some(y)) => {
        if not (ties<O>(x.start, y.start) and ties<O>(x.end, y.end) and x.value == y.value) {
          return false
        }
      }
      else => return false
    }
  }
}

fn ties<O: Order>(a: O.Key, b: O.Key) -> Bool { not O.is_before(a, b) and not O.is_before(b, a) }
