// Laws about several calls. This file is only here for its proofs, and users can't import it.
import ./order { Natural, Order, is_lawful }
import ./rangemap { RangeMapBy }

// The claims ask for a lawful order. These show that the usual ones are.
pub proof fn natural_orders_are_lawful() {
  claim is_lawful<Natural<Int>>() and is_lawful<Natural<u64>>()
  claim is_lawful<Natural<Text>>() and is_lawful<Natural<Moment>>()
}
