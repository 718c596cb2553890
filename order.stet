// How a map orders its keys. The order is part of the map's type, so two maps that are ordered
// differently can't be merged or compared by mistake.

pub trait Order {
  type Key: Copy + Owned

  // This has to be a strict order, as `<` is. Keys of which neither is before the other count as
  // one point, so that if a ties with b, and b with c, then a has to tie with c.
  is_before(a: Self.Key, b: Self.Key) -> Bool uses nothing
}

// The order of a type's own `<`.
pub data Natural<K> {}

pub Natural<K: Ordered + Copy + Owned> is Order {
  fn is_before(a: K, b: K) -> Bool { a < b }
}

// Whether an order keeps the promise above. The claims about maps hold for the orders that do.
pub spec fn is_lawful<O: Order>() -> Bool {
  every a: O.Key {
    every b: O.Key {
      if O.is_before(a, b) {
        not O.is_before(b, a) and every c: O.Key { O.is_before(a, c) or O.is_before(c, b) }
      }
    }
  }
}

// Whether a half-open span holds a point.
pub spec fn is_within<O: Order>(point: O.Key, start: O.Key, end: O.Key) -> Bool {
  not O.is_before(point, start) and O.is_before(point, end)
}
