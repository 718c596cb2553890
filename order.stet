// How a map orders its keys. The order is part of the map's type, so two maps that are ordered
// differently can't be merged or compared by mistake.

pub trait Order {
  type Key: Copy + Owned

  // This has to be a strict order, as `<` is. Keys of which neither is before the other count as
  // one point, so that if a ties with b, and b with c, then a has to tie with c.
  is_before(a: Self.Key, b: Self.Key) -> Bool uses nothing
}

// The order of a type's own `<`.
pub data Natural<K> {}

pub Natural<K: Ordered + Copy + Owned> is Order {
  fn is_before(a: K, b: K) -> Bool { a < b }
}
