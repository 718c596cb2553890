// A map is stored as the keys at which its value changes, in order. A segment runs from one such
// boundary to the next, and so does a gap, so segments can't overlap.
import ./order { Order }

// The points from `key` up to the next boundary read `value`, which is none in a gap.
internal data Boundary<O: Order, V: Copy + Owned> { key: O.Key, value: V? }
