// What the claims ask of a value's `==`. It needn't mean identical: a Set's ignores order, 0.0
// equals -0.0, a NaN doesn't equal itself, and a user's own `equals` may do anything.

// Whether `==` goes both ways, and two values that equal a third equal each other. Without that,
// there's no saying which neighbours should join.
pub spec fn is_consistent<V: Equal + Copy + Owned>() -> Bool {
  every a: V {
    every b: V {
      if a == b {
        b == a and every c: V {
          if b == c { a == c }
        }
      }
    }
  }
}

// Whether a point reads what it should, or the equal value of a neighbour that it has joined.
pub spec fn reads_as<V: Equal + Copy + Owned>(found: V?, wanted: V?) -> Bool {
  identical(found, wanted) or found == wanted
}
