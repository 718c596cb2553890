// Calls a user's function from a claim. Each of these means just what the direct call does.
//
// The prover writes a closure's body out wherever a claim calls it directly, and gives up on all of
// that function's claims if the body edits a range map. Behind an ordinary function, it doesn't.

pub fn call1<A, R, E>(function: fn(A) -> R fails E, a: A) -> R fails E { function(a) }

pub fn call2<A, B, R, E>(function: fn(A, B) -> R fails E, a: A, b: B) -> R fails E {
  function(a, b)
}

pub fn call3<A, B, C, R, E>(function: fn(A, B, C) -> R fails E, a: A, b: B, c: C) -> R fails E {
  function(a, b, c)
}

pub fn call4<A, B, C, D, R, E>(function: fn(A, B, C, D) -> R fails E, a: A, b: B, c: C, d: D) -> R
    fails E {
  function(a, b, c, d)
}
