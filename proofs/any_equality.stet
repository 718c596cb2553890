// An importer proves the claims again for its own values, and can't release if it needs one that's
// false there. proved.stet only covers values that are `==` just when they're identical, so this
// file proves every call for the other kinds. Users can't import it.
import ../equality { is_consistent }
import ../order { is_lawful }
import ./proved {
  agreeing_maps_have_identical_segments, listed, undo_takes_back_an_update,
  undo_takes_back_an_update_by,
}
import ../rangemap { IfEmpty, Order, RangeMapBy }

// A value that says which others it equals, so its `==` keeps no rule at all.
pub type Picky { id: Int, equal_ids: List<Int> }

pub Picky is Equal {
  fn equals(self, other: Self) -> Bool { @equal_ids.has(other.id) }
}

// A value with many spellings. If it has no meaning then it equals nothing, like a NaN.
pub type Spelled { meaning: Int?, spelling: Int }

pub Spelled is Equal {
  fn equals(self, other: Self) -> Bool { @meaning is not none and @meaning == other.meaning }
}

pub fn use_picky_values<O: Order, P: Order, E>(
  map: RangeMapBy<O, Picky>,
  start: O.Key,
  end: O.Key,
  value: Picky,
  combine: fn(Picky?, Picky?) -> Picky? fails E,
  answer: fn(O.Key, O.Key, Picky?) -> Picky? fails E,
  answer_by: fn(O.Key, O.Key, Picky?, Picky) -> Picky? fails E,
  convert: fn(O.Key) -> P.Key fails E,
  if_empty: IfEmpty,
) {
  claim terminates

  make_every_call<O, Picky, P, E>(
    map, start, end, value, combine, answer, answer_by, convert, if_empty,
  )
}

pub fn use_spelled_values<O: Order, P: Order, E>(
  map: RangeMapBy<O, Spelled>,
  start: O.Key,
  end: O.Key,
  value: Spelled,
  combine: fn(Spelled?, Spelled?) -> Spelled? fails E,
  answer: fn(O.Key, O.Key, Spelled?) -> Spelled? fails E,
  answer_by: fn(O.Key, O.Key, Spelled?, Spelled) -> Spelled? fails E,
  convert: fn(O.Key) -> P.Key fails E,
  if_empty: IfEmpty,
) {
  claim terminates

  make_every_call<O, Spelled, P, E>(
    map, start, end, value, combine, answer, answer_by, convert, if_empty,
  )
}

// The claims that ask for a consistent `==` do say something about Spelled values.
pub proof fn spelled_values_are_consistent() { claim is_consistent<Spelled>() }

// The claim is only here to have the whole of that law proved for these values.
pub proof fn spelling_never_changes_the_segments<O: Order>(
  a: RangeMapBy<O, Spelled>,
  b: RangeMapBy<O, Spelled>,
) {
  require is_lawful<O>(), a.agrees_with(b)
  claim listed(a).size == listed(b).size

  agreeing_maps_have_identical_segments(a, b)
}

// The functions are parameters, so that each call is proved for any that a user could pass.
fn make_every_call<O: Order, V: Equal + Copy + Owned, P: Order, E>(
  other: RangeMapBy<O, V>,
  start: O.Key,
  end: O.Key,
  value: V,
  combine: fn(V?, V?) -> V? fails E,
  answer: fn(O.Key, O.Key, V?) -> V? fails E,
  answer_by: fn(O.Key, O.Key, V?, V) -> V? fails E,
  convert: fn(O.Key) -> P.Key fails E,
  if_empty: IfEmpty,
) {
  var map = RangeMapBy<O, V>.new()
  map.assign(start, end, value)
  map.clear(start, end)
  _ = map.merge(other, combine) catch _ {}
  _ = undo_takes_back_an_update(map, start, end, answer) catch _ {}
  _ = undo_takes_back_an_update_by(map, other, answer_by) catch _ {}
  _ = map.convert_keys<P>(convert, if_empty) catch _ {}
  _ = map.get(start)
  _ = map.is_empty()
  _ = map == other
  _ = listed(map)
  for _ in map.gaps_in(start, end) {}
}
