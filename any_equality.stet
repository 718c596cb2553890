// An importer proves the claims again for its own values, and can't release if it needs one that's
// false there. proved.stet only covers values that are `==` just when they're identical, so this
// file proves every call for the other kinds. Users can't import it.
import ./equality { is_consistent }
import ./order { is_lawful }
import ./proved {
  agreeing_maps_have_identical_segments, listed, undo_takes_back_an_update,
  undo_takes_back_an_update_by,
}
import ./rangemap { Order, RangeMapBy }

// A value that says which others it equals, so its `==` keeps no rule at all.
pub type Picky { id: Int, equal_ids: List<Int> }

pub Picky is Equal {
  fn equals(self, other: Self) -> Bool { @equal_ids.has(other.id) }
}

// A value with many spellings. If it has no meaning then it equals nothing, like a NaN.
pub type Spelled { meaning: Int?, spelling: Int }

pub Spelled is Equal {
  fn equals(self, other: Self) -> Bool { @meaning is not none and @meaning == other.meaning }
}

pub fn use_picky_values<O: Order>(
  map: RangeMapBy<O, Picky>,
  start: O.Key,
  end: O.Key,
  value: Picky,
) {
  claim terminates

  make_every_call(map, start, end, value)
}

pub fn use_spelled_values<O: Order>(
  map: RangeMapBy<O, Spelled>,
  start: O.Key,
  end: O.Key,
  value: Spelled,
) {
  claim terminates

  make_every_call(map, start, end, value)
}

// The claims that ask for a consistent `==` do say something about Spelled values.
pub proof fn spelled_values_are_consistent() { claim is_consistent<Spelled>() }

// The claim is only here to have the whole of that law proved for these values.
pub proof fn spelling_never_changes_the_segments<O: Order>(
  a: RangeMapBy<O, Spelled>,
  b: RangeMapBy<O, Spelled>,
) {
  require is_lawful<O>(), a.agrees_with(b)
  claim listed(a).size == listed(b).size

  agreeing_maps_have_identical_segments(a, b)
}

fn make_every_call<O: Order, V: Equal + Copy + Owned>(
  other: RangeMapBy<O, V>,
  start: O.Key,
  end: O.Key,
  value: V,
) {
  var map = RangeMapBy<O, V>.new()
  map.assign(start, end, value)
  map.clear(start, end)
  _ = map.merge(other, (a, b) => a else b)
  map.update(start, end, (_, _, before) => before else value)
  record = map.update_by(other, (_, _, before, theirs) => before else theirs)
  map.undo(record) catch _ {}
  _ = undo_takes_back_an_update(map, start, end, (_, _, before) => before else value)
  _ = undo_takes_back_an_update_by(map, other, (_, _, before, theirs) => before else theirs)
  _ = map.convert_keys<O>(key => if O.is_before(key, start) { end } else { key }) catch _ {}
  _ = map.get(start)
  _ = map.is_empty()
  _ = map == other
  _ = listed(map)
  for _ in map.gaps_in(start, end) {}
}
