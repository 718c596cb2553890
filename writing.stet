// The second half of an update, which writes its proposals into the tree.
//
// What these functions need is a condition of their claims, and not a `proved require`. With one of
// those that names the order, a program that says `must terminate` couldn't be released.
import ./boundary {
  Boundary, always_changes, continue_with, is_ascending, is_canonical, reading, spliced,
  splicing_is_canonical, splicing_is_right, value_after,
}
import ./changes { Change, Proposal, all_touch, are_in_order, covers, holds }
import ./equality { is_consistent, reads_as }
import ./order { Order, is_within }
import ./tree { Tree }

// Whether a tree reads the changes' `after` values, and elsewhere what an earlier one did.
internal spec fn follows<O: Order, V: Equal + Copy + Owned>(
  tree: Tree<O, V>,
  earlier: Tree<O, V>,
  changes: [Change<O.Key, V>],
) -> Bool {
  every point: O.Key {
    (every change in changes {
      if holds<O, V>(change, point) { reads_as(tree.at(point), change.after) }
    }) and (covers<O, V>(changes, point) or reads_as(tree.at(point), earlier.at(point)))
  }
}

// Writes proposals that are in order, and leaves what lies between them alone.
internal fn write<O: Order, V: Equal + Copy + Owned>(
  edit tree: Tree<O, V>,
  proposals: [Proposal<O.Key, V>],
) {
  spec is_canonical_and_in_order =
    is_canonical((old tree).items()) and are_in_order<O, V>(proposals)

  claim if is_canonical_and_in_order { is_canonical(tree.items()) }
  claim if is_canonical_and_in_order and is_consistent<V>() { follows(tree, old tree, proposals) }
  claim if proposals.is_empty() { identical(tree, old tree) }

  var written = 0
  for i, proposal in proposals {
    invariant 0 <= written <= i and (i < proposals.size or written == i)
    invariant if is_canonical_and_in_order {
      is_canonical(tree.items()) and all_touch<O, V>(proposals[written..min(i + 1, proposals.size)])
    }

    invariant if is_canonical_and_in_order and is_consistent<V>() {
      follows(tree, old tree, proposals[..written])
    }

    if proposals.get(i + 1) is some(next) and not O.is_before(proposal.end, next.start) { continue }
    write_run(edit tree, proposals[written..i + 1])
    written = i + 1
  }
}

// Writes proposals that each start where the one before ends. They go in with one splice, as a
// splice for each would take logarithmic time for each.
fn write_run<O: Order, V: Equal + Copy + Owned>(edit tree: Tree<O, V>, run: [Proposal<O.Key, V>]) {
  spec before = (old tree).items()
  spec is_canonical_and_a_run =
    is_canonical(before) and are_in_order<O, V>(run) and all_touch<O, V>(run)

  require run.size > 0

  claim if is_canonical_and_a_run { is_canonical(tree.items()) }
  claim if is_canonical_and_a_run and is_consistent<V>() { follows(tree, old tree, run) }

  start = run[0].start
  end = run[run.size - 1].end
  boundaries = boundaries_of<O, V>(tree.value_before(start), run, tree.value_at(end))
  spec edited = spliced(before, start, end, boundaries)
  proof if is_canonical_and_a_run {
    splicing_is_canonical(before, start, end, boundaries)
    if is_consistent<V>() { splicing_is_right(before, start, end, boundaries) }
  }

  tree.splice(start, end, Tree.of(boundaries))

  // So what the lemmas say of that list is true of the tree.
  prove if is_canonical_and_a_run { identical(tree.items(), edited) }
}

// Returns the boundaries that a run of proposals needs, between points that read `initial` and
// `final`.
fn boundaries_of<O: Order, V: Equal + Copy + Owned>(
  initial: V?,
  run: [Proposal<O.Key, V>],
  final: V?,
) -> List<Boundary<O, V>> {
  spec start = run[0].start
  spec end = run[run.size - 1].end
  spec is_run = are_in_order<O, V>(run) and all_touch<O, V>(run)

  require run.size > 0

  claim if is_run {
    is_ascending(result)
      and always_changes(initial, result)
      and reads_as(value_after(initial, result, result.size), final)
      and every boundary in result {
        not O.is_before(boundary.key, start) and not O.is_before(end, boundary.key)
      }
  }

  claim if is_run {
    every point: O.Key {
      covers<O, V>(run, point) == is_within<O>(point, start, end) and every proposal in run {
        if holds<O, V>(proposal, point) {
          reads_as(reading(initial, result, point), proposal.after)
        }
      }
    }
  }

  var boundaries = List<Boundary<O, V>>()
  for i, proposal in run {
    invariant if is_run {
      is_ascending(boundaries)
        and always_changes(initial, boundaries)
        and every boundary in boundaries {
          i > 0
            and not O.is_before(boundary.key, start)
            and O.is_before(boundary.key, run[i - 1].end)
        }
    }

    invariant if is_run {
      every point: O.Key {
        every j in 0..i {
          if holds<O, V>(run[j], point) {
            reads_as(reading(initial, boundaries, point), run[j].after)
          }
        }
      }
    }

    invariant if is_run and i > 0 {
      every point: O.Key {
        if is_within<O>(point, start, run[i - 1].end) { covers<O, V>(run, point) }
      }
    }

    // This saves an importer a long search.
    prove if is_run {
      every boundary in boundaries { O.is_before(boundary.key, proposal.start) }
    }

    continue_with(initial, edit boundaries, proposal.start, proposal.after)
  }

  continue_with(initial, edit boundaries, run[run.size - 1].end, final)
  boundaries
}
