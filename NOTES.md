# Notes

## Open questions about the spec
None.

## Rules that must always hold
1. After I assign or clear a span, the points inside it read what I put there, and all others read
   as before. An empty span changes nothing.
2. Two maps that agree at every point have identical segments, however I made them.
3. A walk shows me exactly what's in my span, in order: no segment or gap is missed, made up, empty
   or cut in two.
4. A merged map reads, at each point, what my function makes of the two sides there. A point that's
   missing from both stays missing.
5. No order of edits makes the map slow. A lookup is logarithmic, an assignment or an update of a
   span adds a cost for each segment that it touches, and a merge or a conversion of keys is linear.
   An update by another map costs at most that of a span for each of that map's segments, and an
   undo is logarithmic for each entry. A failure or a refusal costs no more.
6. No call panics or hangs, unless memory runs out or my own order, equality or function does.
7. After an update, each point that it covers reads what my function answered there, and all others
   read as before. My function is asked about the map as it was before the update.
8. An update that fails, or an undo that's refused, changes nothing.
9. A record lists exactly what changed, and undoing it straight away gives back a map equal to the
   one I had, NaN values apart. Only an update can make a record.
10. An undo never overwrites a point that no longer reads its "after", and leaves alone every point
    that isn't in its record.
11. A converted map holds each segment's value from its converted start up to its converted end, and
    holds nothing anywhere else. It's an ordinary map, so all of these rules hold for it.
12. The map that I convert is left as it was, whether or not the conversion succeeds.
13. A conversion never loses a segment, unless I ask it to drop those that become empty.
14. My function's failure is never taken for the refusal of the conversion that called it.

## Other rules
- A span whose end comes before its start is empty: an edit changes nothing, a walk yields nothing,
  and an update calls nothing.
- "Identical" means by the user's order and equality. Of keys that tie, such as "a" and "A", or
  values that are equal, such as 0.0 and -0.0, the map or a record may keep either spelling.
- An answer that equals the old value isn't a change. The map may keep its spelling, and an undo
  doesn't bring the old spelling back.
- A record isn't tied to its map or used up. An undo asks only what its points read now.
- A NaN key is in no span, and a span that starts or ends with one is empty. A key that only holds
  one, as a tuple may, isn't refused. It has no strict order, so the rules above don't cover it.
- If a conversion drops segments, a NaN answer can hide a step back. If a segment that's kept would
  then start before the last kept one ends, the conversion is refused there, with the old keys of
  that end and that start.
- A NaN value equals nothing, so its segments never join, and a map that holds one isn't `==` to
  any map. One that an update covers counts as changed, its entries never join, and a record with
  one as an "after" is refused.
- An order that isn't strict isn't detected, and nor is an equality that isn't consistent. They give
  wrong answers, but no call hangs.
