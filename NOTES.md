# Notes

## Rules that must always hold
1. After I assign or clear a span, the points inside it read what I put there, and all others read
   as before. An empty span changes nothing.
2. Two maps that agree at every point have identical segments, however I made them.
3. A walk shows me exactly what's in my span, in order: no segment or gap is missed, made up, empty
   or cut in two.
4. A merged map reads, at each point, what my function makes of the two sides there. A point that's
   missing from both stays missing.
5. No order of edits makes the map slow. A lookup is logarithmic, an assignment or an update of a
   span adds a cost for each segment that it touches, and a merge or a conversion of keys is linear.
   An update by another map costs at most that of a span for each of that map's segments, and an
   undo is logarithmic for each entry. A failure or a refusal costs no more.
6. No call panics or hangs, unless memory runs out or my own order, equality or function does.
7. An update is all or nothing. Each point that it covers reads what my function answered there, and
   all others read as before. If it fails, nothing changes. My function is asked about the map as it
   was before the update.
8. A record lists exactly what changed, and only an update can make one.
9. An undo never overwrites a point that no longer reads its "after", and leaves alone every point
   that isn't in its record. If it's refused, nothing changes. Straight after its update, it gives
   back a map equal to the one I had, NaN values apart.
10. A conversion makes an ordinary map, which holds each segment's value from its converted start up
    to its converted end, and nothing anywhere else. It never loses a segment, unless I ask it to
    drop those that become empty. It never changes the map that I convert, even if it fails.
11. My function's failure is never taken for the refusal of the conversion that called it.

## Other rules
- A walk of an empty or a backward span yields nothing, and an update of one calls nothing.
- Of keys that tie, such as "a" and "A", or values that are equal, such as 0.0 and -0.0, a map or a
  record may keep either spelling. So an answer that equals the old value isn't a change. The map
  may keep its spelling, and an undo doesn't bring the old spelling back.
- A NaN equals nothing, and is neither before nor after anything. As a value, it never joins a
  neighbour, in a map or in a record. As a key, it's in no span, and a span that starts or ends with
  one is empty. As the answer of a conversion that drops segments, it can hide a step back. That's
  refused only if a segment that's kept would start before the last kept one ends, and the refusal
  has the old keys of that end and that start.
