# Notes

## Open questions about the spec
- Is a span whose end comes before its start a mistake? Here it's an empty span, as it holds no
  point: an edit changes nothing, and a walk yields nothing.
- What does "identical segments" mean when the user's ordering ties keys that look different, such
  as "a" and "A", or their equality does so for values, such as 0.0 and -0.0? Here it means
  identical by that ordering and that equality. The map may keep either spelling.
- Should a NaN value equal itself? Here it doesn't, so the same NaN over 0 to 10 may be one segment
  or ten, depending on the edits. A user who wants those joined has to write their own `equals`.
- Should a key that holds a NaN, such as the tuple (2, NaN), be refused? Here it ties with every
  (2, x), so clearing up to it can remove segments without warning. Generic code can't see the NaN
  by `<` alone.

## Rules that must always hold
1. After I assign or clear a span, the points inside it read what I put there, and all others read
   as before. An empty span changes nothing.
2. Two maps that agree at every point have identical segments, however I made them.
3. A walk shows me exactly what's in my span, in order: no segment or gap is missed, made up, empty
   or cut in two.
4. A merged map reads, at each point, what my function makes of the two sides there. A point that's
   missing from both stays missing.
5. No order of edits makes the map slow. A lookup is logarithmic, an assignment adds a cost for each
   segment that it touches, and a merge is linear.
6. No call panics or hangs, unless memory runs out or my own order, equality or function does.

## Other rules
- A NaN key is in no span, and a span that starts or ends with one is empty. A key that only holds
  one, as a tuple may, has no strict order, so the rules above don't cover it.
- A NaN value equals nothing, so its segments never join, and a map that holds one isn't `==` to
  any map.
- An order that isn't strict isn't detected, and nor is an equality that isn't consistent. They give
  wrong answers, but no call hangs.
