# Notes

## Open questions about the spec
- **May a group pass match part of a group?** We say no. A group is all the leftovers on one side
  that share a key, and no subset is searched for a total that fits. So a group pass never finds
  anything ambiguous.
- **Does a veto come before or after the test for ambiguity?** Before. A vetoed pair isn't a
  candidate, so a veto can break a tie, and a vetoed item goes on to the next pass.
- **Is a tie settled by elimination?** No. If A could be X or Y, and B could only be Y, all four are
  held. Pairing A with X would assume that B has a counterpart at all.
- **Can a later pass settle an ambiguous group?** No. It's held for review, and isn't a leftover.
- **Should a key that holds a missing value, or is blank, count as no key?** We say no. Only a plain
  none does, so two rows whose keys are both `""`, `(date, none)` or `some(none)` can be matched.
  Refusing those would also refuse a real key, such as an address that has no flat number.

## Rules that must always hold
1. Every item is in exactly one match, in exactly one ambiguous group, or in the leftovers.
2. A later pass never undoes or changes an earlier match or ambiguous group.
3. Nothing is guessed: two items are paired exactly when each is the other's only candidate. Every
   other item that has a candidate is held, with all of its candidates.
4. Groups are matched exactly when they share a key, their true totals agree and no veto objects.
5. Shuffling the inputs changes no match. So a caller's functions can't keep state, and a group's
   veto can't learn the order of its items.
6. Every leftover says why each pass failed it, and each reason is true.
7. Every match and ambiguous group has rows on both sides, and the name of the pass that made it.
8. Our proofs mustn't stop a user's release. A program with no claims has nothing to prove, so no
   `pub` function that a pass calls has a `proved require`. One with claims proves some of ours for
   its own functions, so no proof of ours may need to see those return.

## Other rules
- Two passes may have the same name. A leftover's misses still line up with `passes`.
- A pair's veto is only asked about items whose keys are equal, and isn't asked about every such
  pair.
- A group's veto is only asked once its totals agree, so a group that fails both tests is told that
  its totals differ.
- A totals pass asks for the amount of every leftover, including one that has no key.
- The order of the groups within one pass isn't promised, and a shuffle may change it.
