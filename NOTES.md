# Notes

## Rules that must always hold
1. After any mix of passes and decisions, every item is in exactly one match, in exactly one
   ambiguous group, or in the leftovers.
2. No pass or decision undoes or changes an earlier match. No pass changes an ambiguous group,
   though a decision can.
3. Nothing is guessed. A pair pass matches two rows exactly when they're candidates, and every other
   candidate of either is farther from it, or is matched with a closer row. With no distance, that's
   when each is the other's only candidate. Two candidates that both stay unmatched are held in one
   group.
4. A totals pass matches groups exactly when they share a key, their true totals agree, no two of
   their rows are kept apart and no veto objects.
5. Shuffling the inputs changes no match, if the decisions name the same items. So a caller's
   functions can't keep state, and a group's veto can't learn the order of its items.
6. Every leftover, even one that was released, has a reason for each pass, and each reason is true.
   So a row is only told that it was beaten if it had candidates, and the pass matched each of them
   with a closer row.
7. Every match and ambiguous group has rows on both sides, and the name of the pass that made it. A
   match by hand has its label instead, and is marked as made by hand.
8. Two rows that are kept apart are never in one match.
9. A refused decision changes nothing, and isn't a crash.
10. No amount or veto is shown a row that has no key in that pass, and no veto is shown two rows
    that are kept apart. A distance that hasn't failed is only shown candidates.
11. A pass never runs without the distance that it's given, unless that calls `no_distance`
    (README.md has the limits). A distance that can fail in any other way doesn't compile.
12. Our proofs mustn't stop a user's release, whatever types its keys and items have. A program that
    has any claim has to prove each `proved require`, and each claim on a type's values, that it
    reaches. So no code that a user can reach has either. Its claims say `if valid { … }` instead.

## Other rules
- A tie isn't settled by elimination. If A could be X or Y, and B could only be Y, all four are
  held, unless a distance decides. Pairing A with X would assume that B has a counterpart at all.
- Two passes may have the same name. A leftover's misses still line up with `passes`.
- A pair's veto is only asked about items whose keys are equal, and may be asked about a pair more
  than once.
- A distance isn't asked at all if no row has two candidates, and may be asked twice about a pair.
- A group's veto is only asked once its totals agree, so a group that fails both tests is told that
  its totals differ.
- A totals pass asks for the amount of every leftover that has a key, even one with no counterpart.
- The order of the groups within one pass isn't promised, and a shuffle may change it.
- A refusal names one row, or one pair that's kept apart, even if others break the same rule.
- A negative position is refused like any other that doesn't exist.
- Keeping two rows apart again is refused once either has been matched, since that names a matched
  row. They stay apart.
