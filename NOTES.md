# Notes

## Open questions about the spec
1. **May a distance move to a method of its own?** A function can't be optional, so `match_pairs`
   has the default `no_distance`, which fails, and Stet makes a default public. A distance that
   calls it is stopped as soon as it's seen both to fail and to answer. But one that fails for the
   first two candidates, and for the two pairs that are then tried for each row, can't be told from
   the default without slowing every pass. A second method would close that gap, but programs that
   have a distance would have to change.

## Rules that must always hold
1. After any mix of passes and decisions, every item is in exactly one match, in exactly one
   ambiguous group, or in the leftovers.
2. No pass or decision undoes or changes an earlier match. No pass changes an ambiguous group,
   though a decision can.
3. Nothing is guessed: a pass pairs two candidates exactly when every other candidate of either is
   farther from it, or is matched with a closer row. With no distance, that's when each is the
   other's only candidate. Two candidates that both stay unmatched are held in one group.
4. A pass matches groups exactly when they share a key, their true totals agree, no two of their
   rows are kept apart and no veto objects.
5. Shuffling the inputs changes no match, if the decisions name the same items. So a caller's
   functions can't keep state, and a group's veto can't learn the order of its items.
6. Every leftover, even one that was released, has a reason for each pass, and each reason is true.
7. Every match and ambiguous group has rows on both sides, and the name of the pass that made it. A
   match by hand has its label instead, and is marked as made by hand.
8. Our proofs mustn't stop a user's release, whatever types its keys and items have. A program that
   has any claim has to prove each `proved require`, and each claim on a type's values, that it
   reaches. So no code that a user can reach has either. Its claims say `if valid { … }` instead.
9. Two rows that are kept apart are never in one match, and no veto is asked about them together.
10. A refused decision changes nothing, and isn't a crash.
11. A distance never matches two rows that aren't candidates, and is only asked about candidates
    unless it has already failed.
12. A row is told that it was beaten only if it had a candidate, and the pass matched each of its
    candidates with a closer row.
13. No amount or veto is asked about a row that has no key in that pass.
14. A pass that's given a distance never quietly runs without it. One that can fail is refused when
    it's compiled, or else stops the program with a message.

## Other rules
Settled by the owner:
- A totals pass never matches part of a group. A group is all the leftovers on one side that share a
  key, and no subset is searched for a total that fits. So it never finds anything ambiguous.
- A veto comes before the test for ambiguity. A vetoed pair isn't a candidate, so a veto can break a
  tie, and a vetoed item goes on to the next pass.
- A tie isn't settled by elimination. If A could be X or Y, and B could only be Y, all four are
  held, unless a distance decides. Pairing A with X would assume that B has a counterpart at all.
- A distance's tie is held, unless a closer pair takes the rival. So is a row whose closest
  remaining candidate is held, in the same group, even if it's far from the tie.
- Totals of zero agree, like any others.
- A distance's memory has no limit, a veto's panic may depend on the order of the rows, and the
  package doesn't save a review.
- A later pass can't settle an ambiguous group. It's held until a decision changes it.
- A key that's blank, or holds a missing value, is still a key. Only a plain none isn't, so two rows
  whose keys are both `""`, `(date, none)` or `some(none)` can be matched.

Chosen by us:
- Two passes may have the same name. A leftover's misses still line up with `passes`.
- A pair's veto is only asked about items whose keys are equal, and isn't asked about every such
  pair. It may be asked about one more than once.
- A distance isn't asked at all if no row has two candidates, and may be asked twice about a pair.
- A group's veto is only asked once its totals agree, so a group that fails both tests is told that
  its totals differ.
- A totals pass asks for the amount of every leftover that has a key, even one with no counterpart.
- The order of the groups within one pass isn't promised, and a shuffle may change it.
- A refusal names one row, or one pair that's kept apart, even if others break the same rule.
- A negative position is refused like any other that doesn't exist.
- Keeping two rows apart again is refused once either has been matched, since that names a matched
  row. They stay apart.
