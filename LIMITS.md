# Limits
You don't need this page to get started. README.md says how to use the package.

## Time and memory
All of these figures are rough, and depend on your machine and your items.

### Passes
A pass with no distance takes time in proportion to the leftovers plus the pairs that it vetoes.
With a million items a side, that's up to about 1.5 seconds. The slow case is a loose key whose veto
refuses nearly every pair: 20,000 items a side under one such key take a second or two, and twice as
many take four times as long. So put whatever has to be equal in the key, and not in the veto. A
pass also looks up each pair that's kept apart.

A pass with a distance asks the veto about every pair of rows that share a key. It keeps and sorts
one key's candidates at a time, at about 50 bytes a pair. With ten rows a side to a key, 100,000 a
side take about a tenth of a second. If all share one key and nothing is vetoed, 2,000 a side take
about 0.3 seconds and 200 MB, and 10,000 take several seconds and about 5 GB. Twice as many take
four times as much, and there's no limit, so a loose key can run out of memory. A veto saves the
memory, and a tighter key saves both.

### Decisions
A match by hand or a release has to move the leftovers that come after its rows, and the rest of any
group that they're held in. These rough times are for 100,000 of README.md's first parcels a side,
with the first of the rows at the front, where it's slowest.

| Rows that it moves on each side | In a long run of decisions | After other work, or on a busy machine |
|-|-|-|
| 1 | 1 ms | 3 ms |
| Up to 200 | 2 ms | 6 ms |
| 1,000 | 5 ms | 9 ms |

So replaying 5,000 matches that are spread through the lists takes about 3 seconds, and releasing
5,000 groups of 20 a side, one at a time, takes about 5. A decision is slower in proportion to the
number of leftovers, the size of its rows' groups and the width of an item. With six Texts and two
Ints, it takes up to twice as long. So does a match of rows that are held, since they're released
first. To release many rows, name them all in one call. `keep_apart` moves nothing, and takes under
a microsecond.

### Proofs
`stet prove deps` takes about four minutes.

## Guards
`stet add` says that the package has 3 calls of `panic`, and about 25 unproved guards that could
panic. They're run-time checks that the package's own indexes are in range, that a batch isn't
empty, that a pass has decided every row, that a held row's earlier reasons were kept, and for a
distance that fails. They stay because the compiler can't remove them for every type that you might
use. For the lookup tables in proofs/tables.stet, they're proved never to fail, except for the one
where `match_pairs` looks up an item to show your veto or distance.

Code under `must not panic` can't run a pass, but code under `must only panic explicitly` can.

## Relying on the package's claims
A generic function is only proved for the types and functions that it's given. Besides the lookup
tables, the claims of `match_pairs` and `match_totals` are proved for those in demo/ and
test/large.stet, and for some functions that may never return.

If a claim of yours relies on one of ours, your release proves that one for your types and
functions, and the search could give up. Most of our claims suppose `is_valid()`, which `new` is
proved to establish and every method to keep, so yours has to suppose it of any Reconciliation that
it's given.
