# Reviews

## 2027-01-07, at 0509224
One bug, of speed. No wrong match, group or reason was found.

### Bug: a decision among many leftovers is far slower than README.md says
**Input.** 100,000 rows a side, all left over, of the `Parcel` in README.md's first example. In a
program made by `stet build`:

```stet
rows = List.filled_by(100_000, n => Parcel { id: "S{n}", kilos: n, city: "Oslo" })
var books = Reconciliation.new(rows, rows)
for n in 0..200 { books.match_by_hand("Ada", [n], [n]) }
```

**Right answer.** README.md says of a decision: "With 100,000 items a side, that's under a
millisecond." So a program that replays 5,000 saved matches before its first pass should need five
seconds at most.

**What it did.** Each call took 14 to 15 ms. With rows of six Texts and two Ints, those 5,000 matches
took **131 seconds**, or 68 if they were spread evenly through the lists.

| Rows | Each match, from position 0 up | Each match, spread evenly |
|-|-|-|
| Int | 3 to 4 ms | 2 to 3 ms |
| README.md's Parcel | 14 to 15 ms | 8 to 9 ms |
| Six Texts and two Ints | 26 to 34 ms | 14 to 16 ms |

With the widest rows, releasing one row a side into 100,000 leftovers took 7 ms. A match by hand took
only 0.14 ms when all the rows were held. On the same machine, passes took from one to two and a half
times as long as README.md says.

### For the owner to decide
Each of these was seen, and looks deliberate or is documented, but could hurt a user.
1. **Should a distance be able to fail?** If it fails with `NoDistance` for one pair of candidates,
   the whole pass silently runs without it. Left days 1, 10 and right 12, 2 should give two matches.
   Add a pair under another key whose distance fails, and those four are held, while that pair is
   matched. README.md doesn't offer `NoDistance`, but it's public, and the compiler tells the author
   of a distance that can fail, say on a bad date, to "convert the failure".
2. **Should a tie hold rows that are far from it?** (NOTES.md's questions.) With one key, no veto and
   days as the distance, left 0, 0, 2 and right 0, 5, 900 are all held, so no later pass sees day
   900. Left 0, 100 and right -1, 1, 99, 101 are two unrelated ties, but are held as one group.
3. **Should a distance's memory have a limit?** With one key and nothing vetoed, 5,000 rows a side
   took 1.1 GB and 10,000 took 4.6 GB. At that rate a loose last pass over 20,000 needs 18 GB, which
   wasn't run.
4. **Should README.md warn about `days * 1000 + kilos`?** It only breaks ties while the second measure
   is under 1,000. A same-day bill that was 1,200 off lost to the next day's.
5. **Is it all right that a veto's panic depends on the order?** With one key, right 1, 5 and the veto
   `100 / (a + b) > 999`, left -5, 2 is held, and left 2, -5 panics.

### What was tried
All of it was from other projects that add the package.
- 20,000 random reviews of up to 250 rows a side, compared after each of about 190,000 steps with a
  separate model in Python. They mixed all three kinds of pass with decisions, and had many ties,
  extreme distances and amounts, blank and missing keys, empty sides, and bad or repeated positions.
  Every match, group and reason agreed, as did which decisions were refused, and the distance was
  only asked about candidates.
- A million rows a side, one row against a million, 3,000 a side all tied, 20,000 under one key with a
  veto, and 60 passes in a row.
- Items that can't be copied or that hold a NaN, and distances that are stored or passed on.
- Releases of a caller under `must only panic explicitly`, of one that has a claim and four kinds of
  distance, and of slow/release_with_claim.sh. All passed.
