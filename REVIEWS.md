# Reviews

## 2027-01-07, at 0509224
One bug, of speed. No wrong match, group or reason was found.

### Bug: a decision among many leftovers is far slower than README.md says
**Input.** 100,000 rows a side, all left over, of the `Parcel` in README.md's first example. In a
program made by `stet build`:

```stet
rows = List.filled_by(100_000, n => Parcel { id: "S{n}", kilos: n, city: "Oslo" })
var books = Reconciliation.new(rows, rows)
for n in 0..200 { books.match_by_hand("Ada", [n], [n]) }
```

**Right answer.** README.md says of a decision: "With 100,000 items a side, that's under a
millisecond." So a program that replays 5,000 saved matches before its first pass should need five
seconds at most.

**What it did.** Each call took 14 to 15 ms. With rows of six Texts and two Ints, those 5,000 matches
took **131 seconds**, or 68 if they were spread evenly through the lists.

| Rows | Each match, from position 0 up | Each match, spread evenly |
|-|-|-|
| Int | 3 to 4 ms | 2 to 3 ms |
| README.md's Parcel | 14 to 15 ms | 8 to 9 ms |
| Six Texts and two Ints | 26 to 34 ms | 14 to 16 ms |

With the widest rows, releasing one row a side into 100,000 leftovers took 7 ms. A match by hand took
only 0.14 ms when all the rows were held. On the same machine, passes took from one to two and a half
times as long as README.md says.

### For the owner to decide
Each of these was seen, and looks deliberate or is documented, but could hurt a user.
1. **Should a distance be able to fail?** If it fails with `NoDistance` for one pair of candidates,
   the whole pass silently runs without it. Left days 1, 10 and right 12, 2 should give two matches.
   Add a pair under another key whose distance fails, and those four are held, while that pair is
   matched. README.md doesn't offer `NoDistance`, but it's public, and the compiler tells the author
   of a distance that can fail, say on a bad date, to "convert the failure".
2. **Should a tie hold rows that are far from it?** (NOTES.md's questions.) With one key, no veto and
   days as the distance, left 0, 0, 2 and right 0, 5, 900 are all held, so no later pass sees day
   900. Left 0, 100 and right -1, 1, 99, 101 are two unrelated ties, but are held as one group.
3. **Should a distance's memory have a limit?** With one key and nothing vetoed, 5,000 rows a side
   took 1.1 GB and 10,000 took 4.6 GB. At that rate a loose last pass over 20,000 needs 18 GB, which
   wasn't run.
4. **Should README.md warn about `days * 1000 + kilos`?** It only breaks ties while the second measure
   is under 1,000. A same-day bill that was 1,200 off lost to the next day's.
5. **Is it all right that a veto's panic depends on the order?** With one key, right 1, 5 and the veto
   `100 / (a + b) > 999`, left -5, 2 is held, and left 2, -5 panics.

### What was tried
All of it was from other projects that add the package.
- 20,000 random reviews of up to 250 rows a side, compared after each of about 190,000 steps with a
  separate model in Python. They mixed all three kinds of pass with decisions, and had many ties,
  extreme distances and amounts, blank and missing keys, empty sides, and bad or repeated positions.
  Every match, group and reason agreed, as did which decisions were refused, and the distance was
  only asked about candidates.
- A million rows a side, one row against a million, 3,000 a side all tied, 20,000 under one key with a
  veto, and 60 passes in a row.
- Items that can't be copied or that hold a NaN, and distances that are stored or passed on.
- Releases of a caller under `must only panic explicitly`, of one that has a claim and four kinds of
  distance, and of slow/release_with_claim.sh. All passed.

## 2027-01-08, at 13a0ca8
Two bugs, both in proofs that a user's project has to repeat. No wrong match, group or reason was
found. The slow decisions above are still there.

### Bug 1: a program that has a claim can't be released if it pairs by date and weight
**Input.** Run `stet new . tool empty`, add the package as README.md says, put this in src/main.stet,
and run `stet release`. The claim has nothing to do with the package.

```stet
import time
import local/reconcile { Reconciliation }

data Parcel { date: time.Date, weight: Int? }

fn exit_code(leftovers: Size) -> u8 {
  claim result <= 1

  if leftovers == 0 { 0 } else { 1 }
}

fn main() -> u8 {
  rows: List<Parcel> = [Parcel { date: time.Date { year: 2027, month: 1, day: 8 }, weight: 3 }]
  var books = Reconciliation.new(rows, rows)
  books.match_pairs("date and weight", a => (a.date, try a.weight), b => (b.date, try b.weight))
  exit_code(books.left_leftovers.size)
}
```

**Right answer.** It's released. NOTES.md's rule 8 says "Our proofs mustn't stop a user's release."
README.md warns that the search could give up on a user's function, but this is the very key that
README.md says to write, and date and weight is SPEC.md's own example.

**What it did.** `stet run` works, but after two minutes the release fails, in the package's code:

```text
deps/local.reconcile/passes/pairs.stet:127: not proved: the step on line 94 isn't proved. The search reached its limit at line 94.
  This is for `decide<(Date, Int)>`.
release: FAILED: the claim at deps/local.reconcile/passes/pairs.stet:127 isn't proved.
```

It failed in two new projects, and `stet prove --thorough` fails too. Without the claim, it's
released. A user couldn't guess which keys will work:

| Key | Release |
|-|-|
| `(a.date, try a.weight)`, a Date and an Int | **fails** |
| `(a.date, a.city)` or `(a.date, try a.reference)`, a Date and a Text | **fails** |
| `(a.city, a.date)`, `(a.city, try a.weight)` or `(a.date, a.city, try a.weight)` | passes |
| `(a.date, a.price)`, a Date and a Decimal | passes |
| `(a.date.day_number(), try a.weight)` | passes |
| `(a.date, try a.weight)` in a totals pass | passes |

### Bug 2: `stet prove deps` fails in a project that adds the package
**Input.** Run `stet new . tool empty`, add the package, and run `stet prove deps`. The project
needn't call it.

**Right answer.** It passes. It's how a user checks what README.md calls proved: `stet add` tells
them that it "proves them all", and Stet's manual says to have CI run it.

**What it did.** It failed after three minutes, in two new projects, one of them with `--fresh`. In a
clone of the package itself, `stet release` passes.

```text
local/reconcile's claims can't all be proved here.
      why| proved.stet:84: not proved: no proof was found. The search reached its limit at the step at line 84.
```

### For the owner to decide
Each of these was seen, and is documented or could be wanted, but could hurt a user.
1. **Should a review be savable?** The compiler refuses to save a Reconciliation as Bytes, or its
   matches as JSON. So a review that outlasts one run has to be replayed, and its decisions name
   positions, which mean other rows if a list is exported again in another order. README.md doesn't
   say how to resume one.
2. **Should a totals pass ask for the amount of a row that has no key?** (It's in NOTES.md, but not
   README.md.) Take left weights 5, none and right 5, and give a row with no weight no key, to leave
   it out. An amount of `weight else panic(…)` still panics.
3. **Should totals of zero agree?** Under one key, a charge and its refund (500, -500) are matched
   with an unrelated two (7, -7), and a match can't be undone.

### What was tried
All of it was from other projects that add the package.
- Releases of 11 programs that have a claim, with dates, money, floats, CSV rows, Unicode names, and
  keys that are tuples or lists. Four failed, all as in bug 1.
- 23 ways to write two keys, most with different types on the two sides: ranged and plain numbers,
  optional and borrowed texts, and Decimals. No missing key was matched, and no value was cut to fit.
- 2,000 random reviews, built natively, as JavaScript and as WebAssembly, with odd text, amounts
  beyond 2^53 and copies kept for undo. All three printed the same, and no copy was changed.
- Making the order matter through a shared type, a port or a key with its own `equals`. The compiler
  refused each.
- A million Parcels a side, with keys that might hash badly: 0.3 to 0.6 seconds, or 1.6 with
  200-byte keys. 366 passes over 10,000 a side took a second and 1 GB, and keeping 4 million pairs
  apart and then running a pass took 2 seconds.
- Releasing 100,000 held Parcels a side, one group at a time. With 5,000 groups of 20 a side, keyed by
  position modulo 5,000, each release took 3.8 ms. That's another case of the last review's bug.
