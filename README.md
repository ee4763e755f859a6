# reconcile
A Stet package that reconciles two lists through a series of ever looser keys. Each pass sees only
what the earlier ones left over, and equally good candidates are held for review, never guessed at.
A program can then record what the reviewer decides, and carry on.

Add it to your project with `stet add PATH/TO/THIS/FOLDER local/reconcile`.

```stet
import local/reconcile { Reconciliation }

data Parcel { id: Text, reference: Text? = none, kilos: Int, city: Text }

fn main() {
  sent: List<Parcel> = [
    Parcel { id: "S1", reference: "A-100", kilos: 12, city: "Oslo" },
    Parcel { id: "S2", kilos: 3, city: "Rome" },
    Parcel { id: "S3", kilos: 20, city: "Lyon" },
    Parcel { id: "S4", kilos: 3, city: "Graz" },
  ]

  billed: List<Parcel> = [
    Parcel { id: "B1", reference: "A-100", kilos: 13, city: "Oslo" },
    Parcel { id: "B2", kilos: 3, city: "Rome" },
    Parcel { id: "B3", kilos: 3, city: "Rome" },
    Parcel { id: "B4", kilos: 15, city: "Lyon" },
    Parcel { id: "B5", kilos: 5, city: "Lyon" },
  ]

  var books = Reconciliation.new(sent, billed)
  books.match_pairs("reference", a => a.reference, b => b.reference)
  books.match_pairs("weight", a => a.kilos, b => b.kilos, veto: (a, b) => a.city != b.city)
  books.match_totals("city", a => a.city, b => b.city, a => a.kilos, b => b.kilos)

  for group in books.matches {
    Console.print("{group.pass} matched {group.left.map(row => row.item.id).join(", ")}")
  }

  for group in books.ambiguous {
    Console.print("{group.pass} held {group.right.map(row => row.item.id).join(", ")}")
  }

  for leftover in books.left_leftovers {
    for miss in leftover.misses {
      Console.print("{miss.pass} failed {leftover.item.id}: {miss.reason}")
    }
  }
}
```
```text
reference matched S1
city matched S3
weight held B2, B3
reference failed S4: it has no key
weight failed S4: every match for it was vetoed
city failed S4: no leftover on the other side has its key
```
demo/main.stet is a longer example, which prints both sides in full.

## Passes
The two lists can hold different types, and each pass can use its own type of key.

**`match_pairs(name, left_key, right_key, veto, distance)`** pairs single items. Two leftovers are
candidates if their keys are equal, they aren't kept apart and the veto doesn't object. They're
matched if neither has another candidate. Otherwise, unless a distance decides, they're held in one
ambiguous group with their candidates, those candidates' other candidates, and so on. No pass sees
an item while it's held.

**`match_totals(name, left_key, right_key, left_amount, right_amount, veto)`** matches whole groups.
All the leftovers that share a key become one match if there are some on each side, their totals
agree, no two of them are kept apart and the veto doesn't object. Amounts are Ints and may be
negative. Totals are exact, even beyond the range of an Int.

- **A key function returns none for an item that has no key,** and such an item matches nothing in
  that pass. Do that for a blank reference too, since `""` is a key like any other. If a part of a
  key may be missing, write `a => (a.date, try a.weight)`. Without the `try`, two missing weights
  count as equal. The same goes for a lookup whose value may itself be missing, so with a
  `Map<Text, Text?>`, write `a => try references.get(a.id)`.
- **An item that has no key is never shown to an amount, a veto or a distance.**
- **A veto returns true to refuse,** and can be left out. For a pair it gets the two items. For a
  group it gets a `Batch` for each side, as in `veto: (_, billed) => billed.size() > 3`. A Batch has
  `size()`, `any(f)`, `all(f)`, `count(f)`, `sum(f)`, `min(f)` and `max(f)`, and hides its order.
- **The functions have to be pure,** so they can't count calls or remember what they've seen.

### Letting the closest candidate win
A pair pass can take a `distance`, which gets a left item and a right one and returns any Int.
Smaller is closer. The pass matches the closest two candidates, then the closest two that remain,
and so on. So a row that loses its first choice can still get its second.

```stet
import local/reconcile { Reconciliation }

data Parcel { id: Text, city: Text, day: Int }

fn days_between(a: Parcel, b: Parcel) -> Int { (a.day - b.day).abs() }

fn main() {
  sent: List<Parcel> = [
    Parcel { id: "S1", city: "Oslo", day: 1 },
    Parcel { id: "S2", city: "Oslo", day: 3 },
    Parcel { id: "S3", city: "Oslo", day: 6 },
    Parcel { id: "S4", city: "Rome", day: 5 },
  ]

  billed: List<Parcel> = [
    Parcel { id: "B1", city: "Oslo", day: 3 },
    Parcel { id: "B2", city: "Oslo", day: 2 },
    Parcel { id: "B3", city: "Rome", day: 4 },
    Parcel { id: "B4", city: "Rome", day: 6 },
  ]

  var books = Reconciliation.new(sent, billed)
  books.match_pairs(
    "near",
    a => a.city,
    b => b.city,
    veto: (a, b) => days_between(a, b) > 3,
    distance: days_between,
  )

  for group in books.matches {
    Console.print("{group.pass} matched {group.left[0].item.id} with {group.right[0].item.id}")
  }

  for group in books.ambiguous {
    Console.print("{group.pass} held {group.right.map(row => row.item.id).join(", ")}")
  }

  for leftover in books.left_leftovers {
    for miss in leftover.misses {
      Console.print("{miss.pass} failed {leftover.item.id}: {miss.reason}")
    }
  }
}
```
```text
near matched S2 with B1
near matched S1 with B2
near held B3, B4
near failed S3: each of its candidates was matched with a closer row
```

- **A distance sets no limit.** It's only asked about candidates, and two rows that are each other's
  only candidate match however far apart they are. For a limit, use the veto.
- **A distance can't fail.** The compiler refuses one that can. It suggests converting the failure,
  but there's nothing to convert it to. If a row can't be measured, as when its date is bad, give it
  no key or veto it, and have the distance panic if it's asked anyway.
- **A row that loses all of its candidates to closer rows is `:beaten`,** and later passes see it.
- **A tie is held.** If a row's closest remaining candidates are equally close, it's held with them.
  So is a row whose closest remaining candidate is held, since the reviewer may give it that one.
  Rows that are held and are each other's candidates share a group. To break ties, fold a second
  measure into the distance, as in `days * 1000 + kilos`.
- **It costs time and memory for every pair of rows that share a key.** The pass asks the veto about
  each such pair, and keeps and sorts one key's candidates at a time, at about 50 bytes a pair. With
  ten rows a side to a key, 100,000 a side take about a tenth of a second. If all share one key and
  nothing is vetoed, 2,000 a side take 0.2 seconds and 200 MB, and 10,000 take 4 seconds and 5 GB.
  Twice as many take four times as much. A veto saves the memory, and a tighter key saves both.

## Decisions
You can record a reviewer's decisions before, between or after passes. A decision names rows by
their positions in the left and right inputs, from 0 and in any order. It isn't listed as a pass.

```stet
import local/reconcile { Reconciliation }

data Parcel { id: Text, kilos: Int, city: Text }

fn main() {
  sent: List<Parcel> = [
    Parcel { id: "S0", kilos: 3, city: "Rome" },
    Parcel { id: "S1", kilos: 8, city: "Rome" },
  ]

  billed: List<Parcel> = [
    Parcel { id: "B0", kilos: 4, city: "Rome" },
    Parcel { id: "B1", kilos: 8, city: "Rome" },
    Parcel { id: "B2", kilos: 8, city: "Roma" },
  ]

  var books = Reconciliation.new(sent, billed)
  books.match_pairs("city", a => a.city, b => b.city)
  for group in books.ambiguous {
    left = group.left.map(row => row.position)
    right = group.right.map(row => row.position)
    Console.print("{group.pass} held {left} and {right}")
  }

  // The reviewer finds that B0 is the bill for S0, and that B1 isn't the one for S1.
  books.match_by_hand("Ada", [0], [0])
  books.keep_apart(1, 1)

  // A slip is refused, and the review goes on.
  books.match_by_hand("Ada", [1], [1]) catch refusal { Console.print("refused: {refusal}") }

  // S1 was its group's last left row, so B1 is released too.
  books.release([1], [])
  books.match_pairs("weight", a => a.kilos, b => b.kilos)

  for group in books.matches {
    left = group.left.map(row => row.item.id).join(", ")
    right = group.right.map(row => row.item.id).join(", ")
    how = if group.is_by_hand { " by hand" } else { "" }
    Console.print("{group.pass} matched {left} with {right}{how}")
  }

  for leftover in books.right_leftovers {
    for miss in leftover.misses {
      Console.print("{miss.pass} failed {leftover.item.id}: {miss.reason}")
    }
  }
}
```
```text
city held [0, 1] and [0, 1]
refused: left row 1 and right row 1 are kept apart
Ada matched S0 with B0 by hand
weight matched S1 with B2
city failed B1: it was ambiguous
weight failed B1: every match for it has rows that are kept apart
```

**`match_by_hand(label, left, right)`** makes one match of one or more rows from each side, whatever
keys, totals or vetoes said. Each row may be left over, or held in any group.

**`release(left, right)`** makes any number of held rows leftovers, which later passes see. A
released row keeps its earlier reasons, and gets one for each pass since.

After either, what remains of an ambiguous group stays held, with its name and place, even if that's
one row a side. But if either side is now empty, the group goes and its other rows are released.

**`keep_apart(left, right)`** says for good that two rows, each left over or held, don't belong
together. It moves neither. No later pass or decision puts them in one match, and no veto is asked
about that pair, or about a group that has both. Other candidates can still link them into one
ambiguous group.

A decision that breaks a rule changes nothing, and fails with a `Refusal`, which you can print or
match on. A `row` here is `:left(position)` or `:right(position)`.

| Refusal | What it means |
|-|-|
| `:no_such_row(row)` | That input has no such position. |
| `:named_twice(row)` | The decision names the row more than once. |
| `:already_matched(row)` | The row is in a match. |
| `:not_held(row)` | A release names a leftover. |
| `:empty_side` | A match names no row on one of its sides. |
| `:kept_apart(pair)` | A match names the rows at `pair.left` and `pair.right`, which are kept apart. |

## Results
You can read these fields after any pass or decision.

| Field | What it holds |
|-|-|
| `matches`, `ambiguous` | A `Group` for each, with the name of its `pass` and its `left` and `right` rows. If it `is_by_hand`, then `pass` is its label. A `Row` has an `item` and its `position` in the input, from 0. |
| `left_leftovers`, `right_leftovers` | A `Leftover` for each, with its `item`, its `position` and its `misses`, one for each pass. A `Miss` has the `pass` and a `reason`. |
| `passes` | The names of the passes that have run. |

| Reason | What it means |
|-|-|
| `:no_key` | The key function returned none. |
| `:no_counterpart` | No leftover on the other side had the key. |
| `:vetoed` | The veto refused every pair that the item could be in, or its group. Pairs that are kept apart don't count. |
| `:totals_differ(totals)` | Its group added up to `totals.left` and `totals.right`. |
| `:kept_apart` | It was kept apart from every counterpart with its key. In a totals pass, its group's totals agreed, but two of the rows were kept apart. |
| `:beaten` | It had candidates, and the pass's distance matched each of them with a closer row. |
| `:ambiguous` | This pass held it, and it has been released since. |
| `:held` | It was held for review when this pass ran. |

Groups are listed in the order of the passes and decisions that made them. Rows and leftovers keep
the order of the input.

A pass with no distance takes time in proportion to the leftovers plus the pairs that it vetoes.
With a million items on each side, that's under a second. The slow case is a loose key whose veto
refuses nearly every pair: 20,000 items a side under one such key take about a second, and twice as
many take four times as long. So put whatever has to be equal in the key, and not in the veto. A
pass also looks up each pair that's kept apart.

A match by hand or a release has to move the leftovers that come after its rows, and the rest of any
group that they're held in. These times are for 100,000 of the first example's parcels a side, with
the first of the rows at the front, where it's slowest.

| Rows that it moves on each side | In a long run of decisions | After other work, or on a busy machine |
|-|-|-|
| 1 | 1 ms | 3 ms |
| Up to 200 | 2 ms | 6 ms |
| 1,000 | 5 ms | 9 ms |

So replaying 5,000 matches that are spread through the lists takes 2 to 3 seconds, and releasing
5,000 groups of 20 a side, one at a time, takes 4 to 6. A decision is slower in proportion to the
number of leftovers, the size of its rows' groups and the width of an item. With six Texts and two
Ints, it takes up to twice as long. So does a match of rows that are held, since they're released
first. To release many rows, name them all in one call. `keep_apart` moves nothing, and takes under
a microsecond.

## What's proved
- After any passes and decisions, every item is in exactly one match, one ambiguous group or the
  leftovers, with its own position.
- No pass or decision undoes or changes an earlier match, and no pass changes an ambiguous group.
- Every group has rows on both sides, in the order of the input. One that a pass made carries its
  name, and isn't marked as made by hand.
- A pair pass only matches leftovers that are candidates. Two candidates that both stay unmatched
  are held in the same group. An item is left over exactly when it has no candidate, or is beaten.
  - With no distance, two rows match exactly when each is the other's only candidate.
  - With a distance, two candidates match exactly when every rival is farther away, or is matched
    with a closer row. A rival is another candidate of either one.
  - An item is beaten exactly when it had candidates, and each was matched with a closer row.
- A totals pass matches a left item with a right one exactly when both were leftovers with the same
  key, that key's exact totals agree, no two of its rows are kept apart, and the veto doesn't object
  to the batches of just that key's items. It holds nothing.
- Every leftover has one miss for each pass, under that pass's name. Its reason is the true one,
  totals included, and nothing later changes it. A released row gets its earlier reasons back, then
  `:ambiguous`, and then `:held` for each pass since. Leftovers keep the order of the input.
- Two rows that are kept apart stay so, and are never in one match. Keeping them apart moves no row.
- A match by hand adds one match, of just the rows that it names, with its label and its mark. After
  that or a release, the ambiguous groups are the old ones in order, less the rows that were named
  and the groups that lost a side.
- A decision is refused exactly when it breaks a rule. What its refusal says is true, and it changes
  nothing. No decision panics.
- Shuffling the inputs doesn't change which items are matched with each other, or which are left
  over, after any series of passes, with or without distances. With decisions in between, it's
  proved that no pass makes the two orders differ, and only tested that no decision does.
- No method of a Batch depends on the order of its items.
- Every decision ends, and so does every pass, if your functions do.

The claims are in reconcile.stet, decisions.stet and proved.stet, and rules.stet defines what each
pass and decision has to do. To check them yourself, run `stet prove deps` in your project, which
takes two or three minutes.

### Where the proofs stop
- They say nothing of time or memory. A pass with a distance and a loose key can run out of memory.
- They cover calls that return. If one of your functions panics, so does the pass. A veto isn't
  asked about every pair, and a Batch's `any` and `all` stop early, so a veto that panics on some
  items may do so in one order and not in another.
- That a pass never runs without the distance that it's given is only tested. Don't call
  `no_distance` from yours. It's the default, which fails to show that there's none. The pass panics
  if a distance fails for some rows, but takes it for the default if it fails for every pair that's
  tried, which is about two for each row.
- The rules aren't proved for every type of item and key. They're proved for Ints, with keys,
  amounts, vetoes and distances that are looked up in tables that may hold anything (proved.stet).
  The rules down to the one on rows that are kept apart are also proved for the types and functions
  in demo/ and test/, and for some functions that may never return.
- Your release repeats none of these proofs, whatever your types are, unless a claim of yours relies
  on one of ours. Then it proves that one for your types and functions, and the search could give
  up. Most of our claims suppose `is_valid()`, which `new` is proved to establish and every method
  to keep, so yours has to suppose it of any Reconciliation that it's given.
- The proof about shuffling assumes that your functions' answers depend only on the items, and that
  a group's veto reads them only by a Batch's methods. That the compiler refuses any other function
  is only tested.

### Guards
`stet add` says that the package has 2 calls of `panic`, and 25 unproved guards that could panic.
They're run-time checks that the package's own indexes are in range, that a batch isn't empty, that
a held row's earlier reasons were kept, and that a distance didn't fail. They stay because the
compiler can't remove them for every type that you might use. For the lookup tables in proved.stet,
all but one are proved never to fail. That one is where `match_pairs` looks up an item to show your
veto or distance, and that it never fails is only tested. Code under `must not panic` can't run a
pass, but code under `must only panic explicitly` can.

## What's only tested
Comparing the package with a slow model, on generated lists and passes, tests that rivals which no
chain of candidates links are held in separate groups. The model follows a distance one pair at a
time. Generated reviews, which mix passes and decisions, are compared with the model after every
step. They're also shuffled, with the decisions naming the same items, and have to give the same
matches, ambiguous groups and reasons.

test/misuse.sh adds the package to a new project, and expects the compiler to refuse a key, an
amount, a veto or a distance that keeps state, and each way that we know to read a Batch's order. It
also fails if Batch gains a method.

test/failing_distance.sh expects a distance that can fail to be refused, or to stop the program.

test/release.sh releases programs that import the package and have no claims, and expects that
nothing has to be proved again. test/release_with_claim.sh and test/release_any_key.sh release ones
that have a claim, and the second expects that only that claim is proved, for many types of key.
slow/prove_deps.sh runs `stet prove deps` in a new project.

Other tests shuffle the inputs and expect the same ambiguous groups and reasons, check what each of
a Batch's methods returns, which pairs and groups a veto is asked about (never ones that are kept
apart), that a distance is only asked about candidates, that nothing is asked about a row that has
no key, and how each reason and refusal prints.
test/large.stet runs passes and decisions on up to a million items a side, test/decision_speed.sh
times decisions among parcels, and test/readme.sh runs this page's examples.
