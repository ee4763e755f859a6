# reconcile
This Stet package matches up two lists that should describe the same things, such as the parcels
that you sent and the ones that you were billed for, when only some rows share a reference number.

You run a series of *passes*, each with a looser key than the last, and each sees only the rows that
are still *left over*. The package never guesses between equally good candidates. It *holds* them in
an *ambiguous group* for a person to review, and your program can record what they decide. Every row
ends up in one match, in one ambiguous group, or left over with the reason that each pass failed it.

## Running a reconciliation
Make a project and add the package to it:

```sh
stet new parcels tool empty
cd parcels
stet add PATH/TO/THIS/FOLDER local/reconcile
```

Save this program as src/main.stet, and run it with `stet run src/main.stet`. It matches parcels by
reference, then by weight, and then by each city's total weight. Its output is shown below it.

```stet
import local/reconcile { Reconciliation }

data Parcel { id: Text, reference: Text? = none, kilos: Int, city: Text }

fn main() {
  sent: List<Parcel> = [
    Parcel { id: "S1", reference: "A-100", kilos: 12, city: "Oslo" },
    Parcel { id: "S2", kilos: 3, city: "Rome" },
    Parcel { id: "S3", kilos: 20, city: "Lyon" },
    Parcel { id: "S4", kilos: 3, city: "Graz" },
  ]

  billed: List<Parcel> = [
    Parcel { id: "B1", reference: "A-100", kilos: 13, city: "Oslo" },
    Parcel { id: "B2", kilos: 3, city: "Rome" },
    Parcel { id: "B3", kilos: 3, city: "Rome" },
    Parcel { id: "B4", kilos: 15, city: "Lyon" },
    Parcel { id: "B5", kilos: 5, city: "Lyon" },
  ]

  var books = Reconciliation.new(sent, billed)
  books.match_pairs("reference", a => a.reference, b => b.reference)
  books.match_pairs("weight", a => a.kilos, b => b.kilos, veto: (a, b) => a.city != b.city)
  books.match_totals("city", a => a.city, b => b.city, a => a.kilos, b => b.kilos)

  for group in books.matches {
    Console.print("{group.pass} matched {group.left.map(row => row.item.id).join(", ")}")
  }

  for group in books.ambiguous {
    Console.print("{group.pass} held {group.right.map(row => row.item.id).join(", ")}")
  }

  for leftover in books.left_leftovers {
    for miss in leftover.misses {
      Console.print("{miss.pass} failed {leftover.item.id}: {miss.reason}")
    }
  }
}
```
```text
reference matched S1
city matched S3
weight held B2, B3
reference failed S4: it has no key
weight failed S4: every match for it was vetoed
city failed S4: no leftover on the other side has its key
```
demo/main.stet is a longer example, which prints both sides in full.

## Passes
The two lists can hold different types, and each pass can use its own type of key.

**`match_pairs(name, left_key, right_key, veto, distance)`** pairs single items. Two leftovers are
candidates if their keys are equal, they aren't kept apart and the veto doesn't object. They're
matched if neither has another candidate. Otherwise, unless a distance decides, they're held in one
ambiguous group with their candidates, those candidates' other candidates, and so on. No pass sees
an item while it's held.

**`match_totals(name, left_key, right_key, left_amount, right_amount, veto)`** matches whole groups.
All the leftovers that share a key become one match if there are some on each side, their totals
agree, no two of them are kept apart and the veto doesn't object. Amounts are Ints and may be
negative. Totals are exact, even beyond the range of an Int.

Totals of zero agree like any others, so a charge and its refund (500 and -500) can match an
unrelated two (7 and -7). A veto can refuse them: `veto: (left, _) => left.sum(a => a.amount) == 0`.

These points apply to both kinds of pass:
- **A key function returns none for an item that has no key,** and such an item matches nothing in
  that pass. Do that for a blank reference too, since `""` is a key like any other. If a part of a
  key may be missing, write `a => (a.date, try a.weight)`. Without the `try`, two missing weights
  count as equal. The same goes for a lookup whose value may itself be missing, so with a
  `Map<Text, Text?>`, write `a => try references.get(a.id)`.
- **An item that has no key is nobody's candidate,** and is never shown to an amount or a veto.
- **A veto returns true to refuse,** and can be left out. For a pair it gets the two items. For a
  group it gets a `Batch` for each side, as in `veto: (_, billed) => billed.size() > 3`. A Batch has
  `size()`, `any(f)`, `all(f)`, `count(f)`, `sum(f)`, `min(f)` and `max(f)`, and hides its order.
- **The functions have to be pure,** so they can't count calls or remember what they've seen.

### Letting the closest candidate win
A pair pass can take a `distance`, which gets a left item and a right one and returns any Int.
Smaller is closer. The pass matches the closest two candidates, then the closest two that remain,
and so on. So a row that loses its first choice can still get its second.

```stet
import local/reconcile { Reconciliation }

data Parcel { id: Text, city: Text, day: Int }

fn days_between(a: Parcel, b: Parcel) -> Int { (a.day - b.day).abs() }

fn main() {
  sent: List<Parcel> = [
    Parcel { id: "S1", city: "Oslo", day: 1 },
    Parcel { id: "S2", city: "Oslo", day: 3 },
    Parcel { id: "S3", city: "Oslo", day: 6 },
    Parcel { id: "S4", city: "Rome", day: 5 },
  ]

  billed: List<Parcel> = [
    Parcel { id: "B1", city: "Oslo", day: 3 },
    Parcel { id: "B2", city: "Oslo", day: 2 },
    Parcel { id: "B3", city: "Rome", day: 4 },
    Parcel { id: "B4", city: "Rome", day: 6 },
  ]

  var books = Reconciliation.new(sent, billed)
  books.match_pairs(
    "near",
    a => a.city,
    b => b.city,
    veto: (a, b) => days_between(a, b) > 3,
    distance: days_between,
  )

  for group in books.matches {
    Console.print("{group.pass} matched {group.left[0].item.id} with {group.right[0].item.id}")
  }

  for group in books.ambiguous {
    Console.print("{group.pass} held {group.right.map(row => row.item.id).join(", ")}")
  }

  for leftover in books.left_leftovers {
    for miss in leftover.misses {
      Console.print("{miss.pass} failed {leftover.item.id}: {miss.reason}")
    }
  }
}
```
```text
near matched S2 with B1
near matched S1 with B2
near held B3, B4
near failed S3: each of its candidates was matched with a closer row
```

- **A distance sets no limit.** It only ranks candidates, so two rows that are each other's only
  candidate match however far apart they are. For a limit, use the veto.
- **A row that loses all of its candidates to closer rows is `:beaten`,** and later passes see it.
- **A tie is held.** If a row's closest remaining candidates are equally close, it's held with them.
  So is a row whose closest remaining candidate is held, since the reviewer may give it that one.
  Rows that are held and are each other's candidates share a group.
- **A second measure can break ties,** if you fold it into the distance. `days * 1000 + kilos` only
  works while `kilos` is under 1,000. Beyond that it can outweigh a day, so choose a factor that's
  larger than the second measure can be.
- **A distance has to return a number.** The compiler refuses one that has a failure of its own. It
  suggests converting the failure, but there's nothing to convert it to. If a row can't be measured,
  as when its date is bad, give it no key or veto it, and have the distance panic if it's asked.
- **Don't call `no_distance` from a distance.** It's the default, and it fails to show that none was
  given. A distance that calls it may stop the program, or may be taken for no distance. Once it has
  failed, it may be shown any leftovers, even ones that have no key. Any other distance is only
  shown candidates.
- **It costs time and memory for every pair of rows that share a key,** so keep the key tight if the
  lists are long.

## Reviewing what's held
You can record a reviewer's decisions before, between or after passes. A decision names rows by
their positions in the left and right inputs, from 0 and in any order. It isn't listed as a pass.

```stet
import local/reconcile { Reconciliation }

data Parcel { id: Text, kilos: Int, city: Text }

fn main() {
  sent: List<Parcel> = [
    Parcel { id: "S0", kilos: 3, city: "Rome" },
    Parcel { id: "S1", kilos: 8, city: "Rome" },
  ]

  billed: List<Parcel> = [
    Parcel { id: "B0", kilos: 4, city: "Rome" },
    Parcel { id: "B1", kilos: 8, city: "Rome" },
    Parcel { id: "B2", kilos: 8, city: "Roma" },
  ]

  var books = Reconciliation.new(sent, billed)
  books.match_pairs("city", a => a.city, b => b.city)
  for group in books.ambiguous {
    left = group.left.map(row => row.position)
    right = group.right.map(row => row.position)
    Console.print("{group.pass} held {left} and {right}")
  }

  // The reviewer finds that B0 is the bill for S0, and that B1 isn't the one for S1.
  books.match_by_hand("Ada", [0], [0])
  books.keep_apart(1, 1)

  // A slip is refused, and the review goes on.
  books.match_by_hand("Ada", [1], [1]) catch refusal { Console.print("refused: {refusal}") }

  // S1 was its group's last left row, so B1 is released too.
  books.release([1], [])
  books.match_pairs("weight", a => a.kilos, b => b.kilos)

  for group in books.matches {
    left = group.left.map(row => row.item.id).join(", ")
    right = group.right.map(row => row.item.id).join(", ")
    how = if group.is_by_hand { " by hand" } else { "" }
    Console.print("{group.pass} matched {left} with {right}{how}")
  }

  for leftover in books.right_leftovers {
    for miss in leftover.misses {
      Console.print("{miss.pass} failed {leftover.item.id}: {miss.reason}")
    }
  }
}
```
```text
city held [0, 1] and [0, 1]
refused: left row 1 and right row 1 are kept apart
Ada matched S0 with B0 by hand
weight matched S1 with B2
city failed B1: it was ambiguous
weight failed B1: every match for it has rows that are kept apart
```

**`match_by_hand(label, left, right)`** makes one match of one or more rows from each side, whatever
keys, totals or vetoes said. Each row may be left over, or held in any group.

**`release(left, right)`** makes any number of held rows leftovers, which later passes see. A
released row keeps its earlier reasons, and gets one for each pass since.

After either, what remains of an ambiguous group stays held, with its name and place, even if that's
one row a side. But if either side is now empty, the group goes and its other rows are released.

**`keep_apart(left, right)`** says for good that two rows, each left over or held, don't belong
together. It moves neither. No later pass or decision puts them in one match, and no veto is asked
about that pair, or about a group that has both. Other candidates can still link them into one
ambiguous group.

A decision that breaks a rule changes nothing, and fails with a `Refusal`, which you can print or
match on. A `row` here is `:left(position)` or `:right(position)`.

| Refusal | What it means |
|-|-|
| `:no_such_row(row)` | That input has no such position. |
| `:named_twice(row)` | The decision names the row more than once. |
| `:already_matched(row)` | The row is in a match. |
| `:not_held(row)` | A release names a leftover. |
| `:empty_side` | A match names no row on one of its sides. |
| `:kept_apart(pair)` | A match names the rows at `pair.left` and `pair.right`, which are kept apart. |

### Resuming a review
The package doesn't save a review. To resume one, make a new Reconciliation of the same rows, and
replay its passes and decisions in the order that they first ran. Save each decision with the rows'
own ids, and not their positions, since those change with the order of an export.

```stet
import local/reconcile { Reconciliation }

data Parcel { id: Text, city: Text }
data SavedMatch { reviewer: Text, sent_id: Text, billed_id: Text }

fn positions_by_id(parcels: [Parcel]) -> Map<Text, Int> {
  var positions = Map<Text, Int>()
  for position, parcel in parcels { positions[parcel.id] = position }
  positions
}

fn resume(sent: List<Parcel>, billed: List<Parcel>, saved: [SavedMatch]) {
  left = positions_by_id(sent)
  right = positions_by_id(billed)
  var books = Reconciliation.new(sent, billed)
  books.match_pairs("city", a => a.city, b => b.city)
  for decision in saved {
    books.match_by_hand(decision.reviewer, [left[decision.sent_id]], [right[decision.billed_id]])
  }

  for group in books.matches {
    bill = group.right[0]
    Console.print("{group.left[0].item.id} matches {bill.item.id}, at position {bill.position}")
  }
}

fn main() {
  sent: List<Parcel> = [Parcel { id: "S1", city: "Rome" }]
  billed: List<Parcel> = [Parcel { id: "B1", city: "Rome" }, Parcel { id: "B2", city: "Rome" }]
  saved = [SavedMatch { reviewer: "Ada", sent_id: "S1", billed_id: "B2" }]
  resume(sent, billed, saved)

  // The next export lists the bills in another order.
  resume(sent, billed.reversed(), saved)
}
```
```text
S1 matches B2, at position 1
S1 matches B2, at position 0
```

## Results
You can read these fields after any pass or decision.

| Field | What it holds |
|-|-|
| `matches`, `ambiguous` | A `Group` for each, with the name of its `pass` and its `left` and `right` rows. If it `is_by_hand`, then `pass` is its label. A `Row` has an `item` and its `position` in the input, from 0. |
| `left_leftovers`, `right_leftovers` | A `Leftover` for each, with its `item`, its `position` and its `misses`, one for each pass. A `Miss` has the `pass` and a `reason`. |
| `passes` | The names of the passes that have run. |

| Reason | What it means |
|-|-|
| `:no_key` | The key function returned none. |
| `:no_counterpart` | No leftover on the other side had the key. |
| `:vetoed` | The veto refused every pair that the item could be in, or its group. Pairs that are kept apart don't count. |
| `:totals_differ(totals)` | Its group added up to `totals.left` and `totals.right`. |
| `:kept_apart` | It was kept apart from every counterpart with its key. In a totals pass, its group's totals agreed, but two of the rows were kept apart. |
| `:beaten` | It had candidates, and the pass's distance matched each of them with a closer row. |
| `:ambiguous` | This pass held it, and it has been released since. |
| `:held` | It was held for review when this pass ran. |

Groups are listed in the order of the passes and decisions that made them. Rows and leftovers keep
the order of the input.

## What's proved
Stet's prover has checked these rules for lists of any length. It uses Ints for the items, with
keys, amounts, vetoes and distances that are looked up in tables that may hold anything.

- After any passes and decisions, every item is in exactly one match, one ambiguous group or the
  leftovers, with its own position.
- No pass or decision undoes or changes an earlier match, and no pass changes an ambiguous group.
- Every group has rows on both sides, in the order of the input. One that a pass made carries its
  name, and isn't marked as made by hand.
- A pair pass only matches leftovers that are candidates. Two candidates that both stay unmatched
  are held in the same group. An item is left over exactly when it has no candidate, or is beaten.
  - With no distance, two rows match exactly when each is the other's only candidate.
  - With a distance, two candidates match exactly when every rival is farther away, or is matched
    with a closer row. A rival is another candidate of either one.
  - An item is beaten exactly when it had candidates, and each was matched with a closer row.
- A totals pass matches a left item with a right one exactly when both were leftovers with the same
  key, that key's exact totals agree, no two of its rows are kept apart, and the veto doesn't object
  to the batches of just that key's items. It holds nothing.
- Every leftover has one miss for each pass, under that pass's name. Its reason is the true one,
  totals included, and nothing later changes it. A released row gets its earlier reasons back, then
  `:ambiguous`, and then `:held` for each pass since. Leftovers keep the order of the input.
- Two rows that are kept apart stay so, and are never in one match. Keeping them apart moves no row.
- A match by hand adds one match, of just the rows that it names, with its label and its mark. After
  that or a release, the ambiguous groups are the old ones in order, less the rows that were named
  and the groups that lost a side.
- A decision is refused exactly when it breaks a rule. What its refusal says is true, and it changes
  nothing. No decision panics.
- Shuffling the inputs doesn't change which items are matched with each other, or which are left
  over, after any series of passes, with or without distances. With decisions in between, no pass
  makes the two orders differ.
- No method of a Batch depends on the order of its items.
- Every decision ends, and so does every pass, if your functions do.

The proofs say nothing of time or memory, and the rules about a pass are for calls that return. If
one of your functions panics, so does the pass. A veto isn't asked about every pair, and a Batch's
`any` and `all` stop early, so a veto that panics may do so in one order and not in another.

To check the proofs yourself, run `stet prove deps` in your project. The claims are in
reconcile.stet, decisions.stet, proofs/tables.stet and proofs/shuffle.stet, and rules.stet defines
what each pass and decision has to do.

## What's only tested
The tests compare the package with a slow model, on generated lists, passes and reviews, and they
run this page's examples. These things are tested, but aren't proved:

- The rules above hold for other types of item and key, such as texts and records.
- Rivals that no chain of candidates links are held in separate groups.
- Shuffling the inputs changes no ambiguous group and no reason.
- A decision that names the same items has the same effect after a shuffle.
- The compiler refuses a key, an amount, a veto or a distance that keeps state, and each way that we
  know to read a Batch's order. The proof about shuffling relies on that.
- Amounts, vetoes and distances are only shown the rows that this page says they are.
- A distance that can fail is treated as this page says.
- Each of a Batch's methods returns the right answer, and each reason and refusal prints properly.
- Your `stet release` repeats none of these proofs, unless a claim of yours relies on one.
- A pair pass never panics when it looks up an item to show your veto or distance.
- Passes and decisions work on a million items a side, and decisions stay quick among 100,000.

## Further reading
LIMITS.md has rough times, the package's run-time checks, and how to rely on its claims in your own.
AGENTS.md shows a programmer around the code, the proofs and the tests.
