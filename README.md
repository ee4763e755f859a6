# reconcile
A Stet package that reconciles two lists through a series of ever looser keys. Each pass sees only
what the earlier ones left over, and equally good candidates are held for review, never guessed at.

Add it to your project with `stet add PATH/TO/THIS/FOLDER local/reconcile`.

```stet
import local/reconcile { Reconciliation }

data Parcel { id: Text, reference: Text? = none, kilos: Int, city: Text }

fn main() {
  sent: List<Parcel> = [
    Parcel { id: "S1", reference: "A-100", kilos: 12, city: "Oslo" },
    Parcel { id: "S2", kilos: 3, city: "Rome" },
    Parcel { id: "S3", kilos: 20, city: "Lyon" },
    Parcel { id: "S4", kilos: 3, city: "Graz" },
  ]

  billed: List<Parcel> = [
    Parcel { id: "B1", reference: "A-100", kilos: 13, city: "Oslo" },
    Parcel { id: "B2", kilos: 3, city: "Rome" },
    Parcel { id: "B3", kilos: 3, city: "Rome" },
    Parcel { id: "B4", kilos: 15, city: "Lyon" },
    Parcel { id: "B5", kilos: 5, city: "Lyon" },
  ]

  var books = Reconciliation.new(sent, billed)
  books.match_pairs("reference", a => a.reference, b => b.reference)
  books.match_pairs("weight", a => a.kilos, b => b.kilos, veto: (a, b) => a.city != b.city)
  books.match_totals("city", a => a.city, b => b.city, a => a.kilos, b => b.kilos)

  for group in books.matches {
    Console.print("{group.pass} matched {group.left.map(row => row.item.id).join(", ")}")
  }

  for group in books.ambiguous {
    Console.print("{group.pass} held {group.right.map(row => row.item.id).join(", ")}")
  }

  for leftover in books.left_leftovers {
    for miss in leftover.misses {
      Console.print("{miss.pass} failed {leftover.item.id}: {miss.reason}")
    }
  }
}
```
```text
reference matched S1
city matched S3
weight held B2, B3
reference failed S4: it has no key
weight failed S4: every match for it was vetoed
city failed S4: no leftover on the other side has its key
```
demo/main.stet is a longer example, which prints both sides in full.

## Passes
The two lists can hold different types, and each pass can use its own type of key.

**`match_pairs(name, left_key, right_key, veto)`** pairs single items. Two leftovers are candidates
if their keys are equal and the veto doesn't object. They're matched if neither has another
candidate. Otherwise they're held in one ambiguous group with their candidates, those candidates'
other candidates, and so on. No later pass sees a held item.

**`match_totals(name, left_key, right_key, left_amount, right_amount, veto)`** matches whole groups.
All the leftovers that share a key become one match if there are some on each side, their totals
agree and the veto doesn't object. Amounts are Ints and may be negative. Totals are exact, even
beyond the range of an Int.

- **A key function returns none for an item that has no key,** and such an item matches nothing in
  that pass. Do that for a blank reference too, since `""` is a key like any other. If a part of a
  key may be missing, write `a => (a.date, try a.weight)`. Without the `try`, two missing weights
  count as equal.
- **A veto returns true to refuse,** and can be left out. For a pair it gets the two items. For a
  group it gets a `Batch` for each side, as in `veto: (_, billed) => billed.size() > 3`. A Batch has
  `size()`, `any(f)`, `all(f)`, `count(f)`, `sum(f)`, `min(f)` and `max(f)`, and hides its order.
- **The functions have to be pure,** so they can't count calls or remember what they've seen.

## Results
You can read these fields after any pass.

| Field | What it holds |
|-|-|
| `matches`, `ambiguous` | A `Group` for each, with the name of its `pass` and its `left` and `right` rows. A `Row` has an `item` and its `position` in the input, from 0. |
| `left_leftovers`, `right_leftovers` | A `Leftover` for each, with its `item`, its `position` and its `misses`, one for each pass. A `Miss` has the `pass` and a `reason`. |
| `passes` | The names of the passes that have run. |

| Reason | What it means |
|-|-|
| `:no_key` | The key function returned none. |
| `:no_counterpart` | No leftover on the other side had the key. |
| `:vetoed` | The veto refused every pair that the item could be in, or its group. |
| `:totals_differ(totals)` | Its group added up to `totals.left` and `totals.right`. |

Groups are listed pass by pass. Rows and leftovers keep the order of the input.

A pass takes time in proportion to the leftovers plus the pairs that it vetoes. With a million items
on each side, that's under a second. The slow case is a loose key whose veto refuses nearly every
pair: 20,000 items a side under one such key take about a second, and twice as many take four times
as long. So put whatever has to be equal in the key, and not in the veto.

## What's proved
- Every item is in exactly one match, one ambiguous group or the leftovers, with its own position.
- A pass never undoes or changes an earlier match or ambiguous group.
- A pair pass matches a left item with a right one exactly when both were leftovers and each was the
  other's only candidate. That rule doesn't mention their order.
- A totals pass matches a left item with a right one only if both were leftovers with the same key,
  and that key's exact totals agree. It always does then, unless the veto objects.
- Every leftover has one miss for each pass, under that pass's name.

The proofs cover calls that return. They're checked for the types and functions in demo/, test/ and
proved.stet, which stands in for any keys, amounts and vetoes.

## What's only tested
Comparing the package with a slow model, on generated lists and passes, tests:
- which unmatched items are held, and how they're grouped
- which reason a miss gives, and which pass's name a group carries
- that every group has rows on both sides, and that rows keep their order
- that a group's veto sees just that group, and that its objection stops the match

Other tests shuffle the inputs and expect the same matches, ambiguous groups and reasons, try each
of a Batch's methods, and run each kind of pass on a million items a side.
