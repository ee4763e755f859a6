#!/usr/bin/env bash
# Releases a program that has a claim of its own, and whose keys, amounts, vetoes and distances the
# prover can't tell will return.

source test/support/new_project.sh

cat > src/main.stet <<'STET'
import local/reconcile { Reconciliation }

data Parcel { city: Text, kilos: Int, contents: List<Parcel> = [] }

fn weight(parcel: Parcel) -> Int { parcel.kilos + parcel.contents.sum(inner => weight(inner)) }

fn words(text: Str) -> Set<Text> { Set.of(text.words().map(word => word.lower_ascii())) }

fn share_no_word(a: Parcel, b: Parcel) -> Bool {
  words(a.city).intersection(words(b.city)).is_empty()
}

// The claim has nothing to do with the package.
fn exit_code(leftovers: Size) -> u8 {
  claim result <= 1

  if leftovers == 0 { 0 } else { 1 }
}

fn main() -> u8 {
  sent: List<Parcel> = [
    Parcel { city: "Oslo", kilos: 100 },
    Parcel { city: "New York", kilos: 7 },
    Parcel { city: "Rome", kilos: 9 },
    Parcel { city: "Graz", kilos: 1 },
  ]

  billed: List<Parcel> = [
    Parcel { city: "york", kilos: 7 },
    Parcel { city: "Oslo", kilos: 102 },
    Parcel { city: "Rome", kilos: 4 },
    Parcel { city: "Rome", kilos: 5 },
    Parcel { city: "Linz", kilos: 2 },
  ]

  var books = Reconciliation.new(sent, billed)
  books.keep_apart(0, 0)
  books.match_by_hand("review", [3], [4])
  books.release([], [])
  for percent in 0..5 {
    books.match_pairs("within {percent}%", a => a.city, b => b.city, veto: (a, b) => {
      (weight(a) - weight(b)).abs() * 100 > percent * weight(a)
    })
  }

  books.match_pairs("a word in common", a => a.kilos, b => b.kilos, veto: share_no_word)
  books.match_pairs("closest", a => a.kilos, b => b.kilos, distance: (a, b) => weight(a) - weight(b))
  books.match_totals("the rest", _ => 0, _ => 0, weight, weight, veto: (left, right) => {
    left.any(a => right.all(b => share_no_word(a, b)))
  })

  Console.print(books.matches.map(group => group.pass).join(", "))
  exit_code(books.left_leftovers.size + books.right_leftovers.size)
}
STET

stet release
diff <(echo "review, within 2%, a word in common, the rest") <(out/main)
