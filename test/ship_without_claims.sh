#!/usr/bin/env bash
# `stet release` has to ship a user's program that has no claims, and prove none of ours for it.

source test/support/hard_functions.sh
source test/support/new_project.sh

# If a release had to prove any of the package's claims again, some user's function would defeat it.
# So this program calls all that the package offers, and has to be left with nothing to prove.
cat > src/main.stet <<'STET'
import local/reconcile { Reconciliation }

data Parcel { city: Text, kilos: Int }

fn main() {
  parcels = Env.args().map(city => Parcel { city: "{city}", kilos: 1 })
  var books = Reconciliation.new(parcels, parcels)
  books.match_pairs("", a => a.city, b => b.city)
  books.match_pairs("", a => a.city, b => b.city, (a, b) => a.kilos > b.kilos)
  books.match_pairs("", a => a.city, b => b.city, distance: (a, b) => a.kilos - b.kilos)
  books.match_totals("", a => a.city, b => b.city, a => a.kilos, b => b.kilos)
  books.match_totals("", a => a.city, b => b.city, a => a.kilos, b => b.kilos, (left, right) => {
    left.any(a => a.kilos > 9)
      or left.all(a => a.kilos > 5)
      or left.count(a => a.kilos > 1) > right.size()
      or left.sum(a => a.kilos) > 99
      or left.min(a => a.kilos) > right.max(b => b.kilos)
  })

  books.keep_apart(0, 1) catch refusal { Console.print("{refusal}") }
  books.match_by_hand("", [0], [0])
  books.release([1], [])

  for leftover in books.left_leftovers {
    for miss in leftover.misses { Console.print("{miss.reason}") }
  }
}
STET

stet release
if ! grep -qE '^claims: [0-9]+, not proved here' out/main.report; then
  echo "A user's release has to prove some of the package's claims."
  exit 1
fi

# It has to ship whatever its vetoes work out.
cat > src/main.stet <<STET
import local/reconcile { Reconciliation }

$hard_functions

fn main() {
  sent: List<Parcel> = [Parcel { city: "Oslo", kilos: 100 }, Parcel { city: "New York", kilos: 7 }]
  billed: List<Parcel> = [Parcel { city: "york", kilos: 7 }, Parcel { city: "Oslo", kilos: 102 }]
  var books = Reconciliation.new(sent, billed)
  pair_by_hard_vetoes(edit books)
  Console.print(books.matches.map(group => group.pass).join(", "))
}
STET

stet release
diff <(echo "within 2%, a word in common") <(out/main)
