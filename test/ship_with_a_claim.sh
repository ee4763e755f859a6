#!/usr/bin/env bash
# `stet release` has to ship a user's program that has a claim of its own, whatever its types and
# functions are, and prove just that claim.

source test/support/hard_functions.sh
source test/support/new_project.sh

exit_code=$(cat <<'STET'
// The claim has nothing to do with the package.
fn exit_code(leftovers: Size) -> u8 {
  claim result <= 1

  if leftovers == 0 { 0 } else { 1 }
}
STET
)

# Takes a parcel's other field, its value, and the second part of the key for a parcel `p`.
pairs_by_date_and() {
  cat > src/main.stet <<STET
import time
import local/reconcile { Reconciliation }

data Parcel { date: time.Date, $1 }

$exit_code

fn main() -> u8 {
  rows: List<Parcel> = [Parcel { date: time.Date { year: 2027, month: 1, day: 8 }, $2 }]
  var books = Reconciliation.new(rows, rows)
  books.match_pairs("date", p => (p.date, $3), p => (p.date, $3))
  exit_code(books.left_leftovers.size)
}
STET
  stet release
  out/main
}

pairs_by_date_and 'weight: Int?' 'weight: 3' 'try p.weight'
pairs_by_date_and 'city: Text' 'city: "Oslo"' 'p.city'
pairs_by_date_and 'reference: Text?' 'reference: "A-100"' 'try p.reference'

# Any proof that's repeated for a user's types could give up on some of them. So this program calls
# all that the package offers, with many types, and its release has to prove just its own claim.
cat > src/main.stet <<STET
import time
import local/reconcile { Reconciliation }

pub type Price = Decimal(2)
pub type Kind = letter | box(Int) | held_until(time.Date)
data Address { city: Text, zip: u32? }

data Parcel {
  date: time.Date,
  weight: Int?,
  price: Price,
  kind: Kind,
  to: Address,
  tags: List<Text>,
  volume: F64,
  notes: Map<Text, Text>,
  contents: List<Parcel>,
}

$exit_code

fn weight(parcel: Parcel) -> Int { parcel.weight else panic("it has no weight") }

fn run_passes<K: Key + Copy>(
  edit books: Reconciliation<Parcel, Parcel>,
  key: pure fn(Parcel) -> K? uses nothing,
) {
  books.match_pairs("", key, key)
  books.match_pairs("", key, key, (a, b) => a.volume > b.volume, (a, b) => weight(a) - weight(b))
  books.match_totals("", key, key, weight, weight, (left, right) => left.size() > right.size())
}

fn main() -> u8 {
  var books = Reconciliation.new(List<Parcel>(), List<Parcel>())
  run_passes(edit books, p => p.date)
  run_passes(edit books, p => (p.date, try p.weight))
  run_passes(edit books, p => (p.date, p.to.city, p.weight, p.price))
  run_passes(edit books, p => (p.kind, p.to))
  run_passes(edit books, p => p.tags)
  books.keep_apart(0, 0) catch _ {}
  books.match_by_hand("", [0], [0]) catch _ {}
  books.release([0], [0]) catch _ {}
  exit_code(books.left_leftovers.size)
}
STET

# Without a limit, this could take many minutes to fail.
report=$(stet prove -v --time-limit 60 2>&1) || true
if ! grep -qE '^Proved +1 claim,' <<< "$report" || [[ $report == *deps/* ]]; then
  printf "A user's release has to prove some of the package's claims.\n%s\n" "$report"
  exit 1
fi

stet release
out/main

# The prover can't tell that this program's amounts, vetoes and distances return.
cat > src/main.stet <<STET
import local/reconcile { Reconciliation }

$hard_functions

$exit_code

fn main() -> u8 {
  sent: List<Parcel> = [
    Parcel { city: "Oslo", kilos: 100 },
    Parcel { city: "New York", kilos: 7 },
    Parcel { city: "Rome", kilos: 9 },
    Parcel { city: "Graz", kilos: 1 },
  ]

  billed: List<Parcel> = [
    Parcel { city: "york", kilos: 7 },
    Parcel { city: "Oslo", kilos: 102 },
    Parcel { city: "Rome", kilos: 4 },
    Parcel { city: "Rome", kilos: 5 },
    Parcel { city: "Linz", kilos: 2 },
  ]

  var books = Reconciliation.new(sent, billed)
  books.keep_apart(0, 0)
  books.match_by_hand("review", [3], [4])
  books.release([], [])
  pair_by_hard_vetoes(edit books)
  books.match_pairs("closest", a => a.kilos, b => b.kilos, distance: (a, b) => weight(a) - weight(b))
  books.match_totals("the rest", _ => 0, _ => 0, weight, weight, veto: (left, right) => {
    left.any(a => right.all(b => share_no_word(a, b)))
  })

  Console.print(books.matches.map(group => group.pass).join(", "))
  exit_code(books.left_leftovers.size + books.right_leftovers.size)
}
STET

stet release
diff <(echo "review, within 2%, a word in common, the rest") <(out/main)
