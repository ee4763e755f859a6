#!/usr/bin/env bash
# A program that has a claim of its own has to be releasable, whatever types its keys and items have.

set -euo pipefail

package=$PWD
project=$(mktemp -d)
trap 'rm -rf "$project"' EXIT
cd "$project"
stet new . tool empty > /dev/null
stet add "$package" local/reconcile > /dev/null

# Takes a parcel's other field, its value, and the second part of the key for a parcel `p`.
pairs_by_date_and() {
  cat > src/main.stet <<STET
import time
import local/reconcile { Reconciliation }

data Parcel { date: time.Date, $1 }

fn exit_code(leftovers: Size) -> u8 {
  claim result <= 1

  if leftovers == 0 { 0 } else { 1 }
}

fn main() -> u8 {
  rows: List<Parcel> = [Parcel { date: time.Date { year: 2027, month: 1, day: 8 }, $2 }]
  var books = Reconciliation.new(rows, rows)
  books.match_pairs("date", p => (p.date, $3), p => (p.date, $3))
  exit_code(books.left_leftovers.size)
}
STET
  stet release
  out/main
}

pairs_by_date_and 'weight: Int?' 'weight: 3' 'try p.weight'
pairs_by_date_and 'city: Text' 'city: "Oslo"' 'p.city'
pairs_by_date_and 'reference: Text?' 'reference: "A-100"' 'try p.reference'
