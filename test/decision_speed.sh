#!/usr/bin/env bash
# Times decisions among 100,000 of README.md's parcels a side. The unit is one shift, which moves
# both lists of parcels up by one place, so the limits hold on a slow or busy machine. It uses a
# project of its own, so that the package's proofs needn't be repeated for parcels.

source test/support/new_project.sh

cat > src/main.stet <<'STET'
import local/reconcile { Leftover, Reason, Reconciliation, Refusal }

const size = 100_000

data Parcel { id: Text, reference: Text? = none, kilos: Int, city: Text }
type Books = Reconciliation<Parcel, Parcel>

fn new_books() -> Books {
  rows = List.filled_by(size, n => Parcel { id: "S{n}", kilos: n, city: "Oslo" })
  Reconciliation.new(rows, rows)
}

fn median(take times: List<Int>) -> F64 { F64(times.sorted()[times.size / 2]) }

fn micros_for(work: fn() fails Refusal) -> Int {
  start = Clock.monotonic()
  work()
  (Clock.monotonic() - start).micros()
}

// Makes `count` decisions, and returns whether they typically took at most `limit` shifts. Each is
// followed by a shift, since the machine's load and what's in its cache can triple either time.
fn is_fast(title: Str, limit: F64, count: Size, decide: fn(Int) fails Refusal) -> Bool {
  spare = new_books()
  var left = copy spare.left_leftovers, right = copy spare.right_leftovers
  var times = List<Int>(), shifts = List<Int>()
  for n in 0..count {
    times.push(micros_for(() => decide(n)))
    shifts.push(micros_for(() => {
      left.push(left.remove(0))
      right.push(right.remove(0))
    }))
  }

  ratio = median(times) / median(shifts)
  Console.print("{title}: {times.sum() / count} us each, {ratio.to_fixed(1)} shifts of {limit}")
  ratio <= limit
}

fn are_just(leftovers: [Leftover<Parcel>], positions: [Int], reasons: [Reason]) -> Bool {
  leftovers.map(rest => Int(rest.position)) == positions
    and leftovers.all(rest => {
      rest.item.id == "S{rest.position}" and rest.misses.map(miss => miss.reason) == reasons
    })
}

fn replays_matches() -> Bool {
  var books = new_books()
  was_fast = is_fast("5,000 saved matches", 1.5, 5_000, n => {
    books.match_by_hand("Ada", [20 * n], [20 * n])
  })

  matched = books.matches.map(group => (group.left + group.right).map(row => row.item.kilos))
  rest = List.filled_by(size, n => n).filter(n => n % 20 != 0)
  was_fast
    and matched == List.filled_by(5_000, n => List.filled(2, 20 * n))
    and are_just(books.left_leftovers, rest, [])
    and are_just(books.right_leftovers, rest, [])
}

fn releases_groups() -> Bool {
  var books = new_books()
  books.match_pairs("kilos", a => a.kilos % 5_000, b => b.kilos % 5_000)
  was_fast = is_fast("5,000 groups released", 2.0, 5_000, n => {
    rows = List.filled_by(20, at => n + 5_000 * at)
    books.release(rows, rows)
  })

  all = List.filled_by(size, n => n)
  was_fast
    and books.ambiguous.is_empty()
    and are_just(books.left_leftovers, all, [:ambiguous])
    and are_just(books.right_leftovers, all, [:ambiguous])
}

type Decision = match_leftovers | release | match_held
type Place = front | spread | back

// The `count` positions that decision number n names on each side.
fn Place.rows(self, count: Size, n: Int) -> List<Int> {
  List.filled_by(count, at => match self {
    :front => n * count + at
    :spread => at * (size / count) + n
    :back => size - 1 - (n * count + at)
  })
}

// The limits are at least twice the slowest that we've seen, so that noise doesn't break them.
fn decides_quickly(decision: Decision, count: Size, place: Place) -> Bool {
  var books = new_books()
  if decision != :match_leftovers {
    held = Set.of(List.filled_by(30, n => n).flat_map(n => place.rows(count, n)))
    books.match_pairs(
      "held",
      a => if held.has(a.kilos) { true } else { none },
      b => held.has(b.kilos),
    )
  }

  limit = if count == 1 { 4.0 } else if count <= 200 { 7.0 } else { 14.0 }
  is_fast("{decision.name}, {count} a side, {place.name}", limit, 30, n => {
    rows = place.rows(count, n)
    match decision {
      :release => books.release(rows, rows)
      :match_leftovers | :match_held => books.match_by_hand("", rows, rows)
    }
  })
}

fn main() -> u8 {
  var results: List<Bool> = [replays_matches(), releases_groups()]
  for decision in Decision.all {
    for count in [1, 20, 1_000] {
      for place in Place.all { results.push(decides_quickly(decision, count, place)) }
    }
  }

  if results.has(false) { 1 } else { 0 }
}
STET

stet build > /dev/null
tmp/main
