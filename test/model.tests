// Compares the package with a slow model, which works out each item's fate by itself.

import reconcile { Group, Leftover, Positions, Reason, Reconciliation, Refusal, RowId, Totals }
import ./plans { Item, Pass, Rows, Step, review_from, run_all }

// The positions are those of the item's whole group, in order.
data Company { pass: Text, left: List<Int>, right: List<Int>, is_by_hand: Bool = false }
type Fate = matched(Company) | held(Company) | left_over(List<(Text, Reason)>)

data Entry {
  is_left: Bool,
  position: Int,
  item: Item,
  fate: Fate = :left_over([]),
  // What each pass has made of it, which it's told if it's released.
  history: List<(Text, Reason)> = [],
  kept_from: List<RowId> = [],
}

fn Entry.id(self) -> RowId {
  if @is_left { :left(@position) } else { :right(@position) }
}

fn are_apart(a: Entry, b: Entry) -> Bool { a.kept_from.has(b.id()) or b.kept_from.has(a.id()) }

fn company(name: Str, members: [Entry]) -> Company {
  Company {
    pass: name,
    left: members.filter(entry => entry.is_left).map(entry => entry.position),
    right: members.filter(entry => not entry.is_left).map(entry => entry.position),
  }
}

fn is_vetoed(pass: Pass, a: Entry, b: Entry) -> Bool {
  if a.is_left { pass.forbids(a.item, b.item) } else { pass.forbids(b.item, a.item) }
}

fn are_candidates(pass: Pass, a: Entry, b: Entry) -> Bool {
  a.is_left != b.is_left and not are_apart(a, b) and not is_vetoed(pass, a, b)
}

// Returns two candidates that are closer to each other than either is to any other.
fn find_closest(pass: Pass, same_key: [Entry]) -> List<Entry>? {
  left = same_key.filter(entry => entry.is_left)
  right = same_key.filter(entry => not entry.is_left)
  for a in left {
    for b in right.filter(other => are_candidates(pass, a, other)) {
      distance = try pass.distance(a.item, b.item)
      as_close = (left.map(other => (other, b)) + right.map(other => (a, other))).count(
        ((x, y)) => {
          are_candidates(pass, x, y)
            and pass.distance(x.item, y.item) is some(its)
            and its <= distance
        }
      )

      // The pair itself is counted once from each side.
      if as_close == 2 { return [a, b] }
    }
  }

  none
}

fn model_fate(name: Str, pass: Pass, entry: Entry, open: [Entry]) -> Fate {
  :left_over(misses) = entry.fate else return entry.fate
  key = pass.key(entry.item) else return :left_over(misses + [(name, :no_key)])
  same_key = open.filter(other => pass.key(other.item) == key)
  own = same_key.filter(other => other.is_left == entry.is_left)
  opposite = same_key.filter(other => other.is_left != entry.is_left)
  if opposite.is_empty() { return :left_over(misses + [(name, :no_counterpart)]) }

  if pass.kind == :totals {
    left = same_key.filter(other => other.is_left).sum(other => Int(other.item.amount))
    right = same_key.sum(other => Int(other.item.amount)) - left
    if left != right {
      return :left_over(misses + [(name, :totals_differ(Totals { left, right }))])
    }

    if own.any(a => opposite.any(b => are_apart(a, b))) {
      return :left_over(misses + [(name, :kept_apart)])
    }

    is_refused = own.all(a => opposite.all(b => is_vetoed(pass, a, b)))
    if is_refused { return :left_over(misses + [(name, :vetoed)]) }
    return :matched(company(name, same_key))
  }

  if opposite.all(other => are_apart(entry, other)) {
    return :left_over(misses + [(name, :kept_apart)])
  }

  if not opposite.any(other => are_candidates(pass, entry, other)) {
    return :left_over(misses + [(name, :vetoed)])
  }

  var remaining = copy same_key
  while find_closest(pass, remaining) is some(winners) {
    if winners.has(entry) { return :matched(company(name, winners)) }
    remaining.retain(other => not winners.has(other))
  }

  var linked: List<Entry> = [entry]
  loop {
    grown = remaining.filter(a => linked.any(b => a == b or are_candidates(pass, a, b)))
    if grown.size == linked.size { break }
    linked = grown
  }

  match linked.size {
    1 => :left_over(misses + [(name, :beaten)])
    2 => :matched(company(name, linked))
    else => :held(company(name, linked))
  }
}

// Returns the left items, and then the right.
fn entries_for(left: [Item], right: [Item]) -> List<Entry> {
  var entries = List<Entry>()
  for position, item in left { entries.push(Entry { is_left: true, position, item }) }
  for position, item in right { entries.push(Entry { is_left: false, position, item }) }
  entries
}

fn model_pass(edit entries: List<Entry>, name: Str, pass: Pass) {
  open = entries.filter(entry => entry.fate is :left_over(_))
  for edit entry in entries {
    was_held = entry.fate is :held(_)
    entry.fate = model_fate(name, pass, entry, open)
    match entry.fate {
      :left_over(misses) => entry.history = misses
      :held(_) => entry.history.push((name, if was_held { :held } else { :ambiguous }))
      :matched(_) => {}
    }
  }
}

fn rows_named(step: Step) -> List<RowId> {
  match step {
    :pass(_) => []
    :by_hand(rows) | :release(rows) =>
      rows.left.map(at => RowId.left(at)) + rows.right.map(at => RowId.right(at))
    :keep_apart((left, right)) => [:left(left), :right(right)]
  }
}

// Returns every refusal that would be true of a step.
fn broken_rules(entries: [Entry], step: Step) -> List<Refusal> {
  named = rows_named(step)
  var broken = List<Refusal>()
  for id in named {
    if named.count(other => other == id) > 1 { broken.push(:named_twice(id)) }
    match entries.first_where(entry => entry.id() == id)?.fate {
      none => broken.push(:no_such_row(id))
      some(:matched(_)) => broken.push(:already_matched(id))
      some(:left_over(_)) if step is :release(_) => broken.push(:not_held(id))
      else => {}
    }
  }

  :by_hand(rows) = step else return broken
  if rows.left.is_empty() or rows.right.is_empty() { broken.push(:empty_side) }
  members = entries.filter(entry => named.has(entry.id()))
  for a in members {
    for b in members {
      if a.is_left and are_apart(a, b) {
        broken.push(:kept_apart(Positions { left: a.position, right: b.position }))
      }
    }
  }

  broken
}

// Carries out a step that breaks no rule.
fn model_step(edit entries: List<Entry>, name: Str, step: Step) {
  if step is :pass(pass) { return model_pass(edit entries, name, pass) }

  named = rows_named(step)
  by_hand = Company {
    ..company(name, entries.filter(entry => named.has(entry.id()))),
    is_by_hand: true,
  }

  for edit entry in entries {
    if not named.has(entry.id()) { continue }
    match step {
      :by_hand(_) => entry.fate = :matched(by_hand)
      :release(_) => entry.fate = :left_over(entry.history)
      else => entry.kept_from += named.filter(id => id != entry.id())
    }
  }

  before = copy entries
  for edit entry in entries {
    :held(group) = entry.fate else continue
    rest = company(group.pass, before.filter(other => other.fate == entry.fate))
    has_both_sides = not rest.left.is_empty() and not rest.right.is_empty()
    entry.fate = if has_both_sides { :held(rest) } else { :left_over(entry.history) }
  }
}

fn company_of(group: Group<Item, Item>) -> Company {
  Company {
    pass: group.pass,
    left: group.left.map(row => row.position),
    right: group.right.map(row => row.position),
    is_by_hand: group.is_by_hand,
  }
}

fn fate_of(leftover: Leftover<Item>) -> Fate {
  :left_over(leftover.misses.map(miss => (miss.pass, miss.reason)))
}

// Each item has to turn up once, unchanged, with the fate that the model gives it.
fn agree(items: Reconciliation<Item, Item>, entries: [Entry]) -> Bool {
  left = entries.filter(entry => entry.is_left)
  var found = List<(Int, Item, Fate)>()
  for is_match in [true, false] {
    for group in if is_match { items.matches } else { items.ambiguous } {
      if group.left.is_empty() or group.right.is_empty() { return false }
      fate: Fate = if is_match { :matched(company_of(group)) } else { :held(company_of(group)) }
      for row in group.left { found.push((row.position, row.item, fate)) }
      for row in group.right { found.push((left.size + row.position, row.item, fate)) }
    }
  }

  for rest in items.left_leftovers { found.push((rest.position, rest.item, fate_of(rest))) }
  for rest in items.right_leftovers {
    found.push((left.size + rest.position, rest.item, fate_of(rest)))
  }

  found.sorted_by(each => each.0)
      == List.filled_by(entries.size, at => (at, entries[at].item, entries[at].fate))
    and items.left_leftovers.map(rest => rest.position).is_sorted()
    and items.right_leftovers.map(rest => rest.position).is_sorted()
}

fn agrees_with_model(left: [Item], right: [Item], passes: [Pass]) -> Bool {
  var entries = entries_for(left, right)
  for number, pass in passes { model_pass(edit entries, "{number}", pass) }
  agree(run_all(left, right, passes), entries)
}

// The model takes too long on large inputs. The tests in rules.tests have no such limits.
type FewItems = List<Item> where it.size <= 12
type FewPasses = List<Pass> where it.size <= 5

test "it agrees with the model" (left: FewItems, right: FewItems, passes: FewPasses) {
  expect agrees_with_model(left, right, passes)
}

test "it agrees with the model on every way to veto the pairs of 3 items and 4" {
  items = List.filled_by(4, tag => Item { fine: none, coarse: true, amount: 0, tag })
  for vetoes in 0..(1 << 12) {
    pass = Pass { kind: :pairs, field: :nothing, vetoes: u16(vetoes) }
    expect agrees_with_model(items[..3], items, [pass])
  }
}

test "it agrees with the model on every way to veto or rank the pairs of 3 items and 3" {
  items = List.filled_by(3, tag => Item { fine: none, coarse: true, amount: 0, tag })
  for ways in 0..3.pow(9) {
    // Each pair has a digit, which is its distance, or 2 if it's vetoed.
    var vetoes = 0, distances = 0
    for pair in 0..9 {
      digit = ways / 3.pow(pair) % 3
      bit = pair / 3 * 4 + pair % 3
      if digit == 2 { vetoes += 1 << bit } else { distances += digit << (2 * bit) }
    }

    pass = Pass { kind: :pairs, field: :nothing, vetoes: u16(vetoes), distances: u32(distances) }
    expect agrees_with_model(items, items, [pass])
  }
}

test "it agrees with the model after each step of a review, and so do its refusals" (seed: u64) {
  review = review_from(seed)
  var items = Reconciliation.new(review.left, review.right)
  var entries = entries_for(review.left, review.right)
  for number, step in review.steps {
    broken = broken_rules(entries, step)
    if step.run("{number}", edit items) is some(refusal) {
      expect broken.has(refusal)
    } else {
      expect broken.is_empty()
      model_step(edit entries, "{number}", step)
    }

    expect agree(items, entries)

    // Each step is named by its number, and its groups come after the earlier ones.
    expect items.matches.is_sorted_by(group => group.pass.pad_start(2))
    expect items.ambiguous.is_sorted_by(group => group.pass.pad_start(2))
  }
}
