// Compares the package with a slow model, which works out each item's fate by itself.

import reconcile { Group, Leftover, Reason, Totals }
import ./plans { Item, Pass, run_all }

// The positions are those of the item's whole group, in order.
data Company { pass: Text, left: List<Int>, right: List<Int> }
type Fate = matched(Company) | held(Company) | left_over(List<(Text, Reason)>)

data Entry { is_left: Bool, position: Int, item: Item, fate: Fate = :left_over([]) }

fn company(name: Str, members: [Entry]) -> Company {
  Company {
    pass: name,
    left: members.filter(entry => entry.is_left).map(entry => entry.position),
    right: members.filter(entry => not entry.is_left).map(entry => entry.position),
  }
}

fn is_vetoed(pass: Pass, a: Entry, b: Entry) -> Bool {
  if a.is_left { pass.forbids(a.item, b.item) } else { pass.forbids(b.item, a.item) }
}

fn model_fate(name: Str, pass: Pass, entry: Entry, open: [Entry]) -> Fate {
  :left_over(misses) = entry.fate else return entry.fate
  key = pass.key(entry.item) else return :left_over(misses + [(name, :no_key)])
  same_key = open.filter(other => pass.key(other.item) == key)
  own = same_key.filter(other => other.is_left == entry.is_left)
  opposite = same_key.filter(other => other.is_left != entry.is_left)
  if opposite.is_empty() { return :left_over(misses + [(name, :no_counterpart)]) }

  if pass.kind == :totals {
    left = same_key.filter(other => other.is_left).sum(other => Int(other.item.amount))
    right = same_key.sum(other => Int(other.item.amount)) - left
    if left != right {
      return :left_over(misses + [(name, :totals_differ(Totals { left, right }))])
    }

    is_refused = own.all(a => opposite.all(b => is_vetoed(pass, a, b)))
    if is_refused { return :left_over(misses + [(name, :vetoed)]) }
    return :matched(company(name, same_key))
  }

  var linked: List<Entry> = [entry]
  loop {
    grown = same_key.filter(a => {
      linked.any(b => a == b or (a.is_left != b.is_left and not is_vetoed(pass, a, b)))
    })

    if grown.size == linked.size { break }
    linked = grown
  }

  match linked.size {
    1 => :left_over(misses + [(name, :vetoed)])
    2 => :matched(company(name, linked))
    else => :held(company(name, linked))
  }
}

// Returns the fates of the left items, and then those of the right.
fn model(left: [Item], right: [Item], passes: [Pass]) -> List<Fate> {
  var entries = List<Entry>()
  for position, item in left { entries.push(Entry { is_left: true, position, item }) }
  for position, item in right { entries.push(Entry { is_left: false, position, item }) }
  for number, pass in passes {
    open = entries.filter(entry => entry.fate is :left_over(_))
    for edit entry in entries { entry.fate = model_fate("{number}", pass, entry, open) }
  }

  entries.map(entry => entry.fate)
}

fn company_of(group: Group<Item, Item>) -> Company {
  Company {
    pass: group.pass,
    left: group.left.map(row => row.position),
    right: group.right.map(row => row.position),
  }
}

fn fate_of(leftover: Leftover<Item>) -> Fate {
  :left_over(leftover.misses.map(miss => (miss.pass, miss.reason)))
}

// Each item has to turn up once, unchanged, with the fate that the model gives it.
fn agrees_with_model(left: [Item], right: [Item], passes: [Pass]) -> Bool {
  items = run_all(left, right, passes)
  var found = List<(Int, Item, Fate)>()
  for is_match in [true, false] {
    for group in if is_match { items.matches } else { items.ambiguous } {
      if group.left.is_empty() or group.right.is_empty() { return false }
      fate: Fate = if is_match { :matched(company_of(group)) } else { :held(company_of(group)) }
      for row in group.left { found.push((row.position, row.item, fate)) }
      for row in group.right { found.push((left.size + row.position, row.item, fate)) }
    }
  }

  for rest in items.left_leftovers { found.push((rest.position, rest.item, fate_of(rest))) }
  for rest in items.right_leftovers {
    found.push((left.size + rest.position, rest.item, fate_of(rest)))
  }

  inputs = left + right
  fates = model(left, right, passes)
  found.sorted_by(each => each.0) == List.filled_by(inputs.size, at => (at, inputs[at], fates[at]))
    and items.left_leftovers.map(rest => rest.position).is_sorted()
    and items.right_leftovers.map(rest => rest.position).is_sorted()
}

// The model takes too long on large inputs. The tests in rules.tests have no such limits.
type FewItems = List<Item> where it.size <= 12
type FewPasses = List<Pass> where it.size <= 5

test "it agrees with the model" (left: FewItems, right: FewItems, passes: FewPasses) {
  expect agrees_with_model(left, right, passes)
}

test "it agrees with the model on every way to veto the pairs of 3 items and 4" {
  items = List.filled_by(4, tag => Item { fine: none, coarse: true, amount: 0, tag })
  for vetoes in 0..(1 << 12) {
    pass = Pass { kind: :pairs, field: :nothing, vetoes: u16(vetoes) }
    expect agrees_with_model(items[..3], items, [pass])
  }
}
