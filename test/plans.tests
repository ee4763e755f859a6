// Small lists, passes and decisions for the generated tests. They have few values, so that keys
// often collide and totals often agree.

import random
import reconcile { Reconciliation, Refusal }

pub type Color = red | green | blue
pub type Amount = Int where -1 <= it <= 2
pub type Tag = Int where 0 <= it <= 3
pub data Item { fine: Color?, coarse: Bool, amount: Amount, tag: Tag }

pub type Field = fine | coarse | nothing
pub type Kind = pairs | totals

// `vetoes` has a bit for each pair of tags. A group is vetoed if every pair in it is. `distances`
// has two bits for each, and a totals pass ignores it.
pub data Pass { kind: Kind, field: Field, vetoes: u16, distances: u32? = none }

pub fn Pass.key(self, item: Item) -> Int? {
  match @field {
    :fine => Int(try item.fine)
    :coarse => Int(item.coarse)
    :nothing => 0
  }
}

pub fn Pass.forbids(self, left: Item, right: Item) -> Bool {
  (@vetoes >> (left.tag * 4 + right.tag)) & 1 == 1
}

// The amounts count too, or nearly every row would be in a tie.
pub fn Pass.distance(self, left: Item, right: Item) -> Int? {
  by_tags = ((try @distances) >> (2 * (left.tag * 4 + right.tag))) & 3
  Int(by_tags) - left.amount * 4 + right.amount * 3
}

// A caller may give a row no key just because its other functions can't handle it.
fn Pass.keyed(self, item: Item) -> Item {
  if @key(item) is none { panic("the pass asked about a row that has no key") }
  item
}

pub fn Pass.run(self, name: Str, edit items: Reconciliation<Item, Item>) {
  match @kind {
    :pairs if @distances is not none => items.match_pairs(
      name,
      a => @key(a),
      b => @key(b),
      (a, b) => @forbids(@keyed(a), @keyed(b)),
      (a, b) => @distance(@keyed(a), @keyed(b)) else panic("this pass has distances"),
    )
    :pairs =>
      items.match_pairs(name, a => @key(a), b => @key(b), (a, b) => @forbids(@keyed(a), @keyed(b)))
    :totals => items.match_totals(
      name,
      a => @key(a),
      b => @key(b),
      a => @keyed(a).amount,
      b => @keyed(b).amount,
      veto: (left, right) => left.all(a => right.all(b => @forbids(@keyed(a), @keyed(b)))),
    )
  }
}

// Each pass is named by its number.
pub fn run_all(left: [Item], right: [Item], passes: [Pass]) -> Reconciliation<Item, Item> {
  var items = Reconciliation.new(copy left, copy right)
  for number, pass in passes { pass.run("{number}", edit items) }
  items
}

pub data Rows { left: List<Int>, right: List<Int> }
pub type Step = pass(Pass) | by_hand(Rows) | release(Rows) | keep_apart((Int, Int))

// Returns the refusal, if there is one.
pub fn Step.run(self, name: Str, edit items: Reconciliation<Item, Item>) -> Refusal? {
  {
    match self {
      :pass(pass) => pass.run(name, edit items)
      :by_hand(rows) => items.match_by_hand(name, rows.left, rows.right)
      :release(rows) => items.release(rows.left, rows.right)
      :keep_apart((left, right)) => items.keep_apart(left, right)
    }
  } catch refusal {
    return refusal
  }

  none
}

pub data Review { left: List<Item>, right: List<Item>, steps: List<Step> }

// Makes up two lists, and a mix of passes and decisions. Nearly every decision on arbitrary rows
// would be refused, so this runs each step, and mostly picks rows that the next one may name.
pub fn review_from(seed: u64) -> Review {
  var rng = random.new(seed)
  most = if rng.below(8) == 0 { 30 } else { 8 }
  left = List.filled_by(rng.below(most), _ => random_item(edit rng))
  right = List.filled_by(rng.below(most), _ => random_item(edit rng))
  var items = Reconciliation.new(left, right), steps = List<Step>()
  for _ in 0..20 {
    step = random_step(edit rng, items)
    _ = step.run("", edit items)
    steps.push(step)
  }

  Review { left, right, steps }
}

fn random_item(edit rng: random.Rng) -> Item {
  Item {
    fine: Color.all.get(rng.below(4)),
    coarse: rng.below(2) == 0,
    amount: rng.below(4) - 1,
    tag: rng.below(4),
  }
}

fn random_step(edit rng: random.Rng, items: Reconciliation<Item, Item>) -> Step {
  held = Rows {
    left: items.ambiguous.flat_map(group => group.left.map(row => Int(row.position))),
    right: items.ambiguous.flat_map(group => group.right.map(row => Int(row.position))),
  }

  open = Rows {
    left: held.left + items.left_leftovers.map(rest => Int(rest.position)),
    right: held.right + items.right_leftovers.map(rest => Int(rest.position)),
  }

  match rng.below(10) {
    0..=2 => :pass(Pass {
      kind: Kind.all[rng.below(2)],
      field: Field.all[rng.below(3)],
      vetoes: if rng.below(2) == 0 { 0 } else { u16(rng.below(1 << 16)) },
      distances: if rng.below(2) == 0 { none } else { u32(rng.below(1 << 32)) },
    })
    3 => :by_hand(open.pick_some(edit rng))
    4..=6 => :release(held.pick_some(edit rng))
    else => :keep_apart((pick(edit rng, open.left), pick(edit rng, open.right)))
  }
}

fn Rows.pick_some(self, edit rng: random.Rng) -> Rows {
  counts = [0, 1, 1, 1, 2, 3]
  Rows {
    left: List.filled_by(counts[rng.below(6)], _ => pick(edit rng, @left)),
    right: List.filled_by(counts[rng.below(6)], _ => pick(edit rng, @right)),
  }
}

fn pick(edit rng: random.Rng, likely: [Int]) -> Int {
  if rng.below(12) > 0 and rng.choice(likely) is some(position) {
    position
  } else {
    rng.below(9) - 1
  }
}
