// Small lists and passes for the generated tests. They have few values, so that keys often collide
// and totals often agree.

import reconcile { Reconciliation }

pub type Color = red | green | blue
pub type Amount = Int where -1 <= it <= 2
pub type Tag = Int where 0 <= it <= 3
pub data Item { fine: Color?, coarse: Bool, amount: Amount, tag: Tag }

pub type Field = fine | coarse | nothing
pub type Kind = pairs | totals

// `vetoes` has a bit for each pair of tags. A group is vetoed if every pair in it is.
pub data Pass { kind: Kind, field: Field, vetoes: u16 }

pub fn Pass.key(self, item: Item) -> Int? {
  match @field {
    :fine => Int(try item.fine)
    :coarse => Int(item.coarse)
    :nothing => 0
  }
}

pub fn Pass.forbids(self, left: Item, right: Item) -> Bool {
  (@vetoes >> (left.tag * 4 + right.tag)) & 1 == 1
}

pub fn Pass.run(self, name: Str, edit items: Reconciliation<Item, Item>) {
  match @kind {
    :pairs => items.match_pairs(name, a => @key(a), b => @key(b), (a, b) => @forbids(a, b))
    :totals => items.match_totals(
      name,
      a => @key(a),
      b => @key(b),
      a => a.amount,
      b => b.amount,
      veto: (left, right) => left.all(a => right.all(b => @forbids(a, b))),
    )
  }
}

// Each pass is named by its number.
pub fn run_all(left: [Item], right: [Item], passes: [Pass]) -> Reconciliation<Item, Item> {
  var items = Reconciliation.new(copy left, copy right)
  for number, pass in passes { pass.run("{number}", edit items) }
  items
}
