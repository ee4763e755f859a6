import reconcile { Group, Leftover, Reason, Reconciliation }

// Writes each group as its pass and the positions on each side, as in "weight: [0, 2] [1]".
pub fn outline<L: Owned, R: Owned>(groups: [Group<L, R>]) -> List<Text> {
  groups.map(group => {
    "{group.pass}: {group.left.map(row => row.position)} {group.right.map(row => row.position)}"
  })
}

// Returns each leftover's position, and the reason that each pass gave it.
pub fn reasons<T: Owned>(leftovers: [Leftover<T>]) -> List<(Size, List<Reason>)> {
  leftovers.map(leftover => (leftover.position, leftover.misses.map(miss => miss.reason)))
}

// Each item is a letter, which is also its key.
pub type Letters = Reconciliation<Char, Char>

pub fn letters(left: Str, right: Str) -> Letters {
  Reconciliation.new(left.char_list(), right.char_list())
}

pub fn pair_up(edit books: Letters, pass: Str) { books.match_pairs(pass, a => a, b => b) }

pub fn have_same_results<T: Owned + Equal>(
  a: Reconciliation<T, T>,
  b: Reconciliation<T, T>,
) -> Bool {
  a.matches == b.matches
    and a.ambiguous == b.ambiguous
    and a.left_leftovers == b.left_leftovers
    and a.right_leftovers == b.right_leftovers
    and a.passes == b.passes
}
