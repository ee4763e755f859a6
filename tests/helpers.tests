import reconcile { Group, Leftover, Reason }

// Writes each group as its pass and the positions on each side, as in "weight: [0, 2] [1]".
pub fn outline<L: Owned, R: Owned>(groups: [Group<L, R>]) -> List<Text> {
  groups.map(group => {
    "{group.pass}: {group.left.map(row => row.position)} {group.right.map(row => row.position)}"
  })
}

// Returns each leftover's position, and the reason that each pass gave it.
pub fn reasons<T: Owned>(leftovers: [Leftover<T>]) -> List<(Size, List<Reason>)> {
  leftovers.map(leftover => (leftover.position, leftover.misses.map(miss => miss.reason)))
}
