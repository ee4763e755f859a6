// The proof that shuffling changes no match of a pass that has a distance. Whether two items win
// depends only on closer pairs, so it goes by induction on their distance.

part of proved

fn Pass.match_closest_in_both(self, edit plain: Numbers, edit mixed: Numbers) {
  proved require agree(plain, mixed) and @knows_what_is_apart(plain) and @knows_what_is_apart(mixed)
  claim agree(plain, mixed)
  claim plain.passes == old plain.passes + [@name] and mixed.passes == old mixed.passes + [@name]

  prove every a: Int {
    lefts(plain).has(a) == lefts(mixed).has(a) and rights(plain).has(a) == rights(mixed).has(a)
  }

  @match_closest(edit plain)
  @match_closest(edit mixed)

  spec one = Run { before: old plain, after: plain }
  spec other = Run { before: old mixed, after: mixed }
  proof @winners_carry_over(one, other)
  proof @winners_carry_over(other, one)
  prove every a: Int, b: Int { one.has_paired(a, b) == other.has_paired(a, b) }
  prove every a: Int { @leaves_left(one, a) == @leaves_left(other, a) }
  prove every b: Int { @leaves_right(one, b) == @leaves_right(other, b) }
}

// The state on either side of one pass.
spec data Run { before: Numbers, after: Numbers }

// Whether the pass matched the leftovers at two indexes.
spec fn Run.has_won(self, i: Int, j: Int) -> Bool {
  opaque
  @before.left_leftovers.get(i) is some(a)
    and @before.right_leftovers.get(j) is some(b)
    and @after.has_matched(a.row(), b.row())
}

// Whether it matched any leftovers that have these items.
spec fn Run.has_paired(self, a: Int, b: Int) -> Bool {
  opaque
  any i, x in lefts(@before) {
    any j, y in rights(@before) { x == a and y == b and @has_won(i, j) }
  }
}

// Whether it matched each of a left item's candidates, if it had any, with a closer item.
spec fn Pass.leaves_left(self, run: Run, a: Int) -> Bool {
  every b in rights(run.before) {
    if @are_candidates(a, b) {
      any rival: Int {
        run.has_paired(rival, b) and @distance(rival, b) < @distance(a, b)
      }
    }
  }
}

// The same, of a right item.
spec fn Pass.leaves_right(self, run: Run, b: Int) -> Bool {
  every a in lefts(run.before) {
    if @are_candidates(a, b) {
      any rival: Int {
        run.has_paired(a, rival) and @distance(a, rival) < @distance(a, b)
      }
    }
  }
}

// Whether the left item at `i` won a right one that's closer than `limit`.
spec fn Pass.left_beats(self, run: Run, i: Int, limit: Int) -> Bool {
  lefts(run.before).get(i) is some(a)
    and any j, b in rights(run.before) { run.has_won(i, j) and @distance(a, b) < limit }
}

// The same, of a right item.
spec fn Pass.right_beats(self, run: Run, j: Int, limit: Int) -> Bool {
  rights(run.before).get(j) is some(b)
    and any i, a in lefts(run.before) { run.has_won(i, j) and @distance(a, b) < limit }
}

// Whether the left item at `k` doesn't stop `a` from winning `b`.
spec fn Pass.left_yields(self, run: Run, k: Int, a: Int, b: Int) -> Bool {
  opaque
  lefts(run.before).get(k) is some(rival)
    and (not @are_candidates(rival, b)
      or @distance(a, b) < @distance(rival, b)
      or @left_beats(run, k, @distance(rival, b)))
}

// The same, of a right item.
spec fn Pass.right_yields(self, run: Run, k: Int, a: Int, b: Int) -> Bool {
  opaque
  rights(run.before).get(k) is some(rival)
    and (not @are_candidates(a, rival)
      or @distance(a, b) < @distance(a, rival)
      or @right_beats(run, k, @distance(a, rival)))
}

// What the pass's claims say of a run, without positions.
spec fn Pass.describes(self, run: Run) -> Bool {
  @picks_winners(run)
    and adds_matches(run.before, run.after, (a, b) => run.has_paired(a, b))
    and keeps(lefts(run.before), lefts(run.after), a => @leaves_left(run, a))
    and keeps(rights(run.before), rights(run.after), b => @leaves_right(run, b))
}

// The rule about which candidates win, by their indexes.
spec fn Pass.wins(self, run: Run, i: Int, j: Int) -> Bool {
  opaque
  lefts(run.before).get(i) is some(a)
    and rights(run.before).get(j) is some(b)
    and @are_candidates(a, b)
    and (every k in 0..lefts(run.before).size { k == i or @left_yields(run, k, a, b) })
    and every k in 0..rights(run.before).size { k == j or @right_yields(run, k, a, b) }
}

spec fn Pass.picks_winners(self, run: Run) -> Bool {
  opaque
  every i in 0..lefts(run.before).size {
    every j in 0..rights(run.before).size { run.has_won(i, j) == @wins(run, i, j) }
  }
}

spec fn start_alike(one: Run, other: Run) -> Bool {
  is_permutation(lefts(one.before), lefts(other.before))
    and is_permutation(rights(one.before), rights(other.before))
}

// Whether two items that are closer than `limit`, and were paired in one run, win in the other.
spec fn Pass.carries_over(self, one: Run, other: Run, limit: Int) -> Bool {
  every i, a in lefts(other.before) {
    every j, b in rights(other.before) {
      if one.has_paired(a, b) and @distance(a, b) < limit { other.has_won(i, j) }
    }
  }
}

proof fn Pass.winners_carry_over(self, one: Run, other: Run) {
  require @picks_winners(one) and @picks_winners(other) and start_alike(one, other)
  claim every i, a in lefts(other.before) {
    every j, b in rights(other.before) {
      if one.has_paired(a, b) { other.has_won(i, j) }
    }
  }

  claim every a: Int, b: Int {
    if one.has_paired(a, b) { other.has_paired(a, b) }
  }

  @closer_winners_carry_over(one, other, Int.max_value() + 1)
}

proof fn Pass.closer_winners_carry_over(self, one: Run, other: Run, limit: Int) {
  require @picks_winners(one) and @picks_winners(other) and start_alike(one, other)
  require limit >= Int.min_value()
  decreases limit - Int.min_value()
  claim @carries_over(one, other, limit)

  if limit > Int.min_value() {
    @closer_winners_carry_over(one, other, limit - 1)
    prove every i, a in lefts(one.before) {
      every j, b in rights(one.before) {
        every x, c in lefts(other.before) {
          every y, d in rights(other.before) {
            if one.has_won(i, j) and a == c and b == d and @distance(a, b) < limit {
              other.has_won(x, y)
            }
          }
        }
      }
    } by {
      @winner_carries_over(one, other, i, j, x, y, limit - 1)
    }
  }
}

// The step of the induction. `x` and `y` are the other run's indexes for the items at `i` and `j`.
proof fn Pass.winner_carries_over(
  self,
  one: Run,
  other: Run,
  i: Int,
  j: Int,
  x: Int,
  y: Int,
  limit: Int,
) {
  require @picks_winners(one) and @picks_winners(other) and start_alike(one, other)
  require lefts(one.before).get(i) is not none
    and lefts(one.before).get(i) == lefts(other.before).get(x)
  require rights(one.before).get(j) is not none
    and rights(one.before).get(j) == rights(other.before).get(y)

  spec a = lefts(one.before)[i]
  spec b = rights(one.before)[j]

  require one.has_won(i, j) and @distance(a, b) <= limit and @carries_over(one, other, limit)

  claim other.has_won(x, y)

  prove @wins(one, i, j)
  prove every k in 0..lefts(other.before).size {
    if k != x { @left_yields(other, k, a, b) }
  } by {
    // This rival, which may be a copy of `a`, was a rival in the first run too.
    has_the_same_rivals(lefts(one.before), lefts(other.before), i, x, k)
    @left_yields_in_both(one, other, k, a, b, limit)
  }

  prove every k in 0..rights(other.before).size {
    if k != y { @right_yields(other, k, a, b) }
  } by {
    // The same goes for the right.
    has_the_same_rivals(rights(one.before), rights(other.before), j, y, k)
    @right_yields_in_both(one, other, k, a, b, limit)
  }

  prove @wins(other, x, y)
}

proof fn Pass.left_yields_in_both(self, one: Run, other: Run, k: Int, a: Int, b: Int, limit: Int) {
  require start_alike(one, other) and @distance(a, b) <= limit and @carries_over(one, other, limit)
  require any at, rival in lefts(one.before) {
    lefts(other.before).get(k) == rival and @left_yields(one, at, a, b)
  }

  claim @left_yields(other, k, a, b)
}

proof fn Pass.right_yields_in_both(self, one: Run, other: Run, k: Int, a: Int, b: Int, limit: Int) {
  require start_alike(one, other) and @distance(a, b) <= limit and @carries_over(one, other, limit)
  require any at, rival in rights(one.before) {
    rights(other.before).get(k) == rival and @right_yields(one, at, a, b)
  }

  claim @right_yields(other, k, a, b)
}

// Setting one copy of an item aside leaves the same others in both orders.
proof fn has_the_same_rivals(items: [Int], shuffled: [Int], i: Int, x: Int, k: Int) {
  require is_permutation(items, shuffled) and 0 <= i < items.size
  require 0 <= x < shuffled.size and 0 <= k < shuffled.size and k != x and items[i] == shuffled[x]
  claim any at, item in items { at != i and item == shuffled[k] }

  rival = shuffled[k]
  is_the_only(items, i, item => item == rival)
  is_the_only(shuffled, k, item => item == rival)
}

// The rest restate the claims of match_pairs in terms of a Run.

proof fn Pass.closer_rows_are_closer_items(self, run: Run) {
  claim every i, a in run.before.left_leftovers {
    every b in run.before.right_leftovers {
      run.after.has_closer_right(
        run.before,
        a.row(),
        b.item,
        (c, d) => measure((x, y) => @distance(x, y), c, d),
      ) == @left_beats(run, i, @distance(a.item, b.item))
    }
  }

  claim every a in run.before.left_leftovers {
    every j, b in run.before.right_leftovers {
      run.after.has_closer_left(
        run.before,
        a.item,
        b.row(),
        (c, d) => measure((x, y) => @distance(x, y), c, d),
      ) == @right_beats(run, j, @distance(a.item, b.item))
    }
  }

  prove every i, a in run.before.left_leftovers {
    every j, b in run.before.right_leftovers {
      run.has_won(i, j) == run.after.has_matched(a.row(), b.row())
    }
  }
}

proof fn Pass.rows_pick_winners(self, run: Run) {
  require run.before.is_valid()
  require run.after.has_matched_winners(
    run.before,
    (a, b) => run.before.are_candidates(
      a,
      b,
      x => @left.key(x),
      y => @right.key(y),
      (x, y) => @vetoed_pairs.has((x, y)),
    ),
    (c, d) => measure((x, y) => @distance(x, y), c, d),
  )
  claim if @knows_what_is_apart(run.before) { @picks_winners(run) }

  if @knows_what_is_apart(run.before) {
    prove every i in 0..lefts(run.before).size {
      every j in 0..rights(run.before).size { run.has_won(i, j) == @wins(run, i, j) }
    } by {
      @rows_win(run, i, j)
    }
  }
}

proof fn Pass.rows_win(self, run: Run, i: Int, j: Int) {
  require 0 <= i < run.before.left_leftovers.size and 0 <= j < run.before.right_leftovers.size
  require run.before.is_valid() and @knows_what_is_apart(run.before)

  spec left = run.before.left_leftovers[i]
  spec right = run.before.right_leftovers[j]

  claim @wins(run, i, j) == run.after.wins(
    run.before,
    left.row(),
    right.row(),
    (a, b) => run.before.are_candidates(
      a,
      b,
      x => @left.key(x),
      y => @right.key(y),
      (x, y) => @vetoed_pairs.has((x, y)),
    ),
    (c, d) => measure((x, y) => @distance(x, y), c, d),
  )

  @closer_rows_are_closer_items(run)
  prove every k, rival in run.before.left_leftovers {
    (rival.position == left.position) == (k == i)
  }

  prove every k, rival in run.before.right_leftovers {
    (rival.position == right.position) == (k == j)
  }

  prove every k, rival in run.before.left_leftovers {
    @left_yields(run, k, left.item, right.item)
      == (not @are_candidates(rival.item, right.item)
        or @distance(left.item, right.item) < @distance(rival.item, right.item)
        or @left_beats(run, k, @distance(rival.item, right.item)))
  }

  prove every k, rival in run.before.right_leftovers {
    @right_yields(run, k, left.item, right.item)
      == (not @are_candidates(left.item, rival.item)
        or @distance(left.item, right.item) < @distance(left.item, rival.item)
        or @right_beats(run, k, @distance(left.item, rival.item)))
  }
}

proof fn pairs_are_added(run: Run) {
  require run.after.has_matched_only_leftovers(run.before)
  require run.before.matches.size <= run.after.matches.size
  require identical(run.after.matches[..run.before.matches.size], run.before.matches)
  claim adds_matches(run.before, run.after, (a, b) => run.has_paired(a, b))

  prove every x: Row<Int>, y: Row<Int> {
    if run.before.has_matched(x, y) { run.after.has_matched(x, y) }
  }

  prove every a: Int, b: Int {
    if are_matched(run.before, a, b) { are_matched(run.after, a, b) }
  }

  prove every a: Int, b: Int {
    if run.has_paired(a, b) {
      are_matched(run.after, a, b) and lefts(run.before).has(a) and rights(run.before).has(b)
    }
  }

  prove every x: Row<Int>, y: Row<Int> {
    if run.after.has_matched(x, y) and run.before.are_left_over(x, y) {
      run.has_paired(x.item, y.item)
    }
  }
}

proof fn Pass.losers_stay_left(self, run: Run) {
  require are_left_by(@name, run.before.left_leftovers, run.after.left_leftovers, row => {
    run.after.left_outcome(
      run.before,
      row,
      x => @left.key(x),
      y => @right.key(y),
      (x, y) => @vetoed_pairs.has((x, y)),
      (x, y) => @distance(x, y),
    )
  })

  claim if @knows_what_is_apart(run.before) and @picks_winners(run) {
    keeps(lefts(run.before), lefts(run.after), item => @leaves_left(run, item))
  }

  if @knows_what_is_apart(run.before) and @picks_winners(run) {
    @winners_carry_over(run, run)
    @closer_rows_are_closer_items(run)
    prove every row in run.before.left_leftovers {
      @leaves_left(run, row.item)
        == (run.after.left_outcome(
          run.before,
          row.row(),
          x => @left.key(x),
          y => @right.key(y),
          (x, y) => @vetoed_pairs.has((x, y)),
          (x, y) => @distance(x, y),
        ) != :grouped)
    }

    prove keeps_rows(
      run.before.left_leftovers,
      run.after.left_leftovers,
      item => @leaves_left(run, item),
    )
    rows_keep_items(
      run.before.left_leftovers,
      run.after.left_leftovers,
      item => @leaves_left(run, item),
    )
  }
}

proof fn Pass.losers_stay_right(self, run: Run) {
  require are_left_by(@name, run.before.right_leftovers, run.after.right_leftovers, row => {
    run.after.right_outcome(
      run.before,
      row,
      x => @left.key(x),
      y => @right.key(y),
      (x, y) => @vetoed_pairs.has((x, y)),
      (x, y) => @distance(x, y),
    )
  })

  claim if @knows_what_is_apart(run.before) and @picks_winners(run) {
    keeps(rights(run.before), rights(run.after), item => @leaves_right(run, item))
  }

  if @knows_what_is_apart(run.before) and @picks_winners(run) {
    @winners_carry_over(run, run)
    @closer_rows_are_closer_items(run)
    prove every row in run.before.right_leftovers {
      @leaves_right(run, row.item)
        == (run.after.right_outcome(
          run.before,
          row.row(),
          x => @left.key(x),
          y => @right.key(y),
          (x, y) => @vetoed_pairs.has((x, y)),
          (x, y) => @distance(x, y),
        ) != :grouped)
    }

    prove keeps_rows(
      run.before.right_leftovers,
      run.after.right_leftovers,
      item => @leaves_right(run, item),
    )
    rows_keep_items(
      run.before.right_leftovers,
      run.after.right_leftovers,
      item => @leaves_right(run, item),
    )
  }
}
