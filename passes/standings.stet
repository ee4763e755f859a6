// Works out which candidates are matched and which are held, from their distances.

// The indexes of two candidates, and how far apart they are.
pub data Pair { left: Size, right: Size, distance: Int }

pub type Standing = free | paired(Pair) | held

pub type Standings {
  pub readonly left: List<Standing>,
  pub readonly right: List<Standing>,
  // The pairs that have been ruled on. Only the claims read these, and they aren't stored.
  pub readonly seen: ProofOnly<List<Pair>>,
}

pub fn Standings.new(left_count: Size, right_count: Size) -> Standings {
  claim result.left.size == left_count and result.right.size == right_count
  claim result.seen.size == 0 and result.is_sound() and result.pairs_exist()

  Standings {
    left: List.filled(left_count, Standing.free),
    right: List.filled(right_count, Standing.free),
    seen: proof_only([]),
  }
}

// Rules on all the candidates that share a key, closest first.
pub fn Standings.settle(edit self, take candidates: List<Pair>) {
  require every pair in candidates { @may_consider(pair) }
  claim never panics

  spec given = old candidates
  spec applies = (old self).is_sound()
    and given.all_distinct(pair => pair)
    and every pair in given {
      every other in old @seen { not other.touches(pair) }
    }

  claim @left.size == old @left.size and @right.size == old @right.size
  claim every pair: Pair {
    @seen.has(pair) == ((old @seen).has(pair) or given.has(pair))
  }

  claim if applies { @is_sound() }
  claim if (old self).pairs_exist() { @pairs_exist() }

  candidates.sort_by_int(pair => pair.distance)
  for at, pair in candidates {
    invariant @seen == old @seen + candidates[..at]
    invariant every each in candidates { @may_consider(each) }

    // The sort leaves no closer rival still to come, so each pair keeps the standings sound.
    invariant if applies { @is_sound() }

    @consider(pair)
  }
}

// Takes a pair that's no closer than any before it. Two free items are paired, but that only stands
// if no rival turns out to be as close. So it doesn't matter which of the two comes first.
fn Standings.consider(edit self, pair: Pair) {
  claim every other: Pair {
    if (old self).may_consider(other) { @may_consider(other) }
  }

  claim @left.size == old @left.size and @right.size == old @right.size
  claim @seen == old @seen + [pair]
  claim if (old self).is_sound() and (old self).may_come_next(pair) { @is_sound() }

  @seen = proof_only(@seen + [pair])
  left = @left[pair.left]
  right = @right[pair.right]
  if left.beats(pair.distance) or right.beats(pair.distance) { return }
  if left == :free and right == :free { return @set(pair, :paired(pair)) }

  // It either ties with an earlier pair, or has an item that a tie has already held.
  if left is :paired(rival) { @set(rival, :held) }
  if right is :paired(rival) { @set(rival, :held) }
  @set(pair, :held)
}

fn Standings.set(edit self, pair: Pair, standing: Standing) {
  @left[pair.left] = standing
  @right[pair.right] = standing
}

// Whether an item is paired with one that's closer than this.
pub fn Standing.beats(self, distance: Int) -> Bool {
  self is :paired(pair) and pair.distance < distance
}

// Whether two items are paired with each other, or are both held.
pub fn Standings.links(self, left: Size, right: Size) -> Bool {
  @left.get(left) is some(standing) and standing != :free and @right.get(right) == standing
}

// Whether both items of a pair exist, as do any that they're paired with.
fn Standings.may_consider(self, pair: Pair) -> Bool {
  @has_both(pair)
    and (@left[pair.left] is not :paired(rival) or @has_both(rival))
    and (@right[pair.right] is not :paired(other) or @has_both(other))
}

fn Standings.has_both(self, pair: Pair) -> Bool {
  pair.left < @left.size and pair.right < @right.size
}

// The claims above are written in terms of these definitions.

// Whether the items stand as the pairs that have been seen say that they should.
pub spec fn Standings.is_sound(self) -> Bool {
  @has_ruled_on_all() and @pairs_are_mutual() and @holds_are_mutual() and @holds_have_rivals()
}

// Whether every item that's paired is paired with one that exists.
pub spec fn Standings.pairs_exist(self) -> Bool {
  opaque
  every pair: Pair { not @has_both(pair) or @may_consider(pair) }
}

// Whether each pair has lost an item to a closer one, has won or is held.
spec fn Standings.has_ruled_on_all(self) -> Bool {
  every pair in @seen {
    pair.left < @left.size
      and pair.right < @right.size
      and (@left[pair.left].beats(pair.distance)
        or @right[pair.right].beats(pair.distance)
        or @are_both(pair, :paired(pair))
        or @are_both(pair, :held))
  }
}

spec fn Standings.pairs_are_mutual(self) -> Bool {
  (every at, standing in @left {
    if standing is :paired(pair) {
      @seen.has(pair) and pair.left == at and @are_both(pair, standing)
    }
  })
    and every at, standing in @right {
      if standing is :paired(pair) {
        @seen.has(pair) and pair.right == at and @are_both(pair, standing)
      }
    }
}

spec fn Standings.holds_are_mutual(self) -> Bool {
  (every at, standing in @left {
    if standing == :held {
      any pair in @seen { pair.left == at and @are_both(pair, :held) }
    }
  })
    and every at, standing in @right {
      if standing == :held {
        any pair in @seen { pair.right == at and @are_both(pair, :held) }
      }
    }
}

// Whether each pair that's held shares an item with another that is, and is at least as close.
spec fn Standings.holds_have_rivals(self) -> Bool {
  every pair in @seen {
    if @are_both(pair, :held) {
      any rival in @seen {
        rival != pair
          and rival.touches(pair)
          and rival.distance <= pair.distance
          and @are_both(rival, :held)
      }
    }
  }
}

// Whether a pair is new, and no farther one has been seen among its rivals or theirs.
spec fn Standings.may_come_next(self, pair: Pair) -> Bool {
  every rival in @seen {
    if rival.touches(pair) {
      rival != pair and rival.distance <= pair.distance and every other in @seen {
        if other.touches(rival) { other.distance <= pair.distance }
      }
    }
  }
}

// Whether two items are paired with each other.
pub spec fn Standings.pairs(self, left: Size, right: Size) -> Bool {
  @left.get(left) is some(:paired(pair)) and pair.right == right
}

pub spec fn Standings.holds(self, left: Size, right: Size) -> Bool {
  @left.get(left) == :held and @right.get(right) == :held
}

pub spec fn Standings.are_both(self, pair: Pair, standing: Standing) -> Bool {
  @left.get(pair.left) == standing and @right.get(pair.right) == standing
}

pub spec fn Pair.touches(self, other: Pair) -> Bool { @left == other.left or @right == other.right }
