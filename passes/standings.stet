// Works out which candidates are matched and which are held, from their distances.

// The indexes of two candidates, and how far apart they are.
pub data Pair { left: Size, right: Size, distance: Int }

pub type Standing = free | paired(Pair) | held

pub type Standings { pub readonly left: List<Standing>, pub readonly right: List<Standing> }

pub fn Standings.new(left_count: Size, right_count: Size) -> Standings {
  Standings {
    left: List.filled(left_count, Standing.free),
    right: List.filled(right_count, Standing.free),
  }
}

// Rules on all the candidates that share a key, closest first.
pub fn Standings.settle(edit self, take candidates: List<Pair>) {
  candidates.sort_by_int(pair => pair.distance)
  for pair in candidates { @consider(pair) }
}

// Takes a pair that's no closer than any before it. Two free items are paired, but that only stands
// if no rival turns out to be as close. So it doesn't matter which of the two comes first.
fn Standings.consider(edit self, pair: Pair) {
  left = @left[pair.left]
  right = @right[pair.right]
  if left.beats(pair.distance) or right.beats(pair.distance) { return }
  if left == :free and right == :free { return @set(pair, :paired(pair)) }

  // It either ties with an earlier pair, or has an item that a tie has already held.
  if left is :paired(rival) { @set(rival, :held) }
  if right is :paired(rival) { @set(rival, :held) }
  @set(pair, :held)
}

fn Standings.set(edit self, pair: Pair, standing: Standing) {
  @left[pair.left] = standing
  @right[pair.right] = standing
}

// Whether an item is paired with one that's closer than this.
fn Standing.beats(self, distance: Int) -> Bool {
  self is :paired(pair) and pair.distance < distance
}

// Whether two items are paired with each other, or are both held.
pub fn Standings.links(self, left: Size, right: Size) -> Bool {
  @left[left] != :free and @left[left] == @right[right]
}
