// The pass that pairs single items.

import ./keys { Cluster, cluster_by_key }
import ./verdicts { Verdicts }

// `is_allowed` takes a left and a right index, and is only asked about items whose keys are equal.
pub fn decide<K: Key + Copy>(
  left_keys: [K?],
  right_keys: [K?],
  is_allowed: pure fn(Size, Size) -> Bool uses nothing,
) -> Verdicts {
  var verdicts = Verdicts.new(left_keys.size, right_keys.size)
  for same_key in take cluster_by_key(left_keys, right_keys) {
    if same_key.has_both_sides() {
      decide_key(edit verdicts, same_key, is_allowed)
    } else {
      verdicts.miss(same_key, :no_counterpart)
    }
  }

  verdicts
}

// Rules on the items that share one key. The veto may split them into several sets of rivals.
fn decide_key(
  edit verdicts: Verdicts,
  take same_key: Cluster,
  is_allowed: pure fn(Size, Size) -> Bool uses nothing,
) {
  var waiting = same_key
  while waiting.left.pop() is some(seed) {
    linked = take_linked(edit waiting, seed, is_allowed)
    if linked.right.is_empty() {
      verdicts.miss(linked, :vetoed)
    } else if linked.left.size == 1 and linked.right.size == 1 {
      verdicts.add_group(linked, :matched)
    } else {
      verdicts.add_group(linked, :ambiguous)
    }
  }

  verdicts.miss(waiting, :vetoed)
}

// Returns the left item `seed`, its candidates, their candidates and so on, and removes them from
// `waiting`. Each question to `is_allowed` either removes an item or finds a vetoed pair, so a key
// that thousands of items share is only slow if most of their pairs are vetoed.
fn take_linked(
  edit waiting: Cluster,
  seed: Size,
  is_allowed: pure fn(Size, Size) -> Bool uses nothing,
) -> Cluster {
  var linked = Cluster { left: [seed] }, left_done = 0, right_done = 0
  loop {
    if linked.left.get(left_done) is some(left) {
      move_where(edit waiting.right, edit linked.right, right => is_allowed(left, right))
      left_done += 1
    } else if linked.right.get(right_done) is some(right) {
      move_where(edit waiting.left, edit linked.left, left => is_allowed(left, right))
      right_done += 1
    } else {
      return linked
    }
  }
}

fn move_where(
  edit source: List<Size>,
  edit target: List<Size>,
  should_move: pure fn(Size) -> Bool uses nothing,
) {
  source.retain(index => {
    moves = should_move(index)
    if moves { target.push(index) }
    not moves
  })
}
