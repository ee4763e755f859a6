// The pair pass when it may have a distance, which lets the closest candidates win.

import ./keys { Cluster, cluster_by_key }
import ./pairs
import ./standings { Pair, Standings }
import ./verdicts { Verdicts }

// Both functions take a left and a right index. `distance` is only asked about candidates, and
// returns none if the pass has no distance.
pub fn decide<K: Key + Copy>(
  left_keys: [K?],
  right_keys: [K?],
  is_allowed: pure fn(Size, Size) -> Bool uses nothing,
  distance: pure fn(Size, Size) -> Int? uses nothing,
) -> Verdicts {
  plain = pairs.decide(left_keys, right_keys, is_allowed)
  if not plain.groups.has(:ambiguous) { return plain }

  // Asking about a single pair keeps a pass that has no distance from paying for the rest.
  (a, b) = first_candidates(plain, is_allowed) else return plain
  if distance(a, b) is none { return plain }
  standings = pair_off(left_keys, right_keys, is_allowed, distance) else return plain

  // A winning pair now has no rival, and those that are held still have theirs.
  var verdicts = pairs.decide(left_keys, right_keys, (left, right) => {
    standings.links(left, right) and is_allowed(left, right)
  })

  verdicts.correct_vetoed(
    :beaten,
    left => plain.left[left] is :joins(_),
    right => plain.right[right] is :joins(_),
  )

  verdicts
}

// Returns the indexes of two candidates, if the verdicts put any in a group.
fn first_candidates(
  plain: Verdicts,
  is_allowed: pure fn(Size, Size) -> Bool uses nothing,
) -> (Size, Size)? {
  left = try plain.left.find_where(verdict => verdict is :joins(_))
  for right, verdict in plain.right {
    if verdict == plain.left[left] and is_allowed(left, right) { return (left, right) }
  }

  none
}

// It works through one key at a time, so that it only has to keep that key's pairs.
fn pair_off<K: Key + Copy>(
  left_keys: [K?],
  right_keys: [K?],
  is_allowed: pure fn(Size, Size) -> Bool uses nothing,
  distance: pure fn(Size, Size) -> Int? uses nothing,
) -> Standings? {
  var standings = Standings.new(left_keys.size, right_keys.size)
  for _, same_key in cluster_by_key(left_keys, right_keys) {
    standings.settle(try list_candidates(same_key, is_allowed, distance))
  }

  standings
}

fn list_candidates(
  same_key: Cluster,
  is_allowed: pure fn(Size, Size) -> Bool uses nothing,
  distance: pure fn(Size, Size) -> Int? uses nothing,
) -> List<Pair>? {
  var candidates = List<Pair>()
  for left in same_key.left {
    for right in same_key.right {
      if is_allowed(left, right) {
        candidates.push(Pair { left, right, distance: try distance(left, right) })
      }
    }
  }

  candidates
}
