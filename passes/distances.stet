// Finds out whether a pair pass was given a distance. A function can't be optional, so the default
// is one that always fails, and a failure arrives here as none.

import ./closest { are_candidates, are_measured }
import ./keys { Keys }
import ./verdicts { Verdicts }

// `plain` has the groups that there would be with no distance. Asking about just two of their
// candidates keeps a pass that has no distance from paying for the rest.
pub fn is_given<K: Key + Copy>(
  plain: Verdicts,
  keys: Keys<K>,
  is_allowed: pure fn(Size, Size) -> Bool uses nothing,
  distance: pure fn(Size, Size) -> Int? uses nothing,
) -> Bool {
  require plain.left.size == keys.left.size
  claim if result {
    any left: Size, right: Size {
      are_candidates(keys, left, right, is_allowed) and distance(left, right) is not none
    }
  }

  claim if not result
      and plain.is_sound()
      and plain.groups.size > 0
      and every left, verdict in plain.left {
        if verdict is :joins(_) {
          any right in 0..keys.right.size { are_candidates(keys, left, right, is_allowed) }
        }
      } {
    not are_measured((x, y) => are_candidates(keys, x, y, is_allowed), distance)
  }

  (a, b) = first_candidates(plain, keys, is_allowed) else return false
  if distance(a, b) is not none { return true }
  if measures_any(keys.left.size, keys.right.size, distance) { report_failure() }
  false
}

// Stops the program, for a distance that has both failed and answered.
pub fn report_failure() -> never {
  panic("a distance failed, but it has to return a number for every two candidates")
}

// Returns the indexes of two candidates, if the verdicts put any in a group.
fn first_candidates<K: Key + Copy>(
  plain: Verdicts,
  keys: Keys<K>,
  is_allowed: pure fn(Size, Size) -> Bool uses nothing,
) -> (Size, Size)? {
  require plain.left.size == keys.left.size
  claim if result is some((left, right)) { are_candidates(keys, left, right, is_allowed) }

  claim if result is none and plain.is_sound() and plain.groups.size > 0 {
    any left, verdict in plain.left {
      verdict is :joins(_)
        and every right: Size { not are_candidates(keys, left, right, is_allowed) }
    }
  }

  left = try plain.left.find_where(verdict => verdict is :joins(_))
  key = try keys.left[left]
  for right, other in keys.right {
    if other == key and is_allowed(left, right) { return (left, right) }
  }

  none
}

// Tells a distance that has failed for two candidates from the default, which always fails. Asking
// about every pair would slow a pass that has no distance, so this runs along the two sides
// together, with the right in each direction. They needn't be candidates, since any answer stops
// the program.
fn measures_any(
  left_count: Size,
  right_count: Size,
  distance: pure fn(Size, Size) -> Int? uses nothing,
) -> Bool {
  claim if result {
    any left in 0..left_count {
      any right in 0..right_count { distance(left, right) is not none }
    }
  }

  if left_count == 0 or right_count == 0 { return false }
  for at in 0..max(left_count, right_count) {
    (left, right) = (min(at, left_count - 1), min(at, right_count - 1))
    if (distance(left, right) else distance(left, right_count - 1 - right)) is not none {
      return true
    }
  }

  false
}
