// What one pass decides about the items that it was given.

import ./keys { Cluster, Keys }

// Why a pass didn't match an item.
pub type Reason =
  // The key function returned none for it.
  | no_key
  // No leftover on the other side had its key.
  | no_counterpart
  // The other side had its key, but the veto ruled out every match for it.
  | vetoed
  // The leftovers with its key added up to different totals on the two sides.
  | totals_differ(Totals)
  // It's kept apart from all of its counterparts, or two rows of its group are from each other.
  | kept_apart
  // The pass held it in an ambiguous group, and it has been released since.
  | ambiguous
  // The pass didn't see it, since it was being held for review.
  | held
  // It had candidates, but the pass matched each of them with a closer item.
  | beaten

pub data Totals { left: i128, right: i128 }

Reason is Shown {
  fn text(self) -> Text {
    match self {
      :no_key => "it has no key"
      :no_counterpart => "no leftover on the other side has its key"
      :vetoed => "every match for it was vetoed"
      :totals_differ(totals) =>
        "the totals are {totals.left} on the left and {totals.right} on the right"
      :kept_apart => "every match for it has rows that are kept apart"
      :ambiguous => "it was ambiguous"
      :held => "it was held for review"
      :beaten => "each of its candidates was matched with a closer row"
    }
  }
}

pub type GroupKind = matched | ambiguous

// An item either joins one of the pass's groups, given by its number, or stays a leftover. It's
// only undecided while the pass is at work.
pub type Verdict = undecided | joins(Size) | missed(Reason)

// Each item has a single verdict, so no pass can lose one or put it in two groups.
pub type Verdicts {
  pub readonly left: List<Verdict>,
  pub readonly right: List<Verdict>,
  pub readonly groups: List<GroupKind>,
}

// An item that has no key takes no part in any pass, so it has its reason from the start.
pub fn Verdicts.new<K: Key + Copy>(left_keys: [K?], right_keys: [K?]) -> Verdicts {
  claim result.left.size == left_keys.size
    and result.right.size == right_keys.size
    and result.groups.size == 0
    and result.is_sound()
  claim are_first_verdicts(result.left, left_keys) and are_first_verdicts(result.right, right_keys)
  claim every left: Size, right: Size { not result.matches(left, right) }

  Verdicts { left: first_verdicts(left_keys), right: first_verdicts(right_keys), groups: [] }
}

fn first_verdicts<K: Key + Copy>(keys: [K?]) -> List<Verdict> {
  claim are_first_verdicts(result, keys)

  var side = List.filled(keys.size, Verdict.undecided)
  for index, key in keys {
    if key is none { side[index] = :missed(:no_key) }
  }

  side
}

// Whether every group that an item joins exists.
pub fn Verdicts.has_each_group(self) -> Bool {
  @left.all(verdict => verdict is not :joins(number) or number < @groups.size)
    and @right.all(verdict => verdict is not :joins(number) or number < @groups.size)
}

// Whether every item has a reason, or joins a group that exists.
pub fn Verdicts.is_complete(self) -> Bool {
  claim result == @has_decided_all()

  @left.all(
    verdict => verdict is :missed(_) or (verdict is :joins(number) and number < @groups.size)
  )
    and @right.all(
      verdict => verdict is :missed(_) or (verdict is :joins(number) and number < @groups.size)
    )
}

internal fn Verdicts.add_group(edit self, cluster: Cluster, kind: GroupKind) {
  spec applies =
    (old self).is_sound() and cluster.has_both_sides() and (old self).is_undecided(cluster)

  claim if applies { @is_sound() }
  claim @gives(old self, cluster, :joins(old @groups.size)) and @groups == old @groups + [kind]
  claim if applies {
    every left: Size, right: Size {
      if cluster.has_either(left, right) {
        @matches(left, right) == (kind == :matched and cluster.has_both(left, right))
      } else {
        @matches(left, right) == (old self).matches(left, right)
      }
    }
  }

  set_all(edit @left, cluster.left, :joins(@groups.size))
  set_all(edit @right, cluster.right, :joins(@groups.size))
  @groups.push(kind)
}

internal fn Verdicts.miss(edit self, cluster: Cluster, reason: Reason) {
  claim if (old self).is_sound() and (old self).is_undecided(cluster) { @is_sound() }
  claim @gives(old self, cluster, :missed(reason)) and @groups == old @groups
  claim every left: Size, right: Size {
    @matches(left, right)
      == ((old self).matches(left, right) and not cluster.has_either(left, right))
  }

  set_all(edit @left, cluster.left, :missed(reason))
  set_all(edit @right, cluster.right, :missed(reason))
}

// Gives each of a cluster's undecided items the reason that its side's function has for its index.
internal fn Verdicts.miss_undecided(
  edit self,
  cluster: Cluster,
  left_reason: pure fn(Size) -> Reason uses nothing,
  right_reason: pure fn(Size) -> Reason uses nothing,
) {
  claim @left.size == old @left.size and @right.size == old @right.size and @groups == old @groups
  claim every index, verdict in @left {
    was = (old @left)[index]
    verdict
      == if cluster.left.has(index) and was == :undecided {
        :missed(left_reason(index))
      } else {
        was
      }
  }

  claim every index, verdict in @right {
    was = (old @right)[index]
    verdict
      == if cluster.right.has(index) and was == :undecided {
        :missed(right_reason(index))
      } else {
        was
      }
  }

  miss_each(edit @left, cluster.left, left_reason)
  miss_each(edit @right, cluster.right, right_reason)
}

fn miss_each(
  edit side: List<Verdict>,
  indexes: [Size],
  reason: pure fn(Size) -> Reason uses nothing,
) {
  claim side.size == old side.size
  claim every index, verdict in side {
    was = (old side)[index]
    verdict == if indexes.has(index) and was == :undecided { :missed(reason(index)) } else { was }
  }

  for at, index in indexes {
    invariant every each, verdict in side {
      was = (old side)[each]
      verdict
        == if indexes[..at].has(each) and was == :undecided { :missed(reason(each)) } else { was }
    }

    if side[index] is :undecided { side[index] = :missed(reason(index)) }
  }
}

// Gives one reason to all the items that are still undecided.
internal fn Verdicts.miss_the_rest(edit self, reason: Reason) {
  claim if (old self).has_each_group() { @is_complete() }
  claim if (old self).is_sound() { @is_sound() }
  claim @left.size == old @left.size and @right.size == old @right.size and @groups == old @groups
  claim fills_in(@left, old @left, reason) and fills_in(@right, old @right, reason)

  fill_in(edit @left, reason)
  fill_in(edit @right, reason)
}

fn fill_in(edit side: List<Verdict>, reason: Reason) {
  claim fills_in(side, old side, reason)

  for index in 0..side.size {
    if side[index] is :undecided { side[index] = :missed(reason) }
  }
}

fn set_all(edit side: List<Verdict>, indexes: [Size], verdict: Verdict) {
  claim side.size == old side.size and every index in indexes { index < side.size }
  claim every index, found in side {
    found == if indexes.has(index) { verdict } else { (old side)[index] }
  }

  for index in indexes { side[index] = verdict }
}

// What a pass does with an item, as a claim says it. `grouped` is matched or held, and the cases
// after it are Reason's, but with totals that have no limit.
pub spec type Outcome =
  | undecided
  | grouped
  | no_key
  | no_counterpart
  | vetoed
  | totals_differ((Int, Int))
  | kept_apart
  | ambiguous
  | held
  | beaten

// The outcome of an item, given whether each of its candidates was matched with a closer one.
pub spec fn Outcome.or_beaten(self, has_lost_all: Bool) -> Outcome {
  if self == :grouped and has_lost_all { :beaten } else { self }
}

pub spec fn Verdict.outcome(self) -> Outcome {
  match self {
    :undecided => :undecided
    :joins(_) => :grouped
    :missed(reason) => as_outcome(reason)
  }
}

pub spec fn as_outcome(reason: Reason) -> Outcome {
  match reason {
    :no_key => :no_key
    :no_counterpart => :no_counterpart
    :vetoed => :vetoed
    :totals_differ(totals) => :totals_differ((totals.left, totals.right))
    :kept_apart => :kept_apart
    :ambiguous => :ambiguous
    :held => :held
    :beaten => :beaten
  }
}

pub spec fn Verdicts.has_decided_all(self) -> Bool {
  @has_each_group() and not @left.has(:undecided) and not @right.has(:undecided)
}

// Whether every group that an item joins exists, and every group has an item on each side.
pub spec fn Verdicts.is_sound(self) -> Bool {
  opaque
  @has_each_group()
    and every number in 0..@groups.size { @left.has(:joins(number)) and @right.has(:joins(number)) }
}

// Whether a left and a right item are in the same match.
pub spec fn Verdicts.matches(self, left: Size, right: Size) -> Bool {
  @left.get(left) is some(:joins(number))
    and @right.get(right) == @left[left]
    and @groups.get(number) == :matched
}

// Whether a left and a right item are in the same ambiguous group.
pub spec fn Verdicts.holds(self, left: Size, right: Size) -> Bool {
  @left.get(left) is some(:joins(number))
    and @right.get(right) == @left[left]
    and @groups.get(number) == :ambiguous
}

spec fn are_first_verdicts<K: Key + Copy>(side: [Verdict], keys: [K?]) -> Bool {
  side.size == keys.size and every index, verdict in side {
    verdict == if keys[index] is none { :missed(:no_key) } else { :undecided }
  }
}

// Whether the only reasons so far are those that the items started with.
pub spec fn Verdicts.awaits_reasons<K: Key + Copy>(self, keys: Keys<K>) -> Bool {
  side_awaits_reasons(@left, keys.left) and side_awaits_reasons(@right, keys.right)
}

spec fn side_awaits_reasons<K: Key + Copy>(side: [Verdict], keys: [K?]) -> Bool {
  side.size == keys.size and every index, verdict in side {
    if keys[index] is none { verdict == :missed(:no_key) } else { verdict is not :missed(_) }
  }
}

// Whether each item is in the same group as it is in `other`, or is in none in both.
pub spec fn Verdicts.has_groups_of(self, other: Verdicts) -> Bool {
  @groups == other.groups and joins_alike(@left, other.left) and joins_alike(@right, other.right)
}

spec fn joins_alike(side: [Verdict], other: [Verdict]) -> Bool {
  side.size == other.size and every index, verdict in side {
    if verdict is :joins(_) or other[index] is :joins(_) { verdict == other[index] }
  }
}

// Whether a cluster's items all exist, and are still undecided.
pub spec fn Verdicts.is_undecided(self, cluster: Cluster) -> Bool {
  (every index in cluster.left { @left.get(index) == :undecided })
    and every index in cluster.right { @right.get(index) == :undecided }
}

// Whether a cluster's items have been given a verdict, and the others are as they were.
spec fn Verdicts.gives(self, before: Verdicts, cluster: Cluster, verdict: Verdict) -> Bool {
  @left.size == before.left.size
    and @right.size == before.right.size
    and (every index, found in @left {
      found == if cluster.left.has(index) { verdict } else { before.left[index] }
    })
    and every index, found in @right {
      found == if cluster.right.has(index) { verdict } else { before.right[index] }
    }
}

spec fn fills_in(side: [Verdict], before: [Verdict], reason: Reason) -> Bool {
  side.size == before.size and every index, verdict in side {
    verdict == if before[index] == :undecided { :missed(reason) } else { before[index] }
  }
}
