// What one pass decides about the items that it was given.

import ./keys { Cluster }

// Why a pass didn't match an item.
pub type Reason =
  // The key function returned none for it.
  | no_key
  // No leftover on the other side had its key.
  | no_counterpart
  // The other side had its key, but the veto ruled out every match for it.
  | vetoed
  // The leftovers with its key added up to different totals on the two sides.
  | totals_differ(Totals)

pub data Totals { left: i128, right: i128 }

Reason is Shown {
  fn text(self) -> Text {
    match self {
      :no_key => "it has no key"
      :no_counterpart => "no leftover on the other side has its key"
      :vetoed => "every match for it was vetoed"
      :totals_differ(totals) =>
        "the totals are {totals.left} on the left and {totals.right} on the right"
    }
  }
}

pub type GroupKind = matched | ambiguous

// An item either joins one of the pass's groups, given by its number, or stays a leftover.
pub type Verdict = joins(Size) | missed(Reason)

// Each item has a single verdict, so no pass can lose one or put it in two groups.
pub data Verdicts { left: List<Verdict>, right: List<Verdict>, groups: List<GroupKind> }

// A pass rules on every item that has a key, so the rest keep the verdict that they start with.
pub fn Verdicts.new(left_count: Size, right_count: Size) -> Verdicts {
  Verdicts {
    left: List.filled(left_count, Verdict.missed(:no_key)),
    right: List.filled(right_count, Verdict.missed(:no_key)),
    groups: [],
  }
}

pub fn Verdicts.add_group(edit self, cluster: Cluster, kind: GroupKind) {
  @give(cluster, :joins(@groups.size))
  @groups.push(kind)
}

pub fn Verdicts.miss(edit self, cluster: Cluster, reason: Reason) {
  @give(cluster, :missed(reason))
}

fn Verdicts.give(edit self, cluster: Cluster, verdict: Verdict) {
  for index in cluster.left { @left[index] = verdict }
  for index in cluster.right { @right[index] = verdict }
}
