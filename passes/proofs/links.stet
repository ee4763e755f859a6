// Lemmas for links.stet.

part of links

proof fn first_two_differ(indexes: [Size]) {
  require every index: Size { indexes.count_of(index) <= 1 }
  claim indexes.size < 2 or indexes[0] != indexes[1]
}

proof fn outcomes_of_linked(
  same_key: Cluster,
  waiting: Cluster,
  linked: Cluster,
  is_allowed: fn(Size, Size) -> Bool,
) {
  require is_closed_part(waiting, same_key, is_allowed)
    and is_closed_part(linked, waiting, is_allowed)
  require have_candidates(linked, is_allowed)
  claim every left in linked.left {
    outcome_among(same_key.right, right => is_allowed(left, right))
      == if linked.right.size == 0 { :undecided } else { :grouped }
  }

  claim every right in linked.right {
    outcome_among(same_key.left, left => is_allowed(left, right)) == :grouped
  }
}
