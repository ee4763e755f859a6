// Lemmas for keys.stet.

part of keys

pub proof fn Keys.members_have_the_key(self, key: K, cluster: Cluster) {
  require cluster.left == indexes_of(@left, key) and cluster.right == indexes_of(@right, key)
  claim @has_members(key, cluster) and has_no_repeats(cluster)

  prove every index: Size {
    cluster.left.count_of(index) == indexes_of(@left, key).count_of(index)
  }

  prove every index: Size {
    cluster.right.count_of(index) == indexes_of(@right, key).count_of(index)
  }
}
