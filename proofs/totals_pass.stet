// Lemmas for match_totals. They turn what passes/totals.stet claims of indexes into the rules
// about rows.

part of reconcile

// A key's indexes lead to just the items that have it.
proof fn indexes_lead_to_items<T: Owned, K: Key + Copy>(
  leftovers: [Leftover<T>],
  key_of: fn(T) -> K?,
  amount_of: fn(T) -> Int,
  keys: [K?],
  amounts: [Int],
  key: K,
) {
  require keys.size <= leftovers.size and keys.size <= amounts.size
  require every at, each in keys {
    each == key_of(leftovers[at].item)
      and (each is none or amounts[at] == amount_of(leftovers[at].item))
  }

  claim identical(
    items_at(leftovers, indexes_of(keys, key)),
    with_key(leftovers[..keys.size], key_of, key),
  )
  claim totals.total_for(keys, amounts, key)
    == with_key(leftovers[..keys.size], key_of, key).sum(amount_of)

  if keys.size > 0 {
    indexes_lead_to_items(leftovers, key_of, amount_of, keys[..keys.size - 1], amounts, key)
  }
}

// What a totals pass works out from the indexes that are kept apart is what its rule says of the
// rows.
proof fn apart_by_index<L: Owned, R: Owned, K: Key + Copy>(
  books: Reconciliation<L, R>,
  apart_indexes: apart.Indexes,
  left_keys: [K?],
  right_keys: [K?],
  left_key: fn(L) -> K?,
  right_key: fn(R) -> K?,
) {
  spec lefts = books.left_leftovers
  spec rights = books.right_leftovers

  require left_keys.size == lefts.size and every i, a in lefts { left_keys[i] == left_key(a.item) }
  require right_keys.size == rights.size
    and every j, b in rights { right_keys[j] == right_key(b.item) }
  require every i, a in lefts {
    every j, b in rights {
      apart_indexes.has((i, j)) == books.has_kept_apart(a.position, b.position)
    }
  }

  claim every key: K {
    apart.is_shared(apart_indexes, left_keys, right_keys, key)
      == books.has_pair_kept_apart(key, left_key, right_key)
  }
}
