// The root of the proofs that stand for any user's program. They're in proofs/, but this file has
// to stay at the package's top, or `stet prove deps` would pass without proving them.

part proofs/shuffle, proofs/shuffle_closest, proofs/tables

import ./passes/batch
import ./reconcile {
  Leftover, Reconciliation, Row, answer, are_left_by, item_at, items_of, measure, no_distance,
  rows_of, with_key,
}
