// What a veto sees of a group.

// One side of a group whose totals agree. It's never empty. No method's answer depends on the order
// of the items, so a veto can't let a shuffle change a match, as it could by reading a list's
// first.
pub type Batch<T> { items: List<read T> } where items.size > 0

pub fn of<T>(take items: List<read T>) -> Batch<T> {
  require items.size > 0

  Batch { items }
}

pub fn Batch.size(self) -> Size { @items.size }

pub fn Batch.any(self, test: pure fn(T) -> Bool uses nothing) -> Bool {
  @items.any(item => test(item))
}

pub fn Batch.all(self, test: pure fn(T) -> Bool uses nothing) -> Bool {
  @items.all(item => test(item))
}

pub fn Batch.count(self, test: pure fn(T) -> Bool uses nothing) -> Size {
  @items.count(item => test(item))
}

pub fn Batch.sum(self, amount: pure fn(T) -> Int uses nothing) -> i128 {
  @items.sum(item => i128(amount(item)))
}

// `Key` rules out floats, since the least of a list that has a NaN depends on its order.
pub fn Batch.min<T, V: Ordered + Key + Copy>(self, value: pure fn(T) -> V uses nothing) -> V {
  @items.map(item => value(item)).min() else panic("a batch is never empty")
}

pub fn Batch.max<T, V: Ordered + Key + Copy>(self, value: pure fn(T) -> V uses nothing) -> V {
  @items.map(item => value(item)).max() else panic("a batch is never empty")
}

// The batch of some items, for a claim to name.
pub spec fn holding<T>(items: [T]) -> Batch<T> {
  require items.size > 0

  Batch { items }
}
