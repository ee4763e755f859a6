import reconcile { Group, Leftover, Miss, Reason, Reconciliation, Row }
import ./helpers { outline, reasons }

data Parcel { reference: Text? = none, grams: Int? = none, city: Text = "Oslo" }

fn by_reference(edit parcels: Reconciliation<Parcel, Parcel>) {
  parcels.match_pairs("reference", left => left.reference, right => right.reference)
}

fn by_weight(edit parcels: Reconciliation<Parcel, Parcel>) {
  parcels.match_pairs("weight", left => left.grams, right => right.grams)
}

test "before any pass, every item is a leftover" {
  parcels = Reconciliation.new([Parcel {}, Parcel {}], [Parcel {}])
  expect parcels.matches.is_empty() and parcels.ambiguous.is_empty()
  expect reasons(parcels.left_leftovers) == [(0, []), (1, [])]
  expect reasons(parcels.right_leftovers) == [(0, [])]
}

test "the two lists can hold different types" {
  var numbers = Reconciliation<Int, Text>.new([7, 8], ["x", "7"])
  numbers.match_pairs("value", number => number, text => text.to_int())
  expect numbers.matches == [
    Group {
      pass: "value",
      left: [Row { position: 0, item: 7 }],
      right: [Row { position: 1, item: "7" }],
    },
  ]

  expect numbers.left_leftovers == [
    Leftover { position: 1, item: 8, misses: [Miss { pass: "value", reason: :no_counterpart }] },
  ]
  expect numbers.right_leftovers
    == [Leftover { position: 0, item: "x", misses: [Miss { pass: "value", reason: :no_key }] }]
}

test "a later pass sees only the leftovers" {
  var parcels = Reconciliation.new(
    [Parcel { reference: "A", grams: 5 }, Parcel { grams: 5 }],
    [Parcel { grams: 5 }, Parcel { reference: "A", grams: 9 }],
  )

  by_reference(edit parcels)
  by_weight(edit parcels)
  expect outline(parcels.matches) == ["reference: [0] [1]", "weight: [1] [0]"]
  expect parcels.left_leftovers.is_empty() and parcels.right_leftovers.is_empty()
}

test "two missing keys aren't equal, even as part of a larger key" {
  var parcels = Reconciliation.new([Parcel {}], [Parcel {}])
  by_reference(edit parcels)
  parcels.match_pairs("both", a => (a.city, try a.grams), b => (b.city, try b.grams))
  expect reasons(parcels.left_leftovers) == [(0, [:no_key, :no_key])]
  expect reasons(parcels.right_leftovers) == [(0, [:no_key, :no_key])]
}

test "a blank key is a key like any other" {
  var parcels =
    Reconciliation.new([Parcel { reference: "" }, Parcel {}], [Parcel {}, Parcel { reference: "" }])

  by_reference(edit parcels)
  expect outline(parcels.matches) == ["reference: [0] [1]"]
  expect reasons(parcels.left_leftovers) == [(1, [:no_key])]
  expect reasons(parcels.right_leftovers) == [(0, [:no_key])]
}

test "a missing value inside a key is equal to another, unless the key function unwraps it" {
  references = Map.of_pairs<Int, Text?>([(1, none), (2, none)])
  var wrapped = Reconciliation<Int, Int>.new([1], [2]), unwrapped = copy wrapped
  wrapped.match_pairs("reference", a => references.get(a), b => references.get(b))
  expect outline(wrapped.matches) == ["reference: [0] [0]"]

  unwrapped.match_pairs("reference", a => try references.get(a), b => try references.get(b))
  expect reasons(unwrapped.left_leftovers) == [(0, [:no_key])]
}

test "rivals are held, and no later pass settles them" {
  var parcels = Reconciliation.new(
    [Parcel { reference: "A", grams: 5 }, Parcel { reference: "A", grams: 9 }],
    [Parcel { reference: "A", grams: 5 }, Parcel { grams: 9 }],
  )

  by_reference(edit parcels)
  by_weight(edit parcels)
  expect parcels.matches.is_empty()
  expect outline(parcels.ambiguous) == ["reference: [0, 1] [0]"]
  expect reasons(parcels.right_leftovers) == [(1, [:no_key, :no_counterpart])]
}

test "identical rows aren't paired off in order" {
  twins = [Parcel { grams: 5 }, Parcel { grams: 5 }].list()
  var parcels = Reconciliation.new(twins, twins)
  by_weight(edit parcels)
  expect outline(parcels.ambiguous) == ["weight: [0, 1] [0, 1]"]
}

test "items that share a key but have no counterpart go on to the next pass" {
  var parcels = Reconciliation.new(
    [Parcel { reference: "A", grams: 5 }, Parcel { reference: "A", grams: 9 }],
    [Parcel { grams: 9 }],
  )

  by_reference(edit parcels)
  by_weight(edit parcels)
  expect outline(parcels.matches) == ["weight: [1] [0]"]
  expect reasons(parcels.left_leftovers) == [(0, [:no_counterpart, :no_counterpart])]
}

test "two passes may have the same name" {
  var numbers = Reconciliation<Int, Int>.new([1, 12, 3], [1, 2])
  numbers.match_pairs("value", a => a, b => b)
  numbers.match_pairs("value", a => if a > 9 { a % 10 } else { none }, b => b)
  expect numbers.passes == ["value", "value"]
  expect outline(numbers.matches) == ["value: [0] [0]", "value: [1] [1]"]
  expect reasons(numbers.left_leftovers) == [(2, [:no_counterpart, :no_key])]
}

test "either list can be empty" {
  var parcels = Reconciliation<Parcel, Parcel>.new([], [Parcel { grams: 5 }])
  by_weight(edit parcels)
  expect reasons(parcels.right_leftovers) == [(0, [:no_counterpart])]

  var nothing = Reconciliation<Parcel, Parcel>.new([], [])
  by_weight(edit nothing)
  expect nothing.matches.is_empty() and nothing.ambiguous.is_empty()
}

expect "{Reason.no_key}" == "it has no key"
expect "{Reason.no_counterpart}" == "no leftover on the other side has its key"
