import reconcile { Reason, Reconciliation, Totals }
import ./helpers { outline, reasons }

// A destination and a weight.
type Load = (Text?, Int)

fn by_city(take left: List<Load>, take right: List<Load>) -> Reconciliation<Load, Load> {
  var loads = Reconciliation.new(left, right)
  loads.match_totals("city", a => a.0, b => b.0, a => a.1, b => b.1)
  loads
}

fn differ(left: i128, right: i128) -> Reason { :totals_differ(Totals { left, right }) }

test "groups of any size match if their totals agree" {
  loads = by_city(
    [("Oslo", 10), ("Rome", 4), ("Bern", 1), ("Rome", 6)],
    [("Rome", 5), ("Oslo", 3), ("Oslo", 7), ("Rome", 5), ("Bern", 1)],
  )

  expect outline(loads.matches) == ["city: [0] [1, 2]", "city: [1, 3] [0, 3]", "city: [2] [4]"]
  expect loads.left_leftovers.is_empty() and loads.right_leftovers.is_empty()
}

test "no part of a group is matched, and its items are told both totals" {
  loads = by_city([("Oslo", 10)], [("Oslo", 10), ("Oslo", 1)])
  expect loads.matches.is_empty() and loads.ambiguous.is_empty()
  expect reasons(loads.left_leftovers) == [(0, [differ(10, 11)])]
  expect reasons(loads.right_leftovers) == [(0, [differ(10, 11)]), (1, [differ(10, 11)])]
}

test "a total of zero matches another, but doesn't match an empty side" {
  loads = by_city([("Oslo", 5), ("Oslo", -5), ("Rome", 0)], [("Oslo", 0), ("Bern", 0)])
  expect outline(loads.matches) == ["city: [0, 1] [0]"]
  expect reasons(loads.left_leftovers) == [(2, [:no_counterpart])]
  expect reasons(loads.right_leftovers) == [(1, [:no_counterpart])]
}

test "items without a key aren't a group" {
  loads = by_city([(none, 5)], [(none, 5)])
  expect reasons(loads.left_leftovers) == [(0, [:no_key])]
}

data Parcel { city: Text, weight: Int? }

fn city_if_weighed(parcel: Parcel) -> Text? {
  if parcel.weight is none { none } else { parcel.city }
}

fn weight_of(parcel: Parcel) -> Int { parcel.weight else panic("this parcel has no weight") }

test "an item without a key isn't asked for its amount" {
  one: List<Parcel> = [Parcel { city: "Oslo", weight: 5 }]
  two = one + [Parcel { city: "Oslo", weight: none }]
  is_swapped = each(false, true)
  var parcels = if is_swapped { Reconciliation.new(one, two) } else { Reconciliation.new(two, one) }
  parcels.match_totals("city", city_if_weighed, city_if_weighed, weight_of, weight_of)

  expect outline(parcels.matches) == ["city: [0] [0]"]
  expect reasons(parcels.left_leftovers) == if is_swapped { [] } else { [(1, [:no_key])] }
  expect reasons(parcels.right_leftovers) == if is_swapped { [(1, [:no_key])] } else { [] }
}

test "totals are exact beyond the range of an Int" {
  most = Int.max_value()
  agreeing = by_city([("Oslo", most), ("Oslo", most), ("Oslo", -most)], [("Oslo", most)])
  expect outline(agreeing.matches) == ["city: [0, 1, 2] [0]"]

  // In 64 bits, the left total would wrap around to -2.
  differing = by_city([("Oslo", most), ("Oslo", most)], [("Oslo", -2)])
  expect reasons(differing.right_leftovers) == [(0, [differ(2 * i128(most), -2)])]
}

test "a total leaves out what's already matched or held" {
  var loads = Reconciliation<Load, Load>.new(
    [("Oslo", 1), ("Oslo", 2), ("Oslo", 2), ("Oslo", 9)],
    [("Rome", 1), ("Oslo", 2), ("Oslo", 4), ("Oslo", 5)],
  )

  loads.match_pairs("weight", a => a.1, b => b.1)
  loads.match_totals("city", a => a.0, b => b.0, a => a.1, b => b.1)
  expect outline(loads.matches) == ["weight: [0] [0]", "city: [3] [2, 3]"]
  expect outline(loads.ambiguous) == ["weight: [1, 2] [1]"]
}

expect "{differ(10, 11)}" == "the totals are 10 on the left and 11 on the right"
