// Reconciles a warehouse's shipments with the lines of a carrier's invoice, and prints a report.

import reconcile { Group, Leftover, Reconciliation }

data Shipment { id: Text, reference: Text?, date: Text, kilos: Int, city: Text }
data Charge { id: Text, reference: Text?, date: Text, kilos: Int, city: Text }

const shipments: List<Shipment> = [
  Shipment { id: "S1", reference: "A-100", date: "01-04", kilos: 12, city: "Oslo" },
  Shipment { id: "S2", reference: none, date: "01-04", kilos: 7, city: "Bern" },
  Shipment { id: "S3", reference: none, date: "01-05", kilos: 3, city: "Rome" },
  Shipment { id: "S4", reference: none, date: "01-05", kilos: 3, city: "Rome" },
  Shipment { id: "S5", reference: "A-104", date: "01-06", kilos: 20, city: "Lyon" },
  Shipment { id: "S6", reference: none, date: "01-06", kilos: 9, city: "Graz" },
]

const charges: List<Charge> = [
  Charge { id: "C1", reference: none, date: "01-04", kilos: 7, city: "Bern" },
  Charge { id: "C2", reference: "A-100", date: "01-05", kilos: 13, city: "Oslo" },
  Charge { id: "C3", reference: none, date: "01-05", kilos: 3, city: "Rome" },
  Charge { id: "C4", reference: none, date: "01-06", kilos: 15, city: "Lyon" },
  Charge { id: "C5", reference: none, date: "01-07", kilos: 5, city: "Lyon" },
  Charge { id: "C6", reference: none, date: "01-06", kilos: 9, city: "Riga" },
  Charge { id: "C7", reference: "B-7", date: "01-07", kilos: 8, city: "Graz" },
]

fn print_group(title: Str, group: Group<Shipment, Charge>) {
  shipped = group.left.map(row => row.item.id).join(", ")
  charged = group.right.map(row => row.item.id).join(", ")
  Console.print("{title} by {group.pass}: {shipped} with {charged}")
}

fn print_leftover<T: Owned>(id: Str, leftover: Leftover<T>) {
  Console.print("Left over: {id}")
  for miss in leftover.misses { Console.print("  {miss.pass}: {miss.reason}") }
}

fn main() {
  var books = Reconciliation.new(shipments, charges)
  books.match_pairs("reference", shipment => shipment.reference, charge => charge.reference)
  books.match_pairs(
    "date and weight",
    shipment => (shipment.date, shipment.kilos),
    charge => (charge.date, charge.kilos),
    veto: (shipment, charge) => shipment.city != charge.city,
  )

  books.match_totals(
    "destination",
    shipment => shipment.city,
    charge => charge.city,
    left_amount: shipment => shipment.kilos,
    right_amount: charge => charge.kilos,
    veto: (_, billed) => billed.size() > 3,
  )

  for group in books.matches { print_group("Matched", group) }
  for group in books.ambiguous { print_group("Held", group) }
  for leftover in books.left_leftovers { print_leftover(leftover.item.id, leftover) }
  for leftover in books.right_leftovers { print_leftover(leftover.item.id, leftover) }
}
