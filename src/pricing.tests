import ./samples { front_end_tables, row, shop_rates }
import ./tables { Listing }
import ./units { TooLarge }

test "each trade has its rate, and tax falls on parts and materials alone" {
  tables = front_end_tables()
  work = Plan(tables, ["lamp", "fender", "apron", "radiator", "paint-fender", "paint-door"])
  tire = Part { id: "tire", description: "Tire", price: 150.00, betterment_percent: 40 }
  hose = Part { id: "hose", description: "Hose", price: 30.00 }
  needed = Parts(work, [tire, hose], 15).revised(work, work, [], ["hose"], ["hose"])

  priced = price_lines(tables, shop_rates, work, needed)
  expect priced.lines.map(line => "{line.description} {line.amount}") == [
    "lamp 0.00",
    "fender 120.00",
    "apron 320.00",
    "radiator 165.00",
    "paint-fender 130.00",
    "paint-door 136.50",
    "Tire 150.00",
    "Return fee: Hose 4.50",
    "Paint materials 164.00",  // 4.1 hours
    "Tax 25.91",               // 8.25% of 314.00 is 25.905
  ]
  expect priced.total == 1215.91
  expect priced.betterment == 60.00
}

test "paint time that adds up to more than fits is refused, even if it costs nothing" {
  longest = Hours.units(Int.max_value())
  tables =
    Tables(Listing { operations: [row("a", longest, trade: :paint), row("b", 1, trade: :paint)] })
  free = Rates { ..shop_rates, paint: 0, materials: 0 }
  work = Plan(tables, ["a", "b"])
  expect price_lines(tables, free, work, Parts(work, [], 15)) fails TooLarge {}
}
