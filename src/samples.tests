// The front of a car, as the tests of several modules use it.
import ./coverage { Policy }
import ./parts { Part }
import ./pricing { Rates }
import ./repair { ApprovedOperation, Estimate }
import ./tables { Listing, Operation, Overlap, Tables, Trade }
import ./units { Hours }

pub fn row(id: Str, hours: Hours, includes: List<Text> = [], trade: Trade = :body) -> Operation {
  Operation { id, description: id, trade, hours, includes }
}

pub fn front_end() -> Listing {
  Listing {
    operations: [
      row("grille", 0.3),
      row("bumper", 1.2, ["grille"]),
      row("lamp", 0.5),
      row("fender", 2.0, ["lamp"]),
      row("support", 6.0, ["bumper", "lamp"]),
      row("apron", 4.0, trade: :frame),
      row("radiator", 1.5, trade: :mechanical),
      row("paint-hood", 3.0, trade: :paint),
      row("paint-fender", 2.0, trade: :paint),
      row("paint-door", 2.5, trade: :paint),
    ],
    overlaps: [
      Overlap { between: ("support", "apron"), hours: 1.0 },
      Overlap { between: ("bumper", "radiator"), hours: 0.4 },
    ],
    neighbors: [("paint-hood", "paint-fender"), ("paint-fender", "paint-door")],
  }
}

pub fn front_end_tables() -> Tables { Tables(front_end()) }

pub const shop_rates = Rates {
  body: 60,
  frame: 80,
  mechanical: 110,
  paint: 65,
  materials: 40,
  tax_percent: 8.25,
  restocking_percent: 15,
}

pub const cheap_car = Policy { deductible: 500, vehicle_value: 2000, total_loss_percent: 75 }

pub const bumper_estimate = Estimate {
  operations: [ApprovedOperation { id: "bumper", hours: 1.2, amount: 72 }],
  parts: [Part { id: "cover", description: "Cover", price: 200, operation: "bumper" }],
  tax: 16.50,
  total: 288.50,
}

// Each level has three assemblies, and each of those includes all three of the level below.
pub fn levels(count: Int, hours_at: fn(Int) -> Int) -> Listing {
  var operations = List<Operation>(), below = List<Text>()
  for level in 0..count {
    ids = ["left", "middle", "right"].map(side => "{side}-{level}")
    operations += ids.map(id => row(id, Hours.units(100 * hours_at(level)), below))
    below = ids
  }

  Listing { operations }
}
