import ./samples { bumper_estimate, cheap_car, front_end_tables, shop_rates }
import ./units { Money }

fn open(approved: Estimate = bumper_estimate) -> Repair {
  Repair(front_end_tables(), shop_rates, cheap_car, approved)
}

fn Supplement.shares(self) -> (Money, Money) { (@split.insurer, @split.owner) }

test "the deductible is used up across supplements, and comes back if the repair shrinks" {
  var repair = open()
  expect repair.original.split.owner == 288.50
  expect repair.revise(Change { add_operations: ["fender"] }).shares() == (0, 120.00)
  expect repair.revise(Change { add_operations: ["apron"] }).shares() == (228.50, 91.50)
  expect repair.revise(Change { add_operations: ["paint-hood"] }).shares() == (324.90, 0)
  expect repair.revise(Change { drop_operations: ["paint-hood", "apron"] }).shares()
    == (-553.40, -91.50)
  expect repair.current.total == 408.50
}

test "a total loss is flagged while the repair costs too much" {
  var repair = open()
  engine = Part { id: "engine", description: "Engine", price: 1200 }
  expect repair.original.total_loss is none
  expect repair.revise(Change { add_parts: [engine] }).to_date.total_loss == :reaches_threshold
  expect repair.revise(Change { drop_parts: ["engine"] }).to_date.total_loss is none
}

test "an estimate whose lines don't add up is refused" {
  expect open(Estimate { ..bumper_estimate, total: 288.51 }) fails WrongTotal {
    stated: 288.51,
    sum: 288.50,
  }
}

test "a change that's refused part of the way through leaves no trace" {
  var repair = open()
  gold = Part { id: "gold", description: "Gold", price: Money.units(Int.max_value()) }
  expect repair.revise(Change { add_operations: ["fender"], add_parts: [gold] }) fails TooLarge {}

  fresh = open()
  expect (repair.tables, repair.rates, repair.policy) == (fresh.tables, fresh.rates, fresh.policy)
  expect (repair.plan, repair.parts, repair.current) == (fresh.plan, fresh.parts, fresh.current)
  expect (repair.approved, repair.original) == (fresh.approved, fresh.original)
  expect repair.supplements == []
}
