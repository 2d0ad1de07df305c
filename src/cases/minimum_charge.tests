// An operation that's billed by the hour costs at least the minimum charge.
import supplements { AgreedOperation, Amount, Change, Operation, Overlap }
import ./helpers/jobs {
  Job, bumper_job, edited, example, example_estimate, example_job, example_report, refusal_of,
}

fn Job.with_minimum(take self, minimum: Amount) -> Job {
  @rates.minimum_charge = minimum
  self
}

test "the first supplement raises a short line to the minimum, and no later one does again" {
  job = example_estimate().with_minimum(40.00).then(Change {}).then(Change { done: ["lamp"] })
  expect job.report().starts_with(example_estimate().report())
  expect job.printed() == [
    ["changed Remove and refit headlamp 0.00 10.00 minimum charge", "total 10.00"],
    ["No line has changed.", "total 0.00"],
  ]

  expect job.shares()[0] == "Supplement 10.00 10.00 0.00 0.00 0.00"
  expect job.shares()[3] == "To date 869.90 369.90 500.00 500.00 0.00"
  expect job.repair().current.lines.filter(line => line.minimum).map(line => line.id) == ["lamp"]
}

test "a minimum can't start partway through a job, so it reprices the earlier supplements" {
  supplements = example().with_minimum(110.00).repair().supplements
  expect example().repair().supplements.map(each => each.split.total) == [1295.61, 900.32]
  expect supplements.map(each => each.split.total) == [1339.61, 900.32]
  expect supplements[1].to_date.split.total == 3099.83
}

test "a minimum charge of 0 changes nothing" {
  expect example().with_minimum(0).report() == example_report
}

test "a line that comes to exactly the minimum isn't raised" {
  job = example_estimate().then(Change {})
  expect job.with_minimum(30.00).printed() == [["No line has changed.", "total 0.00"]]
  expect job.with_minimum(30.01).printed()
    == [["changed Remove and refit headlamp 0.00 0.01 minimum charge", "total 0.01"]]
}

test "a line that was topped up by hand is listed for its mark alone" {
  var job = example_estimate().with_minimum(40.00).then(Change {})
  job.estimate.operations[1].amount = 40.00
  job.estimate.total = 869.90
  expect job.printed()
    == [["changed Remove and refit headlamp 0.00 0.00 minimum charge", "total 0.00"]]
}

test "the minimum applies after a panel's cut, and materials still follow the hours" {
  job = example_estimate()
    .with_minimum(110.00)
    .then(Change { add_operations: ["paint-fender"] })
    .then(Change { drop_operations: ["paint-hood"] })

  expect job.printed() == [
    [
      "changed Replace front bumper 0.00 38.00 minimum charge",
      "changed Remove and refit headlamp 0.00 80.00 minimum charge",
      "added Paint fender 1.60 110.00 0.40 h off, painted with paint-hood; minimum charge",
      "changed Paint materials 64.00",
      "changed Tax 5.28",
      "total 297.28",
    ],
    [
      "changed Paint fender 0.40 20.00",
      "changed Paint materials -104.00",
      "changed Tax -8.58",
      "removed Paint hood -3.00 -195.00",
      "total -287.58",
    ],
  ]
}

test "the minimum applies even if an overlap leaves no time" {
  var job = example_estimate()
    .with_minimum(25.00)
    .then(Change { add_operations: ["aim"] })
    .then(Change { drop_operations: ["lamp"] })
    .then(Change { drop_operations: ["aim"] })
  job.tables.operations.push(Operation { id: "aim", description: "Aim headlamp", hours: 0.3 })
  job.tables.overlaps.push(Overlap { between: ("aim", "lamp"), hours: 0.3 })

  expect job.printed() == [
    ["added Aim headlamp 0.00 25.00 0.30 h off, overlaps lamp; minimum charge", "total 25.00"],
    [
      "changed Aim headlamp 0.30 0.00 minimum charge",
      "removed Remove and refit headlamp -0.50 -30.00",
      "total -30.00",
    ],
    ["removed Aim headlamp -0.30 -25.00 minimum charge", "total -25.00"],
  ]

  expect job.repair().current.total == 829.90
}

test "the minimum raises finished work once, but not a part or a return fee" {
  job = bumper_job()
    .with_minimum(250)
    .then(Change { done: ["bumper"] })
    .then(Change { add_operations: ["support"] })
    .then(Change { ordered: ["cover"], drop_parts: ["cover"] })

  expect job.amounts() == [
    ["bumper 178.00"],
    ["support 360.00"],
    ["Return fee: Cover 30.00", "Tax -16.50", "Cover -200.00"],
  ]
}

test "the minimum doesn't raise a line while it's included" {
  job = bumper_job()
    .with_minimum(100)
    .then(Change { add_operations: ["support"] })
    .then(Change { drop_operations: ["support"] })

  expect job.amounts()
    == [["bumper -72.00", "support 360.00"], ["bumper 100.00", "support -360.00"]]
}

test "the minimum doesn't raise an agreed line" {
  job = bumper_job()
    .with_minimum(100)
    .then(Change {})
    .then(Change { agree: [AgreedOperation { id: "bumper", hours: 1.2, amount: 10 }] })

  expect job.amounts() == [["bumper 28.00"], ["bumper -90.00"]]
}

test "a raised line loses its mark when it's agreed or included" {
  job = example_estimate()
    .with_minimum(80.00)
    .then(Change {})
    .then(Change { agree: [AgreedOperation { id: "lamp", hours: 0.5, amount: 80 }] })
    .then(Change { add_operations: ["support"] })

  expect job.printed()[1..].map(rows => rows[0]) == [
    "changed Remove and refit headlamp 0.00 0.00 agreed",
    "changed Replace front bumper -1.20 -80.00 1.20 h off, included in support",
  ]
}

test "a denied line is raised at the owner's cost" {
  job = example_estimate().with_minimum(80.00).then(Change { deny_operations: ["lamp"] })
  expect job.printed() == [
    [
      "changed Replace front bumper 0.00 8.00 minimum charge",
      "changed Remove and refit headlamp 0.00 50.00 minimum charge; denied",
      "total 58.00",
    ],
  ]

  expect job.shares()[0] == "Supplement 58.00 -22.00 80.00 0.00 0.00 80.00"
}

test "work that's free only because of a denied operation is covered at the minimum" {
  job = bumper_job()
    .with_minimum(100)
    .then(Change { add_operations: ["support"], deny_operations: ["support"] })
  expect job.repair().current.not_covered == 260
}

test "the minimum counts toward a total loss" {
  var job = example_estimate().with_minimum(40.00).then(Change {})
  job.policy.vehicle_value = 1150.00
  job.policy.salvage_value = 0
  repair = job.repair()
  expect repair.original.total_loss is none
  expect repair.supplements[0].to_date.split.total == 869.90
  expect repair.supplements[0].to_date.total_loss == :reaches_threshold
}

test "a minimum charge is refused like any other amount in the rates" {
  expect refusal_of(edited(example_job, `"body"`, `"minimum_charge": -1, "body"`))
    == `"rates.minimum_charge": must be at least 0`
  expect refusal_of(edited(example_job, `"body"`, `"minimum_charge": 0.001, "body"`))
    == `"rates.minimum_charge": must have at most 2 digits after the point`
  expect example().with_minimum(92233720368547758.07).refusal()
    == "change 1: an amount is too large to work with"
}
