// Denied work stays on the estimate, and the insurer pays only for the covered repair.
import supplements { AgreedOperation, ApprovedOperation, Change, Money, Part, TooLarge }
import ./helpers/jobs { approving, bumper_job, example, example_estimate }

test "denied work stays on the estimate at the owner's cost, until it's covered" {
  job = example()
    .then(Change { done: ["fender"], deny_operations: ["fender", "paint-fender"] })
    .then(Change { cover_operations: ["fender"] })

  expect job.printed()[2..] == [
    [
      "changed Repair fender 0.00 0.00 denied",
      "changed Paint fender 0.00 0.00 0.40 h off, painted with paint-hood; denied",
      "total 0.00",
    ],
    ["changed Repair fender 0.00 0.00", "total 0.00"],
  ]

  expect job.shares()[4..] == [
    "Supplement 0.00 -293.28 293.28 0.00 0.00 293.28",
    "To date 3055.83 2202.55 853.28 500.00 60.00 293.28",
    "Supplement 0.00 120.00 -120.00 0.00 0.00 -120.00",
    "To date 3055.83 2322.55 733.28 500.00 60.00 173.28",
  ]

  expect job.repair().supplements[2].to_date.total_loss == :reaches_threshold
  expect job.report().starts_with(example().report())
}

test "a denial takes in an operation's parts, and repeating an answer does nothing" {
  var repair = bumper_job().repair()
  expect repair.revise(Change { cover_operations: ["bumper"] }).lines == []
  expect repair.revise(Change { deny_operations: ["bumper"] }).split.not_covered == 288.50
  expect repair.revise(Change { deny_operations: ["bumper"] }).lines == []
  expect repair.revise(Change { cover_operations: ["bumper"] }).split.not_covered == -288.50
}

test "a repriced part keeps its operation's denial only if it names the operation again" {
  denied = example_estimate().then(Change { deny_operations: ["bumper"] })
  expect denied.repair().current.not_covered == 418.40

  cover = Part { id: "cover", description: "Bumper cover", price: 330.00 }
  unnamed = denied.then(Change { drop_parts: ["cover"], add_parts: [cover] })
  expect unnamed.shares().last() == "To date 870.73 298.73 572.00 500.00 0.00 72.00"

  named = denied.then(Change {
    drop_parts: ["cover"],
    add_parts: [Part { ..cover, operation: "bumper" }],
  })

  expect named.shares().last() == "To date 870.73 0.00 870.73 441.50 0.00 429.23"
}

test "dropping denied work leaves its return fee with the owner, and ends the denial" {
  job = example_estimate()
    .then(Change {
      add_operations: ["support"],
      deny_operations: ["support"],
      ordered: ["rail"],
      add_parts: [Part { id: "rail", description: "Rail", price: 540, operation: "support" }],
    })
    .then(Change { drop_operations: ["support"] })
    .then(Change { add_operations: ["support"] })

  expect job.printed()[..2] == [
    [
      "changed Replace front bumper -1.20 -72.00 1.20 h off, included in support",
      "changed Remove and refit headlamp -0.50 -30.00 0.50 h off, included in support",
      "added Replace radiator support 6.00 360.00 denied",
      "added Part: Rail 540.00 denied",
      "changed Tax 44.55",
      "total 842.55",
    ],
    [
      "changed Replace front bumper 1.20 72.00",
      "changed Remove and refit headlamp 0.50 30.00",
      "added Return fee: Rail 81.00 denied",
      "changed Tax -44.55",
      "removed Replace radiator support -6.00 -360.00 denied",
      "removed Part: Rail -540.00 denied",
      "total -761.55",
    ],
  ]

  expect job.shares() == [
    "Supplement 842.55 0.00 842.55 0.00 0.00 842.55",
    "To date 1702.45 359.90 1342.55 500.00 0.00 842.55",
    "Supplement -761.55 0.00 -761.55 0.00 0.00 -761.55",
    "To date 940.90 359.90 581.00 500.00 0.00 81.00",
    "Supplement 258.00 258.00 0.00 0.00 0.00 0.00",
    "To date 1198.90 617.90 581.00 500.00 0.00 81.00",
  ]
}

test "a return fee is covered as its part was before the change that sent it back" {
  send_back = Change { ordered: ["cover"], drop_parts: ["cover"] }
  denied_after = bumper_job().then(Change { ..send_back, deny_operations: ["bumper"] })
  expect denied_after.repair().current.not_covered == 72

  denied_before = bumper_job()
    .then(Change { deny_operations: ["bumper"] })
    .then(Change { ..send_back, cover_operations: ["bumper"] })
  expect denied_before.repair().current.not_covered == 30
}

test "a panel that's cut only because of a denied neighbor is covered uncut" {
  job = example_estimate()
    .then(Change { add_operations: ["paint-fender"], deny_operations: ["paint-hood"] })
  expect job.printed()[0].has("added Paint fender 1.60 104.00 0.40 h off, painted with paint-hood")
  expect job.shares()[0] == "Supplement 173.28 -108.30 281.58 0.00 0.00 281.58"
}

test "the insurer pays only for the whole repair, if the covered one would cost more" {
  job = approving([ApprovedOperation { id: "lamp", hours: 9.0, amount: 540, agreed: true }])
    .then(Change { add_operations: ["support"], deny_operations: ["support"] })
  expect job.shares()[1] == "To date 360.00 0.00 360.00 360.00 0.00"
}

test "denied work still counts toward a total loss" {
  var repair = bumper_job().repair()
  engine = Part { id: "engine", description: "Engine", price: 1200, operation: "bumper" }
  supplement = repair.revise(Change { add_parts: [engine], deny_operations: ["bumper"] })
  expect supplement.to_date.split.insurer == 0
  expect supplement.to_date.total_loss == :reaches_threshold
}

test "a covered repair that's too large is refused, even if the whole one fits" {
  var repair = bumper_job().repair()
  priceless = AgreedOperation { id: "bumper", hours: 1, amount: Money.units(Int.max_value()) }
  _ = repair.revise(Change { add_operations: ["support"], agree: [priceless] })
  expect repair.revise(Change { deny_operations: ["support"] }) fails TooLarge {}
  expect repair.revise(Change {}).lines == []
}

// Returns, in turn, a change that denies these operations and one that covers them.
fn each_answer(ids: List<Text>) -> Change {
  each(Change { deny_operations: ids }, Change { cover_operations: ids })
}

test "a denial has to name an operation that's on the estimate, once, and not cover it too" {
  job = example_estimate()
  expect job.then(each_answer(["apron"])).refusal()
    == "change 1: operation apron isn't on the estimate"
  expect job.then(Change { ..each_answer(["lamp"]), drop_operations: ["lamp"] }).refusal()
    == "change 1: operation lamp isn't on the estimate"
  expect job.then(each_answer(["lamp", "lamp"])).refusal()
    == "change 1: operation lamp is in one list of the answer twice"
  expect job.then(Change { deny_operations: ["lamp"], cover_operations: ["lamp"] }).refusal()
    == "change 1: operation lamp is both denied and covered"
}
