// The insurer covers a part only up to the price that it allows.
import supplements { AllowedPart, Amount, ApprovedOperation, Change, Part }
import ./helpers/jobs { approving, example_estimate }

const battery = Part { id: "battery", description: "Battery", price: 150, betterment_percent: 40 }

fn limit(id: Str, price: Amount?) -> AllowedPart { AllowedPart { id, price } }

test "a limit sets a part's betterment, outlasts a new price, and limits the return fee" {
  job = example_estimate()
    .then(Change { add_parts: [battery], allow_parts: [limit("battery", 100)] })
    .then(Change { drop_parts: ["battery"], add_parts: [Part { ..battery, price: 180 }] })
    .then(Change { ordered: ["battery"], drop_parts: ["battery"] })

  expect job.printed().map(rows => rows[0]) == [
    "added Part: Battery 150.00 betterment of 40.00; allowed 100.00",
    "changed Part: Battery 30.00 betterment of 40.00; allowed 100.00",
    "added Return fee: Battery 27.00 allowed 15.00",
  ]

  expect job.shares() == [
    "Supplement 162.38 68.25 94.13 0.00 40.00 54.13",
    "To date 1022.28 428.15 594.13 500.00 40.00 54.13",
    "Supplement 32.47 0.00 32.47 0.00 0.00 32.47",
    "To date 1054.75 428.15 626.60 500.00 40.00 86.60",
    "Supplement -167.85 -53.25 -114.60 0.00 -40.00 -74.60",
    "To date 886.90 374.90 512.00 500.00 0.00 12.00",
  ]
}

test "no answer reaches the fee of a part that has gone back" {
  special = Part { ..battery, restocking_percent: 100 }
  job = example_estimate()
    .then(Change { add_parts: [special], ordered: ["battery"] })
    .then(Change { drop_parts: ["battery"] })

  splits = job.repair().supplements.map(each => each.split)
  expect splits.map(split => (split.total, split.insurer, split.owner))
    == [(162.38, 102.38, 60.00), (-12.38, 47.62, -60.00)]
  expect job.then(Change { allow_parts: [limit("battery", 0)] }).refusal()
    == "change 3: part battery isn't on the estimate"
}

test "denied parts can leave less than the deductible, and a limit can be lifted or replaced" {
  job = example_estimate()
    .then(Change { allow_parts: [limit("cover", 0)] })
    .then(Change { allow_parts: [limit("bracket", 0)] })
    .then(Change { allow_parts: [limit("cover", none), limit("bracket", 90)] })

  expect job.printed() == [
    ["changed Part: Bumper cover 0.00 denied", "total 0.00"],
    ["changed Part: Support bracket 0.00 denied", "total 0.00"],
    [
      "changed Part: Bumper cover 0.00",
      "changed Part: Support bracket 0.00 allowed 90.00",
      "total 0.00",
    ],
  ]

  expect job.shares() == [
    "Supplement 0.00 -346.40 346.40 0.00 0.00 346.40",
    "To date 859.90 13.50 846.40 500.00 0.00 346.40",
    "Supplement 0.00 -13.50 13.50 -73.10 0.00 86.60",
    "To date 859.90 0.00 859.90 426.90 0.00 433.00",
    "Supplement 0.00 359.90 -359.90 73.10 0.00 -433.00",
    "To date 859.90 359.90 500.00 500.00 0.00 0.00",
  ]
}

test "a part is allowed 0 while its operation is denied, and then has its own limit again" {
  job = example_estimate()
    .then(Change { deny_operations: ["bumper"], allow_parts: [limit("cover", 220)] })
    .then(Change { cover_operations: ["bumper"] })

  expect job.printed().map(rows => rows[1])
    == ["changed Part: Bumper cover 0.00 denied", "changed Part: Bumper cover 0.00 allowed 220.00"]
}

test "a denied part costs the owner nothing while the covered repair costs more than the whole" {
  job = approving([ApprovedOperation { id: "lamp", hours: 9.0, amount: 540, agreed: true }])
    .then(Change {
      add_operations: ["support"],
      deny_operations: ["support"],
      add_parts: [battery],
    })
    .then(Change { allow_parts: [limit("battery", 0)] })

  expect job.shares()[2..]
    == ["Supplement 0.00 22.38 -22.38 37.62 -60.00", "To date 522.38 22.38 500.00 500.00 0.00"]
}

test "a limit has to name a part that's on the estimate, once" {
  job = example_estimate()
  lift = limit("cover", none)
  expect job.then(Change { allow_parts: [limit("battery", 0)] }).refusal()
    == "change 1: part battery isn't on the estimate"
  expect job.then(Change { drop_operations: ["bumper"], allow_parts: [lift] }).refusal()
    == "change 1: part cover isn't on the estimate"
  expect job.then(Change { allow_parts: [lift, limit("cover", 1)] }).refusal()
    == "change 1: part cover is in one list of the answer twice"
}
