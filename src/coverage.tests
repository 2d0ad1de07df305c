import ./bill { Line }

const policy = Policy { deductible: 500, vehicle_value: 10_000, total_loss_percent: 75 }

fn shares(amount: Amount, betterment: Amount = 0) -> (Money, Money) {
  var priced = Bill()
  priced.add(Line { kind: :part, description: "Tire", amount, betterment })
  split = policy.split(priced)
  (split.insurer, split.owner)
}

test "the owner pays up to the deductible, and betterment on top of it" {
  expect shares(300) == (0, 300)
  expect shares(500.01) == (0.01, 500)
  expect shares(900, betterment: 100) == (300, 600)
  expect shares(550, betterment: 100) == (0, 550)
}

test "a total loss begins exactly at the threshold" {
  expect policy.total_loss(7499.99) is none
  expect policy.total_loss(7500.00) == :reaches_threshold

  // Here the threshold is 7,500.0225.
  expect Policy { ..policy, vehicle_value: 10_000.03 }.total_loss(7500.02) is none
}

test "a valuable wreck is a total loss sooner" {
  valuable = Policy { ..policy, salvage_value: 4000 }
  expect valuable.total_loss(5999.99) is none
  expect valuable.total_loss(6000.00) == :reaches_value_less_salvage
}
