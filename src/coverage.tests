import ./bill { Line }

const policy = Policy { deductible: 500, vehicle_value: 10_000, total_loss_percent: 75 }

fn shares(amount: Amount, betterment: Amount = 0) -> (Money, Money) {
  var priced = Bill()
  priced.add(Line { kind: :part, description: "Tire", amount, betterment })
  split = policy.split(priced)
  (split.insurer, split.owner)
}

test "the owner pays up to the deductible, and betterment on top of it" {
  expect shares(300) == (0, 300)
  expect shares(500.01) == (0.01, 500)
  expect shares(900, betterment: 100) == (300, 600)
  expect shares(550, betterment: 100) == (0, 550)
}

fn split_covering(whole: Amount, covered: Amount) -> (Money, Money, Money) {
  var priced = Bill(), allowed = Bill()
  priced.add(Line { kind: :part, description: "Tire", amount: whole, betterment: 100 })
  allowed.add(Line { kind: :part, description: "Tire", amount: covered, betterment: 100 })
  priced.cover_up_to(allowed)
  split = policy.split(priced)
  expect split.owner == whole - split.insurer
  (split.insurer, split.deductible, split.not_covered)
}

test "the deductible comes out of what's left after betterment and what's not covered" {
  expect split_covering(900, 700) == (100, 500, 200)
  expect split_covering(900, 400) == (0, 300, 500)
}

test "nothing is left not covered if the covered repair would cost more than the whole" {
  expect split_covering(900, each(900, 900.01)) == (300, 500, 0)
}

test "a total loss begins exactly at the threshold" {
  expect policy.total_loss(7499.99) is none
  expect policy.total_loss(7500.00) == :reaches_threshold

  // Here the threshold is 7,500.0225.
  expect Policy { ..policy, vehicle_value: 10_000.03 }.total_loss(7500.02) is none
}

test "a valuable wreck is a total loss sooner" {
  valuable = Policy { ..policy, salvage_value: 4000 }
  expect valuable.total_loss(5999.99) is none
  expect valuable.total_loss(6000.00) == :reaches_value_less_salvage
}
