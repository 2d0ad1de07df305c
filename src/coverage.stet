// Who pays for a repair, and whether the car is worth repairing.
import ./bill { Bill }
import ./units { Amount, Money, Percent }

pub data Policy {
  deductible: Amount,
  vehicle_value: Amount,  // before the collision
  salvage_value: Amount = 0,
  total_loss_percent: Percent,  // of the vehicle's value
}

// A total, and who pays it. In a supplement, a negative figure is a credit.
pub data Split {
  total: Money,
  insurer: Money,
  owner: Money,  // the sum of the three below
  deductible: Money,
  betterment: Money,
  not_covered: Money,
}

pub fn Policy.split(self, bill: Bill) -> Split {
  claim result.total == bill.total and result.betterment == bill.betterment
  claim result.not_covered == bill.not_covered
  claim result.deductible == min(@deductible, bill.total - bill.betterment - bill.not_covered)
  claim result.owner == result.deductible + result.betterment + result.not_covered
  claim result.insurer + result.owner == result.total

  // Neither of them is ever paid for having the car repaired.
  claim result.insurer >= 0 and result.owner >= 0

  insured = bill.total - bill.betterment - bill.not_covered
  deductible = min(@deductible, insured)
  Split {
    total: bill.total,
    insurer: insured - deductible,
    owner: deductible + bill.betterment + bill.not_covered,
    deductible,
    betterment: bill.betterment,
    not_covered: bill.not_covered,
  }
}

internal fn Split.minus(self, earlier: Split) -> Split {
  Split {
    total: @total - earlier.total,
    insurer: @insurer - earlier.insurer,
    owner: @owner - earlier.owner,
    deductible: @deductible - earlier.deductible,
    betterment: @betterment - earlier.betterment,
    not_covered: @not_covered - earlier.not_covered,
  }
}

// Why a car is a likely total loss.
pub type TotalLoss = reaches_threshold | reaches_value_less_salvage

pub fn Policy.total_loss(self, repair_cost: Amount) -> TotalLoss? {
  claim (result is not none) == @is_total_loss(repair_cost.units)

  // Nobody is told to repair a car for more than it's worth.
  claim if repair_cost >= @vehicle_value { result is not none }

  // Rounding up makes the comparison exact, since the cost is in whole cents.
  threshold = @vehicle_value.mul_div(@total_loss_percent.units, 1_000_000, :up)
    else panic("a share is at most the whole")
  if repair_cost >= threshold { return :reaches_threshold }
  if repair_cost >= @vehicle_value - @salvage_value { return :reaches_value_less_salvage }
  none
}

pub spec fn Policy.is_total_loss(self, cents: Int) -> Bool {
  cents * 1_000_000 >= @vehicle_value.units * @total_loss_percent.units
    or cents + @salvage_value.units >= @vehicle_value.units
}
