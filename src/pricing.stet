// Builds a bill from the work and the parts that a repair needs.
part proofs/pricing

import ./bill { Bill, Kind, Line }
import ./labor { Time }
import ./parts { Part, Parts, Return, covered_cents }
import ./plan { Plan, Task }
import ./tables { Tables, Trade }
import ./units { Amount, Hours, Percent, add_hours, cost_of, percent_of, plus }

// The first five are for one hour.
pub data Rates {
  body: Amount,
  frame: Amount,
  mechanical: Amount,
  paint: Amount,
  materials: Amount,            // for each hour of paint time
  tax_percent: Percent,         // on parts and materials
  restocking_percent: Percent,  // of the price of a part that's returned
  minimum_charge: Amount = 0,   // for an operation that's billed by the hour
}

fn Rates.hourly(self, trade: Trade) -> Amount {
  match trade {
    :body => @body
    :frame => @frame
    :mechanical => @mechanical
    :paint => @paint
  }
}

data LaborCost { amount: Amount, is_raised: Bool = false }

// The minimum applies neither to included work, which is free, nor to an agreed amount. That
// needn't be the hours at any rate, and is due even if they're zero.
fn labor_cost(rates: Rates, task: Task, time: Time) -> LaborCost {
  if time.is_included() { return LaborCost { amount: 0 } }
  if task.agreement is some(agreed) { return LaborCost { amount: agreed.amount } }
  usual = cost_of(time.hours, rates.hourly(task.operation.trade))
  LaborCost { amount: max(usual, rates.minimum_charge), is_raised: usual < rates.minimum_charge }
}

// Prices the whole repair afresh, and works out how much of it isn't covered.
pub fn whole_repair(tables: Tables, rates: Rates, plan: Plan, parts: Parts) -> Bill {
  proved require every task in plan.tasks { task.is_from(tables) }
  claim if succeeds { are_lines_for(result.lines, tables, rates, plan, parts) }
  claim if succeeds {
    result.is_covered_as(covered_repair(tables, rates, plan, parts))
  }

  claim if succeeds and result.not_covered > 0 { plan.has_denials() or parts.have_limits() }

  var bill = price_lines(tables, rates, plan, parts)

  // With no limits, the covered repair is the whole one, which needn't be priced twice.
  if plan.has_denials() or parts.have_limits() {
    bill.cover_up_to(covered_repair(tables, rates, plan, parts))
  }

  bill
}

// Prices what the insurer accepts, as if that were the whole job.
pub fn covered_repair(tables: Tables, rates: Rates, plan: Plan, parts: Parts) -> Bill {
  proved require every task in plan.tasks { task.is_from(tables) }
  claim if succeeds { result.betterment.units == betterment_cents(plan, parts) }
  claim if succeeds {
    are_lines_for(result.lines, tables, rates, plan.covered(), parts.covered(plan))
  }

  proof covered_parts_have_the_same_betterment(plan, parts)
  price_lines(tables, rates, plan.covered(), parts.covered(plan))
}

// Prices each line of a repair, whole or covered. It leaves `not_covered` at 0.
pub fn price_lines(tables: Tables, rates: Rates, plan: Plan, parts: Parts) -> Bill {
  proved require every task in plan.tasks { task.is_from(tables) }
  claim if succeeds {
    are_lines_for(result.lines, tables, rates, plan, parts) and result.not_covered == 0
  }

  claim if succeeds { result.betterment.units == betterment_cents(plan, parts) }

  var bill = Bill(), paint_hours: Hours = 0
  for at, time in labor.billed_times(tables, plan.tasks) {
    invariant bill.lines.size == at
    invariant every i in 0..at { is_line_for(bill.lines[i], tables, rates, plan.tasks, i) }
    invariant paint_hours.units == paint_time(bill.lines, tables) and taxable_cents(bill.lines) == 0
    invariant bill.betterment == 0

    operation = plan.tasks[at].operation
    if operation.trade is :paint { paint_hours = add_hours(paint_hours, time.hours) }

    cost = labor_cost(rates, plan.tasks[at], time)
    bill.add(Line {
      kind: :operation,
      id: operation.id,
      description: operation.description,
      hours: time.hours,
      amount: cost.amount,
      reductions: time.reductions,
      minimum: cost.is_raised,
      agreed: plan.tasks[at].agreement is not none,
      allowed: if plan.tasks[at].is_denied { 0 } else { none },
    })
  }

  materials = cost_of(paint_hours, rates.materials)
  var taxable = materials
  spec labor_lines = bill.lines
  for _, part in parts.needed {
    invariant labor_lines.is_prefix_of(bill.lines)
    invariant are_part_lines(
      bill.lines[labor_lines.size..],
      parts.needed.values()[..parts.needed.size - _rest.size()],
      part => parts.allowance(plan, part),
    )
    invariant paint_hours.units == paint_time(bill.lines, tables)
    invariant taxable.units == materials.units + taxable_cents(bill.lines)
    invariant bill.betterment.units
      == parts.needed.values()[..parts.needed.size - _rest.size()]
        .sum(part => betterment_on(part, parts.allowance(plan, part)))

    bill.add(part_line(part, parts.allowed(plan, part)))
    taxable = plus(taxable, part.price)
  }

  spec earlier_lines = bill.lines
  for at, returned in parts.returns {
    invariant earlier_lines.is_prefix_of(bill.lines)
    invariant are_fee_lines(bill.lines[earlier_lines.size..], parts.returns[..at])
    invariant paint_hours.units == paint_time(bill.lines, tables)
    invariant taxable.units == materials.units + taxable_cents(bill.lines)
    invariant bill.betterment.units == betterment_cents(plan, parts)

    bill.add(Line {
      kind: :returned_part,
      id: returned.id,
      description: "Return fee: {returned.description}",
      amount: returned.fee,
      allowed: returned.allowed,
    })
  }

  prove bill.lines.size == plan.tasks.size + parts.needed.size + parts.returns.size
  add_materials_and_tax(edit bill, materials, percent_of(taxable, rates.tax_percent))
  bill
}

// Whether these are the lines for each task, part and return, and then for materials and tax, with
// the right amount on each and no others.
pub spec fn are_lines_for(
  lines: [Line],
  tables: Tables,
  rates: Rates,
  plan: Plan,
  parts: Parts,
) -> Bool {
  tasks = plan.tasks
  parts_end = tasks.size + parts.needed.size
  fees_end = parts_end + parts.returns.size
  lines.size == fees_end + 2
    and (every at in 0..tasks.size { is_line_for(lines[at], tables, rates, tasks, at) })
    and are_part_lines(
      lines[tasks.size..parts_end],
      parts.needed.values(),
      part => parts.allowance(plan, part),
    )
    and are_fee_lines(lines[parts_end..fees_end], parts.returns)
    and charges(lines[fees_end], :materials, cents_for(paint_time(lines, tables), rates.materials))
    and charges(lines[fees_end + 1], :tax, cents_at(taxable_cents(lines), rates.tax_percent))
}

// A task's line is free if another includes it. Otherwise it has the figures that were agreed, or
// else the tables' hours less fair cuts, at its trade's rate, or the minimum if that's more.
spec fn is_line_for(line: Line, tables: Tables, rates: Rates, tasks: [Task], at: Int) -> Bool {
  task = tasks.get(at) else return false
  by_the_hour = cents_for(line.hours.units, rate_for(rates, task.operation.trade))
  (hours, cents, is_raised) = if labor.is_included(tasks, task) {
    (0, 0, false)
  } else if task.agreement is some(agreed) {
    (agreed.hours.units, agreed.amount.units, false)
  } else if by_the_hour < rates.minimum_charge.units {
    (line.hours.units, rates.minimum_charge.units, true)
  } else {
    (line.hours.units, by_the_hour, false)
  }

  line.kind is :operation
    and line.id == task.operation.id
    and line.hours.units == hours
    and line.amount.units == cents
    and line.betterment == 0
    and line.minimum == is_raised
    and line.agreed == (task.agreement is not none)
    and (if task.is_denied { line.allowed == 0 } else { line.allowed is none })
    and labor.accounts_for(line.hours, line.reductions, task)
    and labor.are_fair_cuts(tables, tasks, at, line.reductions)
}

pub spec fn are_part_lines(lines: [Line], parts: [Part], allowed: fn(Part) -> Amount?) -> Bool {
  lines.size == parts.size and every at, part in parts {
    lines[at].kind is :part
      and lines[at].id == part.id
      and lines[at].amount == part.price
      and not lines[at].minimum
      and lines[at].allowed == allowed(part)
      and lines[at].betterment.units == betterment_on(part, allowed(part))
  }
}

spec fn are_fee_lines(lines: [Line], sent_back: [Return]) -> Bool {
  lines.size == sent_back.size and every at, returned in sent_back {
    lines[at].id == returned.id
      and charges(lines[at], :returned_part, returned.fee.units)
      and lines[at].allowed == returned.allowed
  }
}

// Whether a line is for just this amount, with no betterment and no minimum charge.
pub spec fn charges(line: Line, kind: Kind, cents: Int) -> Bool {
  line.kind == kind and line.amount.units == cents and line.betterment == 0 and not line.minimum
}

// In hundredths of an hour.
spec fn paint_time(lines: [Line], tables: Tables) -> Int {
  lines.sum(line => {
    is_paint =
      line.kind is :operation and tables.operation(line.id) is some(row) and row.trade is :paint
    if is_paint { line.hours.units } else { 0 }
  })
}

spec fn betterment_cents(plan: Plan, parts: Parts) -> Int {
  parts.needed.values().sum(part => betterment_on(part, parts.allowance(plan, part)))
}

spec fn betterment_on(part: Part, allowed: Amount?) -> Int {
  cents_at(covered_cents(part, allowed), part.betterment_percent)
}

spec fn taxable_cents(lines: [Line]) -> Int {
  lines.sum(line => if line.kind is :part | :materials { line.amount.units } else { 0 })
}

pub spec fn rate_for(rates: Rates, trade: Trade) -> Amount {
  match trade {
    :body => rates.body
    :frame => rates.frame
    :mechanical => rates.mechanical
    :paint => rates.paint
  }
}

pub spec fn cents_for(hundredths: Int, rate: Amount) -> Int { (hundredths * rate.units + 50) / 100 }

spec fn cents_at(cents: Int, percent: Percent) -> Int {
  (cents * percent.units + 500_000) / 1_000_000
}

pub fn part_line(part: Part, allowed: Amount? = none) -> Line {
  Line {
    kind: :part,
    id: part.id,
    description: part.description,
    amount: part.price,
    betterment: percent_of(part.covered_price(allowed), part.betterment_percent),
    allowed,
  }
}

pub fn add_materials_and_tax(edit bill: Bill, materials: Amount, tax: Amount) {
  bill.add(Line { kind: :materials, description: "Paint materials", amount: materials })
  bill.add(Line { kind: :tax, description: "Tax", amount: tax })
}
