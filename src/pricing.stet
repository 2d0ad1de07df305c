// Builds a bill from the work and the parts that a repair needs.
import ./bill { Bill, Line }
import ./labor
import ./parts { Part, Parts }
import ./plan { Plan, Task }
import ./tables { Tables, Trade }
import ./units { Amount, Hours, Percent, TooLarge, cost_of, percent_of, plus }

// The first five are for one hour.
pub data Rates {
  body: Amount,
  frame: Amount,
  mechanical: Amount,
  paint: Amount,
  materials: Amount,            // for each hour of paint time
  tax_percent: Percent,         // on parts and materials
  restocking_percent: Percent,  // of the price of a part that's returned
}

fn Rates.hourly(self, trade: Trade) -> Amount {
  match trade {
    :body => @body
    :frame => @frame
    :mechanical => @mechanical
    :paint => @paint
  }
}

// Prices the whole repair afresh.
pub fn rebuild(tables: Tables, rates: Rates, plan: Plan, parts: Parts) -> Bill {
  claim if succeeds { bills_each_task(result.lines, plan.tasks) }

  var bill = Bill(), paint_hours: Hours = 0
  for at, time in labor.billed_times(tables, plan.tasks) {
    invariant bill.lines.size == at
    invariant every i in 0..at { is_line_for(bill.lines[i], plan.tasks[i], plan.tasks) }

    operation = plan.tasks[at].operation
    if operation.trade is :paint {
      paint_hours = paint_hours.checked_add(time.hours) else fail TooLarge {}
    }

    bill.add(Line {
      kind: :operation,
      id: operation.id,
      description: operation.description,
      hours: time.hours,
      amount: cost_of(time.hours, rates.hourly(operation.trade)),
      reductions: time.reductions,
    })
  }

  materials = cost_of(paint_hours, rates.materials)
  var taxable = materials
  for _, part in parts.needed {
    bill.add(part_line(part))
    taxable = plus(taxable, part.price)
  }

  for returned in parts.returns {
    description = "Return fee: {returned.description}"
    bill.add(Line { kind: :returned_part, id: returned.id, description, amount: returned.fee })
  }

  add_materials_and_tax(edit bill, materials, percent_of(taxable, rates.tax_percent))
  bill
}

pub spec fn bills_each_task(lines: [Line], tasks: [Task]) -> Bool {
  lines.size >= tasks.size and every at, task in tasks { is_line_for(lines[at], task, tasks) }
}

// A task's line is never for more time than the tables give, and is free if another covers it.
spec fn is_line_for(line: Line, task: Task, tasks: [Task]) -> Bool {
  line.kind is :operation
    and line.id == task.operation.id
    and line.hours <= task.operation.hours
    and if labor.is_covered(tasks, task) { line.hours == 0 and line.amount == 0 }
}

pub fn part_line(part: Part) -> Line {
  Line {
    kind: :part,
    id: part.id,
    description: part.description,
    amount: part.price,
    betterment: percent_of(part.price, part.betterment_percent),
  }
}

pub fn add_materials_and_tax(edit bill: Bill, materials: Amount, tax: Amount) {
  bill.add(Line { kind: :materials, description: "Paint materials", amount: materials })
  bill.add(Line { kind: :tax, description: "Tax", amount: tax })
}
