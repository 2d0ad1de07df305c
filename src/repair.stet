// A repair is opened with the approved estimate, and revised for each change.
part rules, proofs/rules

import ./bill { Bill, Difference, Line, billed_for, differences, is_for, listed_for }
import ./coverage { Policy, Split, TotalLoss }
import ./history { History }
import ./labor { Reduction }
import ./paint
import ./parts { AllowedPart, Part, Parts, PartsError }
import ./plan { AgreedOperation, Agreement, Plan, PlanError, Task }
import ./pricing { Rates }
import ./tables { Operation, Tables }
import ./units { Amount, Hours, TooLarge }

// The estimate with the figures that were approved, which needn't be the ones in the tables.
pub data Estimate {
  operations: List<ApprovedOperation> = [],
  parts: List<Part> = [],
  materials: Amount = 0,
  tax: Amount = 0,
  total: Amount,
}

pub data ApprovedOperation {
  id: Text,
  hours: Hours,
  amount: Amount,
  agreed: Bool = false,  // The figures were negotiated, so the tables don't correct them.
}

// What the shop has done so far, what it has found, and how the insurer has answered.
pub data Change {
  description: Text = "",
  done: List<Text> = [],     // operations that were finished before this change
  ordered: List<Text> = [],  // parts that were bought before it
  add_operations: List<Text> = [],
  drop_operations: List<Text> = [],
  add_parts: List<Part> = [],
  drop_parts: List<Text> = [],

  // The answer applies to what's on the estimate after all of the above.
  agree: List<AgreedOperation> = [],
  deny_operations: List<Text> = [],
  cover_operations: List<Text> = [],  // takes back a denial
  allow_parts: List<AllowedPart> = [],
}

// Where the whole repair stands.
pub data Standing { split: Split, total_loss: TotalLoss? }

pub data Supplement {
  description: Text,
  lines: List<Difference>,
  split: Split,  // of this supplement alone
  to_date: Standing,
}

pub data WrongTotal { stated: Amount, sum: Amount }

pub WrongTotal is Shown {
  fn text(self) -> Text { "the total is {@stated}, but the lines add up to {@sum}" }
}

pub type Repair {
  tables: Tables,
  rates: Rates,
  pub readonly policy: Policy,
  plan: Plan,
  parts: Parts,
  pub readonly approved: Bill,
  pub readonly original: Standing,
  pub readonly supplements: List<Supplement> = [],
  pub readonly current: Bill,
  history: ProofOnly<History>,
}
  // The plan is what the tables, the approved estimate and the accepted changes say it is.
  claim @history.is_recorded_in(@plan, @tables) and @plan.has_finished_work_first()
  claim @parts.orders_are_needed() and @parts.restocking_percent == @rates.restocking_percent
  claim every id, _ in @parts.limits { @parts.needed.has(id) }

  // The estimate stands as approved until the first change, and is priced afresh from then on.
  claim @supplements.size == @history.changes.size
  claim if @supplements.is_empty() {
    @current == @approved and @current.not_covered == 0
  } else {
    pricing.are_lines_for(@current.lines, @tables, @rates, @plan, @parts)
      and @current.is_covered_as(pricing.covered_repair(@tables, @rates, @plan, @parts))
      and (@current.not_covered == 0 or @plan.has_denials() or @parts.have_limits())
  }

  // The original plus its supplements is the current total, and the same goes for each share.
  claim @approved.total.units + @supplements.sum(each => each.split.total.units)
    == @current.total.units
  claim @original.split.insurer.units + @supplements.sum(each => each.split.insurer.units)
    == @policy.split(@current).insurer.units
  claim @original.split.owner.units + @supplements.sum(each => each.split.owner.units)
    == @policy.split(@current).owner.units
  claim @original.split.not_covered.units + @supplements.sum(each => each.split.not_covered.units)
    == @current.not_covered.units

  // It goes for each operation too.
  claim every id: Text { @paid_for(id) == billed_for(@current.lines, id) }

  // The deductible is charged once over all the supplements.
  claim @original.split.deductible.units + @supplements.sum(each => each.split.deductible.units)
    == min(
      @policy.deductible.units,
      @current.total.units - @current.betterment.units - @current.not_covered.units,
    )

  // However it's labeled, the owner pays only one deductible, the betterment and what's not
  // covered.
  claim @original.split.owner.units + @supplements.sum(each => each.split.owner.units)
    <= @policy.deductible.units + @current.betterment.units + @current.not_covered.units

  // Each supplement is paid in full by the two of them, and its lines explain all of it.
  claim every each in @supplements {
    each.split.insurer.units + each.split.owner.units == each.split.total.units
      and each.split.deductible.units + each.split.betterment.units + each.split.not_covered.units
        == each.split.owner.units
      and each.lines.sum(line => line.amount.units) == each.split.total.units
  }

  // The latest standing is that of the current estimate.
  claim @latest().split == @policy.split(@current)
  claim (@latest().total_loss is not none) == @policy.is_total_loss(@current.total.units)

  // Nothing rewrites what was approved, or a supplement that has been issued.
  claim every method {
    (old @supplements).is_prefix_of(@supplements)
      and @approved == old @approved
      and @original == old @original
      and @policy == old @policy
  }

pub fn Repair.new(take tables: Tables, rates: Rates, policy: Policy, estimate: Estimate) -> Repair
    fails PlanError | PartsError | WrongTotal | TooLarge {
  claim if succeeds {
    result.policy == policy and result.approved.total == estimate.total
  }

  claim if succeeds { estimate.has_lines(result.approved.lines) }
  claim if succeeds {
    identical(result.tables, old tables) and result.rates == rates
  }

  claim if succeeds {
    result.history.approved == estimate.operations and result.history.changes.is_empty()
  }

  claim if succeeds {
    result.parts.needed.values() == estimate.parts
      and result.parts.ordered.is_empty()
      and result.parts.returns.is_empty()
      and result.parts.limits.is_empty()
  }

  claim if succeeds { result.original.split.total == estimate.total }
  claim if succeeds {
    (result.original.total_loss is not none) == policy.is_total_loss(estimate.total.units)
  }

  ids = estimate.operations.map(operation => operation.id)
  plan = Plan(tables, ids, estimate.agreements())
  parts = Parts(plan, estimate.parts, rates.restocking_percent)
  approved = approved_bill(plan, estimate)
  if approved.total != estimate.total {
    fail WrongTotal { stated: estimate.total, sum: approved.total }
  }

  original = standing(policy, approved)
  Repair {
    tables,
    rates,
    policy,
    plan,
    parts,
    approved,
    original,
    current: approved,
    history: proof_only(History { approved: estimate.operations, changes: [] }),
  }
}

// Rebuilds the estimate with a change, and returns the supplement that brings it up to date.
pub fn Repair.revise(edit self, change: Change) -> Supplement
    fails PlanError | PartsError | TooLarge {
  claim if fails { identical(self, old self) }
  claim if succeeds { @supplements == old @supplements + [result] }
  claim if succeeds { @history == (old @history).then(change) }
  claim identical(@tables, old @tables) and @rates == old @rates

  // A change that names the right operations and parts is refused only for the size of an amount.
  claim if fails PlanError(_) {
    not @plan.is_valid_change(@tables, change.add_operations, change.done, change.drop_operations)
      or @plan.revised(
        @tables, change.add_operations, change.done, change.drop_operations,
      ) returns plan
        and not plan.is_valid_answer(change.agree, change.deny_operations, change.cover_operations)
  }

  claim if fails PartsError(_) {
    if @plan.revised(
      @tables, change.add_operations, change.done, change.drop_operations,
    ) returns plan {
      not @parts.is_valid_change(plan, change.add_parts, change.ordered, change.drop_parts)
        or not @parts.is_valid_answer(plan, change.add_parts, change.drop_parts, change.allow_parts)
    }
  }

  // Finished work stays in the plan.
  claim @plan.keeps_finished_work_of(old @plan)
  claim if succeeds {
    every id in change.done { @plan.has_finished(id) }
  }

  // Each ordered part that leaves the estimate costs its fee, once, and no other part does.
  claim if succeeds {
    @parts.follows(
      old @parts,
      old @plan,
      @plan,
      change.add_parts,
      change.ordered,
      change.drop_parts,
    )
  }

  // A limit lasts until it's replaced or its part leaves the estimate.
  claim if succeeds {
    every id: Text {
      @parts.limits.get(id)
        == if @parts.needed.has(id) {
          (old @parts).limit_after(change.allow_parts, id)
        } else {
          none
        }
    }
  }

  proof history.change_is_recorded(@history, @plan, @tables, change)
  plan = @plan.revised(@tables, change.add_operations, change.done, change.drop_operations)
    .answered(change.agree, change.deny_operations, change.cover_operations)
  parts = @parts.revised(@plan, plan, change.add_parts, change.ordered, change.drop_parts)
    .answered(change.allow_parts)
  rebuilt = pricing.whole_repair(@tables, @rates, plan, parts)
  to_date = standing(@policy, rebuilt)
  supplement = Supplement {
    description: change.description,
    lines: differences(@current, rebuilt),
    split: to_date.split.minus(@policy.split(@current)),
    to_date,
  }

  @history = proof_only(@history.then(change))
  @plan = plan
  @parts = parts
  @current = rebuilt
  @supplements.push(supplement)
  supplement
}

spec fn Repair.latest(self) -> Standing { @supplements.last()?.to_date else @original }

// The cents that the original and all of the supplements charge for one operation.
spec fn Repair.paid_for(self, id: Str) -> Int {
  billed_for(@approved.lines, id) + @supplements.sum(each => listed_for(each.lines, id))
}

fn standing(policy: Policy, bill: Bill) -> Standing {
  Standing { split: policy.split(bill), total_loss: policy.total_loss(bill.total) }
}

fn Estimate.agreements(self) -> Map<Text, Agreement> {
  agreed = @operations.filter(each => each.agreed)
  Map.of(agreed, each => (each.id, Agreement { hours: each.hours, amount: each.amount }))
}

// `plan` has a task for each of the estimate's operations, in the same order.
fn approved_bill(plan: Plan, estimate: Estimate) -> Bill {
  claim if succeeds { estimate.has_lines(result.lines) and result.not_covered == 0 }

  var bill = Bill()
  for at, operation in estimate.operations {
    invariant bill.lines.size == at
    invariant every i in 0..at { estimate.operations[i].has_line(bill.lines[i]) }

    bill.add(Line {
      kind: :operation,
      id: operation.id,
      description: plan.tasks[at].operation.description,
      hours: operation.hours,
      amount: operation.amount,
      agreed: operation.agreed,
    })
  }

  spec labor_lines = bill.lines
  for at, part in estimate.parts {
    invariant pricing.are_part_lines(
      bill.lines[labor_lines.size..],
      estimate.parts[..at],
      _ => none,
    )

    bill.add(pricing.part_line(part))
  }

  pricing.add_materials_and_tax(edit bill, estimate.materials, estimate.tax)
  bill
}

// Whether these lines have the figures that were approved, and no others.
spec fn Estimate.has_lines(self, lines: [Line]) -> Bool {
  parts_end = @operations.size + @parts.size
  lines.size == parts_end + 2
    and (every at, operation in @operations { operation.has_line(lines[at]) })
    and pricing.are_part_lines(lines[@operations.size..parts_end], @parts, _ => none)
    and pricing.charges(lines[parts_end], :materials, @materials.units)
    and pricing.charges(lines[parts_end + 1], :tax, @tax.units)
}

spec fn ApprovedOperation.has_line(self, line: Line) -> Bool {
  (line.id, line.hours, line.agreed) == (@id, @hours, @agreed)
    and pricing.charges(line, :operation, @amount.units)
}
