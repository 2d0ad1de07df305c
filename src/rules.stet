// Rules 1, 5, 8 and 10 to 14 of NOTES.md, as the shop and the insurer see them. They speak only of
// the tables, what was approved, the changes, the covered repair, and the estimate after any
// supplement. The other proved rules are claims in repair.stet, and the steps of these proofs are
// in proofs/rules.stet.
part of repair

// Each operation that's on the estimate has one line, and no other has any. That takes in every
// operation that was ever reported done.
pub proof fn each_operation_has_one_line(repair: Repair, id: Text) {
  require not repair.supplements.is_empty()

  claim if repair.history.has_finished(id) { repair.history.lists(id) }
  claim repair.history.lists(id) == any line in repair.current.lines { is_for(line, id) }
  claim every later, line in repair.current.lines {
    if is_for(line, id) {
      every earlier in 0..later { not is_for(repair.current.lines[earlier], id) }
    }
  }
}

pub proof fn included_work_is_free(repair: Repair, id: Text, outer: Text) {
  require not repair.supplements.is_empty()
  require repair.history.lists(outer), repair.tables.includes(outer, id)
  require not repair.history.finished_before(id, outer)

  claim every line in repair.current.lines {
    if is_for(line, id) { line.hours == 0 and line.amount == 0 }
  }

  task_is_included(repair, id, outer)
}

// Work that was finished while it was included stays free, so long as each change leaves some
// operation that includes it.
pub proof fn finished_work_stays_free(repair: Repair, id: Text) {
  require repair.history.keeps_free(repair.tables, id)

  claim every line in repair.current.lines {
    if is_for(line, id) { line.hours == 0 and line.amount == 0 }
  }
}

// It's free in the covered repair too, if any operation that includes it isn't denied.
pub proof fn finished_work_stays_free_for_the_insurer(repair: Repair, id: Text) {
  require repair.history.keeps_free(repair.tables, id)
  require any outer: Text {
    repair.tables.includes(outer, id)
      and repair.history.lists(outer)
      and not repair.history.denies(outer)
  }

  claim if pricing.covered_repair(
    repair.tables, repair.rates, repair.plan, repair.parts,
  ) returns covered {
    every line in covered.lines {
      if is_for(line, id) { line.hours == 0 and line.amount == 0 }
    }
  }

  covered_task_is_included(repair, id)
}

// An agreed line is paid exactly its latest figures, unless it's dropped or included in another.
pub proof fn agreed_work_is_paid_as_agreed(repair: Repair, id: Text, agreed: Agreement) {
  require not repair.supplements.is_empty()
  require repair.history.agreement(id) == agreed
  require not repair.history.is_free(repair.tables, id)

  claim any line in repair.current.lines {
    is_for(line, id) and line.hours == agreed.hours and line.amount == agreed.amount
  }

  task_is_billed(repair, id)
}

// Any other is paid all of the tables' time at its trade's rate, or the minimum if that's more,
// unless another shares time with it. Whatever was added after it was finished takes nothing off
// it, even by including it, unless it was already free.
pub proof fn other_work_is_paid_in_full(repair: Repair, id: Text, row: Operation) {
  require not repair.supplements.is_empty()
  require repair.tables.operation(id) == row, repair.history.agreement(id) is none
  require not repair.history.keeps_free(repair.tables, id)
  require every other: Text {
    if repair.history.lists(other) and can_take_time_off(repair.tables, other, id) {
      repair.history.finished_before(id, other)
    }
  }

  claim every line in repair.current.lines {
    if is_for(line, id) {
      line.hours == row.hours
        and line.amount.units == max(
          pricing.cents_for(row.hours.units, pricing.rate_for(repair.rates, row.trade)),
          repair.rates.minimum_charge.units,
        )
    }
  }

  each_cut_has_a_cause(repair)
}

// The order in which a change lists its operations never changes a bill, or gets it refused.
pub fn order_never_changes_a_bill(repair: Repair, a: Change, b: Change) -> Bool {
  proved require a.is_reordering_of(b)
  claim result

  proof reordering_gives_the_same_plan(repair.plan, repair.tables, a, b)
  proof reordering_gives_the_same_answer(repair.plan, repair.tables, a, b)
  var first = copy repair, second = copy repair
  _ = first.revise(a) catch _ {}
  _ = second.revise(b) catch _ {}
  first.current == second.current and first.supplements == second.supplements
}

// An operation's line is marked as the insurer last answered, unless it has been dropped since.
pub proof fn lines_show_the_latest_answer(repair: Repair, id: Text) {
  require not repair.supplements.is_empty()

  claim every line in repair.current.lines {
    if is_for(line, id) {
      line.agreed == (repair.history.agreement(id) is not none)
        and if repair.history.denies(id) { line.allowed == 0 } else { line.allowed is none }
    }
  }
}

// The insurer pays what it would if the covered repair were the whole job, unless the whole repair
// costs less. It then pays no more than that.
pub proof fn insurer_pays_for_the_covered_repair(repair: Repair) {
  require not repair.supplements.is_empty()

  spec covered = pricing.covered_repair(repair.tables, repair.rates, repair.plan, repair.parts)
  spec due = max(covered.total.units - covered.betterment.units - repair.policy.deductible.units, 0)
  spec paid =
    repair.original.split.insurer.units + repair.supplements.sum(each => each.split.insurer.units)
  claim 0 <= paid <= due
  claim if covered.total <= repair.current.total { paid == due }
}

// The owner is never charged for what's not covered, unless a line shows a denial or a limit.
pub proof fn owner_pays_more_only_for_a_marked_line(repair: Repair) {
  require every line in repair.current.lines { line.allowed is none }

  claim repair.original.split.owner.units + repair.supplements.sum(each => each.split.owner.units)
    <= repair.policy.deductible.units + repair.current.betterment.units

  every_answer_is_marked(repair)
}

// Over the original and all of the supplements, a raised line is paid exactly the minimum.
pub proof fn raised_work_is_paid_the_minimum_once(repair: Repair, line: Line) {
  require not repair.supplements.is_empty()
  require repair.current.lines.has(line), line.minimum

  claim line.kind is :operation and line.amount == repair.rates.minimum_charge
  claim repair.paid_for(line.id) == repair.rates.minimum_charge.units

  each_operation_has_one_line(repair, line.id)
}

// The shop never gets less than its minimum for an operation, however much is cut, unless the
// figures were agreed or another operation includes it.
pub proof fn no_work_is_paid_less_than_the_minimum(repair: Repair, id: Text) {
  require not repair.supplements.is_empty()
  require repair.history.agreement(id) is none
  require not repair.history.is_free(repair.tables, id)

  claim every line in repair.current.lines {
    if is_for(line, id) { line.amount >= repair.rates.minimum_charge }
  }
}

// A minimum of 0 raises no line.
pub proof fn nothing_is_raised_without_a_minimum(repair: Repair) {
  require not repair.supplements.is_empty()
  require repair.rates.minimum_charge == 0

  claim every line in repair.current.lines { not line.minimum }
}

// Whether `other` includes this operation or touches it, or lies outside it and has time in common.
spec fn can_take_time_off(tables: Tables, other: Str, id: Str) -> Bool {
  if tables.includes(other, id) { return true }
  if other == id { return false }
  paint.touch(tables, id, other)
    or not tables.includes(id, other) and any own: Text, theirs: Text, hours: Hours {
      tables.takes(id, own)
        and tables.takes(other, theirs)
        and tables.has_in_common(own, theirs, hours)
    }
}

spec fn Change.is_reordering_of(self, other: Change) -> Bool {
  is_permutation(@add_operations, other.add_operations)
    and is_permutation(@done, other.done)
    and is_permutation(@drop_operations, other.drop_operations)
    and is_permutation(@agree, other.agree)
    and is_permutation(@deny_operations, other.deny_operations)
    and is_permutation(@cover_operations, other.cover_operations)
    and (@description, @ordered) == (other.description, other.ordered)
    and (@add_parts, @drop_parts) == (other.add_parts, other.drop_parts)
    and @allow_parts == other.allow_parts
}
