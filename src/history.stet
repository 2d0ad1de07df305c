// What the shop has said about a repair's operations. Claims use this to state the rules without
// relying on what the library recorded.
part proofs/history

import ./plan { Agreement, Plan, agreement_in }
import ./repair { ApprovedOperation, Change }
import ./tables { Tables }

// Changes are numbered from 1, and the approved estimate is 0.
pub spec data History { approved: List<ApprovedOperation>, changes: List<Change> }

pub spec fn History.then(self, change: Change) -> History {
  History { approved: @approved, changes: @changes + [change] }
}

// Whether an operation was approved or added, and hasn't been dropped since.
pub spec fn History.lists(self, id: Str) -> Bool { is_listed(@approved, @changes, id) }

// The latest figures that were agreed for an operation, unless it has been dropped since.
pub spec fn History.agreement(self, id: Str) -> Agreement? {
  latest_agreement(@approved, @changes, id)
}

// Whether an operation was denied, and hasn't been covered or dropped since.
pub spec fn History.denies(self, id: Str) -> Bool { is_denied(@changes, id) }

// Whether a change reported an operation as done.
pub spec fn History.has_finished(self, id: Str) -> Bool { first_report(@changes, id) > 0 }

// Whether `id` was first reported done no later than the change that added `other`, and the two
// weren't reported done together.
pub spec fn History.finished_before(self, id: Str, other: Str) -> Bool {
  done_by = first_report(@changes, id)
  0 < done_by <= last_addition(@changes, other) and done_by != first_report(@changes, other)
}

// Whether an operation was finished while it was included, and each change since then has left some
// operation that includes it.
pub spec fn History.keeps_free(self, tables: Tables, id: Str) -> Bool {
  is_kept_free(tables, @approved, @changes, id)
}

// Whether an operation is free: it stays so, or one that includes it was added before it was
// finished.
pub spec fn History.is_free(self, tables: Tables, id: Str) -> Bool {
  @keeps_free(tables, id) or any outer: Text {
    @lists(outer) and tables.includes(outer, id) and not @finished_before(id, outer)
  }
}

// Whether a plan's tasks are the operations that are listed, with the facts that the shop gave.
pub spec fn History.is_recorded_in(self, plan: Plan, tables: Tables) -> Bool {
  plan.change_count == @changes.size
    and (every id: Text { plan.has(id) == @lists(id) })
    and (every id: Text {
      if @has_finished(id) { @lists(id) }
    })
    and (every id: Text {
      if @agreement(id) is not none or @denies(id) { @lists(id) }
    })
    and every task in plan.tasks {
      task.is_from(tables)
        and task.added_by == last_addition(@changes, task.operation.id)
        and task.done_by != 0
        and (task.done_by else 0) == first_report(@changes, task.operation.id)
        and task.stays_free == @keeps_free(tables, task.operation.id)
        and task.agreement == @agreement(task.operation.id)
        and task.is_denied == @denies(task.operation.id)
    }
}

spec fn latest_agreement(approved: [ApprovedOperation], changes: [Change], id: Str) -> Agreement? {
  last = changes.last() else {
    marked = try approved.first_where(operation => operation.id == id and operation.agreed)
    return Agreement { hours: marked.hours, amount: marked.amount }
  }

  if last.drop_operations.has(id) { return none }
  agreement_in(last.agree, id) else latest_agreement(approved, changes[..changes.size - 1], id)
}

spec fn is_denied(changes: [Change], id: Str) -> Bool {
  last = changes.last() else return false
  if last.drop_operations.has(id) or last.cover_operations.has(id) { return false }
  last.deny_operations.has(id) or is_denied(changes[..changes.size - 1], id)
}

spec fn is_listed(approved: [ApprovedOperation], changes: [Change], id: Str) -> Bool {
  last = changes.last() else return approved.any(operation => operation.id == id)
  (last.add_operations.has(id) or is_listed(approved, changes[..changes.size - 1], id))
    and not last.drop_operations.has(id)
}

// A change reports work that came before it, so what it drops was still there, and what it adds
// wasn't, unless that's reported done too.
spec fn is_kept_free(
  tables: Tables,
  approved: [ApprovedOperation],
  changes: [Change],
  id: Str,
) -> Bool {
  claim if result { first_report(changes, id) > 0 }

  last = changes.last() else return false
  earlier = changes[..changes.size - 1]
  was_free = if first_report(changes, id) == changes.size {
    any outer: Text {
      tables.includes(outer, id) and (is_listed(approved, earlier, outer) or last.done.has(outer))
    }
  } else {
    is_kept_free(tables, approved, earlier, id)
  }

  was_free and any outer: Text {
    tables.includes(outer, id) and is_listed(approved, changes, outer)
  }
}

// The last change that added an operation, or 0 if none did.
spec fn last_addition(changes: [Change], id: Str) -> Int {
  last = changes.last() else return 0
  if last.add_operations.has(id) { return changes.size }
  last_addition(changes[..changes.size - 1], id)
}

// The first change that reported an operation as done, or 0 if none did.
spec fn first_report(changes: [Change], id: Str) -> Int {
  claim 0 <= result <= changes.size

  last = changes.last() else return 0
  earlier = first_report(changes[..changes.size - 1], id)
  if earlier == 0 and last.done.has(id) { changes.size } else { earlier }
}
