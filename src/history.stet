// What the shop has said about a repair's operations. Claims use this to state the rules without
// relying on what the library recorded.
import ./plan { Plan, Task }
import ./repair { ApprovedOperation, Change }
import ./tables { Tables }

// Changes are numbered from 1, and the approved estimate is 0.
pub spec data History { approved: List<ApprovedOperation>, changes: List<Change> }

pub spec fn History.then(self, change: Change) -> History {
  History { approved: @approved, changes: @changes + [change] }
}

// Whether an operation was approved or added, and hasn't been dropped since.
pub spec fn History.lists(self, id: Str) -> Bool { is_listed(@approved, @changes, id) }

// Whether these figures were approved and marked as agreed, and their line was never dropped.
pub spec fn History.has_agreed(self, operation: ApprovedOperation) -> Bool {
  operation.agreed
    and @approved.has(operation)
    and every change in @changes { not change.drop_operations.has(operation.id) }
}

pub spec fn History.has_agreement_for(self, id: Str) -> Bool {
  any operation in @approved { operation.id == id and @has_agreed(operation) }
}

// Whether a change reported an operation as done.
pub spec fn History.has_finished(self, id: Str) -> Bool { first_report(@changes, id) > 0 }

// Whether `id` was first reported done no later than the change that added `other`, and the two
// weren't reported done together.
pub spec fn History.finished_before(self, id: Str, other: Str) -> Bool {
  done_by = first_report(@changes, id)
  0 < done_by <= last_addition(@changes, other) and done_by != first_report(@changes, other)
}

// Whether a plan's tasks are the operations that are listed, with the facts that the shop gave.
pub spec fn History.is_recorded_in(self, plan: Plan, tables: Tables) -> Bool {
  plan.change_count == @changes.size
    and (every id: Text { plan.has(id) == @lists(id) })
    and (every id: Text {
      if @has_finished(id) { @lists(id) }
    })
    and (every operation in @approved {
      if @has_agreed(operation) { @lists(operation.id) }
    })
    and every task in plan.tasks {
      task.is_from(tables)
        and task.added_by == last_addition(@changes, task.operation.id)
        and task.done_by != 0
        and (task.done_by else 0) == first_report(@changes, task.operation.id)
        and @gives_agreement_of(task)
    }
}

// Whether a task has the figures that are agreed for it, and none if there are none.
spec fn History.gives_agreement_of(self, task: Task) -> Bool {
  (task.agreement is not none) == @has_agreement_for(task.operation.id)
    and every operation in @approved {
      if operation.id == task.operation.id and task.agreement is some(agreed) {
        agreed.hours == operation.hours and agreed.amount == operation.amount
      }
    }
}

spec fn is_listed(approved: [ApprovedOperation], changes: [Change], id: Str) -> Bool {
  last = changes.last() else return approved.any(operation => operation.id == id)
  (last.add_operations.has(id) or is_listed(approved, changes[..changes.size - 1], id))
    and not last.drop_operations.has(id)
}

// The last change that added an operation, or 0 if none did.
spec fn last_addition(changes: [Change], id: Str) -> Int {
  last = changes.last() else return 0
  if last.add_operations.has(id) { return changes.size }
  last_addition(changes[..changes.size - 1], id)
}

// The first change that reported an operation as done, or 0 if none did.
spec fn first_report(changes: [Change], id: Str) -> Int {
  claim result >= 0

  last = changes.last() else return 0
  earlier = first_report(changes[..changes.size - 1], id)
  if earlier == 0 and last.done.has(id) { changes.size } else { earlier }
}
