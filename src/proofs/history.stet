// Why a plan still says what the history does after one more change.
part of history

pub proof fn change_is_recorded(history: History, plan: Plan, tables: Tables, change: Change) {
  require history.is_recorded_in(plan, tables)

  spec after = history.then(change)
  claim if plan.revised(
    tables, change.add_operations, change.done, change.drop_operations,
  ) returns next {
    if next.answered(
      change.agree, change.deny_operations, change.cover_operations,
    ) returns answered {
      after.is_recorded_in(answered, tables)
    }
  }

  work_is_recorded(history, plan, tables, change)
  if plan.revised(tables, change.add_operations, change.done, change.drop_operations) returns next {
    prove after.changes[..after.changes.size - 1] == history.changes
    prove every task in next.tasks {
      task.agreement == history.agreement(task.operation.id)
        and task.is_denied == history.denies(task.operation.id)
    }
  }
}

// A change leaves each task with the dates that the history gives, and free just if that says so.
proof fn work_is_recorded(history: History, plan: Plan, tables: Tables, change: Change) {
  require history.is_recorded_in(plan, tables)

  spec after = history.then(change)
  claim if plan.revised(
    tables, change.add_operations, change.done, change.drop_operations,
  ) returns next {
    every task in next.tasks {
      task.is_from(tables)
        and task.added_by == last_addition(after.changes, task.operation.id)
        and task.done_by != 0
        and (task.done_by else 0) == first_report(after.changes, task.operation.id)
        and task.stays_free == after.keeps_free(tables, task.operation.id)
    }
  }

  if plan.revised(tables, change.add_operations, change.done, change.drop_operations) returns next {
    prove after.changes[..after.changes.size - 1] == history.changes
    prove every id: Text { next.has(id) == after.lists(id) }
    prove every task in next.tasks {
      task.is_from(tables)
        and task.done_by != 0
        and (task.done_by else 0) == first_report(after.changes, task.operation.id)
    }

    prove every task in next.tasks {
      next.keeps_free(plan, task) == after.keeps_free(tables, task.operation.id)
    } by {
      id = task.operation.id
      prove every outer in next.tasks {
        if outer.includes.has(id) and outer.done_by == next.change_count {
          tables.includes(outer.operation.id, id) and change.done.has(outer.operation.id)
        }
      }

      prove every outer: Text {
        if change.done.has(outer) and not history.lists(outer) {
          any each in next.tasks {
            each.operation.id == outer and each.done_by == next.change_count
          }
        }
      }

      prove (plan.tasks.any(outer => outer.includes.has(id))
          or next.tasks.any(outer => outer.includes.has(id) and outer.done_by == next.change_count))
        == any outer: Text {
          tables.includes(outer, id) and (history.lists(outer) or change.done.has(outer))
        }

      prove next.tasks.any(outer => outer.includes.has(id))
        == any outer: Text { tables.includes(outer, id) and after.lists(outer) }
    }
  }
}
