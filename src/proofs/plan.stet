// What each step of a change does to a plan.
part of plan

spec fn Plan.has_added(self, earlier: [Task], change: Int, tables: Tables, ids: [Text]) -> Bool {
  @change_count == change
    and @tasks.size == earlier.size + ids.size
    and identical(@tasks[..earlier.size], earlier)
    and every at, id in ids {
      task = @tasks[earlier.size + at]
      task.operation.id == id
        and task.is_new(tables, change)
        and task.agreement is none
        and tables.included_in(id) returns _
        and identical(task.includes, tables.included_in(id))
    }
}

spec fn Plan.has_recorded_done(self, before: Plan, done: [Text], so_far: [Text]) -> Bool {
  @change_count == before.change_count
    and @tasks.size == before.tasks.size
    and every at, was in before.tasks {
      if was.done_by is none and so_far.has(was.operation.id) {
        stays_free = before.was_included(was.operation.id, done)
        identical(@tasks[at], Task { ..was, done_by: before.change_count, stays_free })
      } else {
        identical(@tasks[at], was)
      }
    }
}

spec fn Plan.has_dropped(self, before: Plan, ids: [Text]) -> Bool {
  @change_count == before.change_count
    and identical(@tasks, before.tasks.filter(task => not ids.has(task.operation.id)))
}

spec fn Plan.has_billed_what_nothing_includes(self, before: Plan) -> Bool {
  @change_count == before.change_count
    and @tasks.size == before.tasks.size
    and every at, was in before.tasks {
      stays_free = was.stays_free and before.has_assembly_for(was.operation.id)
      identical(@tasks[at], Task { ..was, stays_free })
    }
}

// The same as `has_finished_work_first`, partway through a change that will have reported `done` by
// its end.
spec fn Plan.is_in_order_for(self, done: [Text]) -> Bool {
  every later, task in @tasks {
    every earlier in 0..later {
      if task.added_by < @change_count {
        not task.was_finished_before(@tasks[earlier])
      } else {
        @tasks[earlier].added_by < @change_count
          or done.has(@tasks[earlier].operation.id)
          or not done.has(task.operation.id)
      }
    }
  }
}

// A plan before a change, and after each of its four steps.
spec data Steps { before: Plan, added: Plan, finished: Plan, kept: Plan, after: Plan }

spec fn Steps.are_for(self, tables: Tables, add: [Text], done: [Text], drop: [Text]) -> Bool {
  @added.has_added(@before.tasks, @before.change_count + 1, tables, add)
    and @finished.has_recorded_done(@added, done, done)
    and (every id in drop { not @finished.has_finished(id) })
    and @kept.has_dropped(@finished, drop)
    and @after.has_billed_what_nothing_includes(@kept)
}

proof fn steps_make_the_change(
  steps: Steps,
  tables: Tables,
  add: [Text],
  done: [Text],
  drop: [Text],
) {
  require steps.are_for(tables, add, done, drop)
  require every later, id in add {
    every earlier in 0..later { steps.before.puts_ahead(tables, done, add[earlier], id) }
  }

  spec before = steps.before
  spec after = steps.after
  claim every id: Text {
    after.has(id) == (steps.finished.has(id) and not drop.has(id))
  }

  claim every id: Text { after.has_finished(id) == steps.finished.has_finished(id) }
  claim after.is_in_order_after(before, tables, done)
  claim if before.has_finished_work_first() { after.has_finished_work_first() }
  claim every task in after.tasks { task.follows(before, after, tables, add, done) }

  prove steps.added.is_in_order_after(before, tables, done)
  prove if before.has_finished_work_first() { steps.added.is_in_order_for(done) }
  prove steps.finished.is_in_order_after(before, tables, done)
  prove if before.has_finished_work_first() { steps.finished.has_finished_work_first() }
  prove steps.kept.is_in_order_after(before, tables, done)
  prove if before.has_finished_work_first() { steps.kept.has_finished_work_first() }
  prove every id: Text {
    steps.kept.has(id) == (steps.finished.has(id) and not drop.has(id))
  }

  prove every id: Text {
    steps.kept.has_finished(id) == steps.finished.has_finished(id)
  }

  steps_record_each_task(steps, tables, add, done, drop)
  steps_keep_work_free(steps, tables, add, done, drop)
}

proof fn steps_record_each_task(
  steps: Steps,
  tables: Tables,
  add: [Text],
  done: [Text],
  drop: [Text],
) {
  require steps.are_for(tables, add, done, drop)
  claim every task in steps.after.tasks { task.is_as_reported(steps.before, tables, add, done) }

  prove every task in steps.before.tasks { not add.has(task.operation.id) }
  prove every task in steps.added.tasks { task.is_as_reported(steps.before, tables, add, []) }
  prove every task in steps.finished.tasks { task.is_as_reported(steps.before, tables, add, done) }
  prove every task in steps.kept.tasks { task.is_as_reported(steps.before, tables, add, done) }
}

proof fn steps_keep_work_free(
  steps: Steps,
  tables: Tables,
  add: [Text],
  done: [Text],
  drop: [Text],
) {
  require steps.are_for(tables, add, done, drop)

  spec before = steps.before
  spec after = steps.after
  claim every task in after.tasks { task.stays_free == after.keeps_free(before, task) }

  prove every at, task in before.tasks { identical(steps.added.tasks[at], task) }
  prove every id: Text {
    after.has_assembly_for(id) == steps.kept.has_assembly_for(id)
  }

  prove every id: Text {
    steps.added.was_included(id, done)
      == (before.has_assembly_for(id) or steps.finished.is_done_with(id))
  }

  prove every id: Text { steps.finished.is_done_with(id) == after.is_done_with(id) }
  prove every task in steps.finished.tasks {
    task.stays_free
      == if task.done_by == after.change_count {
        steps.added.was_included(task.operation.id, done)
      } else {
        before.tasks.any(was => was.stays_free and was.operation.id == task.operation.id)
      }
  }
}

// Whether the latest change was the first to report as done an operation that includes this one.
spec fn Plan.is_done_with(self, id: Str) -> Bool {
  @tasks.any(outer => outer.includes.has(id) and outer.done_by == @change_count)
}
