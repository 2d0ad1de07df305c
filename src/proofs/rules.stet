// The steps in the proofs of src/rules.stet, in the same order.
part of repair

proof fn task_is_included(repair: Repair, id: Text, outer: Text) {
  require repair.history.lists(outer), repair.tables.includes(outer, id)
  require not repair.history.finished_before(id, outer)

  claim every task in repair.plan.tasks {
    if task.operation.id == id { labor.is_included(repair.plan.tasks, task) }
  }

  prove repair.plan.has(outer)
}

proof fn covered_task_is_included(repair: Repair, id: Text) {
  require repair.history.keeps_free(repair.tables, id)

  spec tasks = repair.plan.covered().tasks
  claim every outer: Text {
    if repair.tables.includes(outer, id)
        and repair.history.lists(outer)
        and not repair.history.denies(outer) {
      every task in tasks {
        if task.operation.id == id { task.stays_free and labor.is_included(tasks, task) }
      }
    }
  }
}

proof fn task_is_billed(repair: Repair, id: Text) {
  require repair.history.lists(id), not repair.history.is_free(repair.tables, id)

  claim any task in repair.plan.tasks {
    task.operation.id == id and not labor.is_included(repair.plan.tasks, task)
  }

  prove repair.plan.has(id)
}

proof fn each_cut_has_a_cause(repair: Repair) {
  require not repair.supplements.is_empty()

  spec lines = repair.current.lines
  claim every at, task in repair.plan.tasks {
    if not task.stays_free and not lines[at].reductions.is_empty() {
      any other in repair.plan.tasks {
        not task.was_finished_before(other)
          and can_take_time_off(repair.tables, other.operation.id, task.operation.id)
      }
    }
  } by {
    if lines[at].reductions.first() is some(cut) { cut_has_a_cause(repair, at, cut) }
  }
}

proof fn cut_has_a_cause(repair: Repair, at: Int, cut: Reduction) {
  require not repair.supplements.is_empty()
  require 0 <= at < repair.plan.tasks.size and at < repair.current.lines.size
  require repair.current.lines[at].reductions.has(cut), not repair.plan.tasks[at].stays_free

  spec task = repair.plan.tasks[at]
  claim any other in repair.plan.tasks {
    not task.was_finished_before(other)
      and can_take_time_off(repair.tables, other.operation.id, task.operation.id)
  }

  prove labor.are_fair_cuts(
    repair.tables,
    repair.plan.tasks,
    at,
    repair.current.lines[at].reductions,
  )
  prove every each in repair.plan.tasks { each.is_from(repair.tables) }
}

proof fn reordering_gives_the_same_plan(plan: Plan, tables: Tables, a: Change, b: Change) {
  require a.is_reordering_of(b)

  claim if plan.revised(tables, a.add_operations, a.done, a.drop_operations) returns first {
    if plan.revised(tables, b.add_operations, b.done, b.drop_operations) returns second {
      identical(first, second)
    }
  }

  claim plan.is_valid_change(tables, a.add_operations, a.done, a.drop_operations)
    == plan.is_valid_change(tables, b.add_operations, b.done, b.drop_operations)

  if plan.revised(tables, a.add_operations, a.done, a.drop_operations) returns first {
    if plan.revised(tables, b.add_operations, b.done, b.drop_operations) returns second {
      prove every id: Text { a.done.has(id) == b.done.has(id) }
      first_ids = first.tasks.map(task => task.operation.id)
      second_ids = second.tasks.map(task => task.operation.id)
      prove every id: Text { first_ids.has(id) == second_ids.has(id) }
      same_members_sorted(first_ids, second_ids, (x, y) => plan.puts_ahead(tables, a.done, x, y))
      prove first.tasks.size == second.tasks.size and every at, task in first.tasks {
        identical(Task { ..second.tasks[at], stays_free: task.stays_free }, task)
      }

      prove every at, task in first.tasks {
        first.keeps_free(plan, task) == second.keeps_free(plan, second.tasks[at])
      }
    }
  }
}

proof fn reordering_gives_the_same_answer(plan: Plan, tables: Tables, a: Change, b: Change) {
  require a.is_reordering_of(b)

  claim if plan.revised(tables, a.add_operations, a.done, a.drop_operations) returns revised {
    revised.is_valid_answer(a.agree, a.deny_operations, a.cover_operations)
      == revised.is_valid_answer(b.agree, b.deny_operations, b.cover_operations)
  }

  claim if plan.revised(tables, a.add_operations, a.done, a.drop_operations) returns revised {
    if revised.answered(a.agree, a.deny_operations, a.cover_operations) returns first {
      if revised.answered(b.agree, b.deny_operations, b.cover_operations) returns second {
        identical(first, second)
      }
    }
  }
}

proof fn every_answer_is_marked(repair: Repair) {
  require every line in repair.current.lines { line.allowed is none }

  claim repair.current.not_covered == 0

  if not repair.supplements.is_empty() {
    lines = repair.current.lines
    parts_start = repair.plan.tasks.size
    fees_start = parts_start + repair.parts.needed.size
    prove every at, task in repair.plan.tasks { lines[at].allowed is none and not task.is_denied }
    prove every at, part in repair.parts.needed.values() {
      lines[parts_start + at].allowed is none and not repair.parts.limits.has(part.id)
    }

    prove every id: Text { not repair.parts.limits.has(id) }
    prove every at, returned in repair.parts.returns {
      lines[fees_start + at].allowed is none and returned.allowed is none
    }
  }
}
