// Works out how many hours each operation on an estimate is billed for.
import ./overlaps { BilledWork }
import ./paint
import ./plan { Task }
import ./tables { Tables }
import ./units { Hours }

// Why an operation is billed for less than its full time. Each names another operation.
pub type Reason =
  | included_in(Text)
  | repeats(Text)  // An earlier line includes it too.
  | overlaps(Text)
  | painted_with(Text)

pub data Reduction { reason: Reason, hours: Hours }
pub data Time { hours: Hours, reductions: List<Reduction> = [] }

pub fn Time.is_included(self) -> Bool { @reductions.any(cut => cut.reason is :included_in(_)) }

// Several overlaps can add up to more than the operation takes, and it's then billed for no time.
fn Time.reduce(edit self, take reason: Reason, hours: Hours) {
  removed = min(hours, @hours)
  @hours -= removed
  @reductions.push(Reduction { reason, hours: removed })
}

// Returns the time of each task, in the same order. Shared time comes off the later of two lines,
// so that a new finding leaves the approved lines alone where it can.
pub fn billed_times(tables: Tables, tasks: [Task]) -> List<Time> {
  proved require tasks.all_distinct(task => task.operation.id)
  proved require every task in tasks { task.is_from(tables) }
  claim if succeeds { result.size == tasks.size }
  claim if succeeds {
    every at, task in tasks {
      result[at].is_included() == is_included(tasks, task)
        and if is_included(tasks, task) { result[at].hours == 0 }
    }
  }

  // Nothing is billed for more than its full time, and every cut is listed with its reason.
  claim if succeeds {
    every at, task in tasks { accounts_for(result[at].hours, result[at].reductions, task) }
  }

  // Each of those reasons is true, so work that shares nothing with an earlier line is paid in
  // full.
  claim if succeeds {
    every at in 0..tasks.size { are_fair_cuts(tables, tasks, at, result[at].reductions) }
  }

  billed_paint = billed_paint_by_id(tasks)
  touching = paint.touching_among(tables, billed_paint)
  var times = List<Time>(), earlier = BilledWork()
  for at, task in tasks {
    invariant times.size == at
    invariant earlier.agrees_with(tables)
    invariant every line: Text, work: Text {
      if earlier.has(line, work) {
        any i in 0..at {
          tasks[i].operation.id == line and not is_included(tasks, tasks[i])
        }
      }
    }

    invariant every i in 0..at { are_fair_cuts(tables, tasks, i, times[i].reductions) }
    invariant every i in 0..at { accounts_for(times[i].hours, times[i].reductions, tasks[i]) }

    var time = Time { hours: task.agreement?.hours else task.operation.hours }
    if including_task(tasks, task) is some(outer) {
      time.reduce(:included_in(outer.operation.id), time.hours)
    } else if task.agreement is not none {
      // It takes no cuts, but later lines still do for what they share with it.
      _ = earlier.add(tables, task.operation.id)
    } else {
      for share in earlier.add(tables, task.operation.id) {
        invariant every cut in time.reductions { is_shared_labor(tables, tasks, at, cut) }
        invariant accounts_for(time.hours, time.reductions, task)

        time.reduce(
          if share.is_repeat() { :repeats(share.own) } else { :overlaps(share.earlier) },
          share.hours,
        )
      }

      if paint.painted_with(touching, billed_paint, task) is some(first) {
        prove is_painted_with(tables, tasks, at, first)
        time.reduce(:painted_with(first), tables.neighbor_saving)
      }
    }

    // The claims can be proved without the steps in this loop, but it takes four times as long.
    prove accounts_for(time.hours, time.reductions, task)
    prove are_fair_cuts(tables, tasks, at, time.reductions)
    times.push(time)
  }

  times
}

// Whether another task includes this one, which stays free or wasn't finished before the change
// that added it.
pub spec fn is_included(tasks: [Task], task: Task) -> Bool {
  any outer in tasks {
    outer.includes.has(task.operation.id)
      and (task.stays_free
        or task.done_by is not some(change)
        or change > outer.added_by
        or outer.done_by == change)
  }
}

pub spec fn accounts_for(hours: Hours, cuts: [Reduction], task: Task) -> Bool {
  full = if task.agreement is some(agreed) { agreed.hours } else { task.operation.hours }
  hours <= full and hours.units + cuts.sum(cut => cut.hours.units) == full.units
}

// Whether the tables give a reason for each cut in a task's time. Only the last can be for paint,
// and an agreed time is cut only for being included.
pub spec fn are_fair_cuts(tables: Tables, tasks: [Task], at: Int, cuts: [Reduction]) -> Bool {
  0 <= at < tasks.size and every i, cut in cuts {
    match cut.reason {
      :included_in(id) => any outer in tasks {
        outer.operation.id == id
          and outer.includes.has(tasks[at].operation.id)
          and is_included(tasks, tasks[at])
      }
      _ if tasks[at].agreement is not none => false
      :repeats(_) | :overlaps(_) => is_shared_labor(tables, tasks, at, cut)
      :painted_with(first) => i == cuts.size - 1
        and cut.hours <= tables.neighbor_saving
        and is_painted_with(tables, tasks, at, first)
    }
  }
}

// Whether a cut is for work that an earlier line is billed for, and no longer than the tables say
// that this task has in common with it. A line that this task includes is never such a reason.
spec fn is_shared_labor(tables: Tables, tasks: [Task], at: Int, cut: Reduction) -> Bool {
  work = match cut.reason {
    :repeats(id) | :overlaps(id) => id
    else => return false
  }

  0 <= at < tasks.size
    and (any own: Text {
      tables.takes(tasks[at].operation.id, own) and tables.has_in_common(own, work, cut.hours)
    })
    and any i in 0..at {
      tables.takes(tasks[i].operation.id, work)
        and not is_included(tasks, tasks[i])
        and not tables.includes(tasks[at].operation.id, tasks[i].operation.id)
    }
}

// Whether `first` is an earlier billed paint operation, and this task touches one that's painted
// along with it.
spec fn is_painted_with(tables: Tables, tasks: [Task], at: Int, first: Str) -> Bool {
  0 <= at < tasks.size
    and is_billed_paint(tasks, tasks[at])
    and (any i in 0..at {
      tasks[i].operation.id == first and is_billed_paint(tasks, tasks[i])
    })
    and any i, other in tasks {
      i != at
        and is_billed_paint(tasks, other)
        and paint.touch(tables, tasks[at].operation.id, other.operation.id)
        and paint.are_wet_together(tasks[at], other)
    }
}

spec fn is_billed_paint(tasks: [Task], task: Task) -> Bool {
  task.operation.trade is :paint and not is_included(tasks, task)
}

// Returns a task whose time pays for this one, if there is one.
fn including_task(tasks: [Task], task: Task) -> read Task? {
  claim (result is not none) == is_included(tasks, task)

  tasks.first_where(outer => {
    outer.includes.has(task.operation.id)
      and (task.stays_free or not task.was_finished_before(outer))
  })
}

// Returns the paint operations that are billed on their own line, in order.
fn billed_paint_by_id(tasks: [Task]) -> Map<Text, Task> {
  proved require tasks.all_distinct(task => task.operation.id)
  claim every id, billed in result {
    any task in tasks {
      identical(task, billed) and task.operation.id == id and is_billed_paint(tasks, task)
    }
  }

  claim every task in tasks {
    result.has(task.operation.id) == is_billed_paint(tasks, task)
  }

  claim every i in 0..result.size, j in 0..result.size, a in 0..tasks.size, b in 0..tasks.size {
    if result.keys()[i] == tasks[a].operation.id and result.keys()[j] == tasks[b].operation.id {
      (i < j) == (a < b)
    }
  }

  painted =
    tasks.filter(task => task.operation.trade is :paint and including_task(tasks, task) is none)
  Map.of(painted, task => (task.operation.id, task))
}
