// Works out how many hours each operation on an estimate is billed for.
import ./overlaps { BilledWork }
import ./paint
import ./plan { Task }
import ./tables { Tables }
import ./units { Hours }

// Why an operation is billed for less time than the tables give it. Each names another operation.
pub type Reason =
  | included_in(Text)
  | repeats(Text)  // An earlier line includes it too.
  | overlaps(Text)
  | painted_with(Text)

pub data Reduction { reason: Reason, hours: Hours }
pub data Time { hours: Hours, reductions: List<Reduction> = [] }

// Several overlaps can add up to more than the operation takes, and it's then billed for no time.
fn Time.reduce(edit self, take reason: Reason, hours: Hours) {
  removed = min(hours, @hours)
  @hours -= removed
  @reductions.push(Reduction { reason, hours: removed })
}

// Returns the time of each task, in the same order. Shared time comes off the later of two lines,
// so that a new finding leaves the approved lines alone where it can.
pub fn billed_times(tables: Tables, tasks: [Task]) -> List<Time> {
  claim result.size == tasks.size
  claim every at, task in tasks {
    if is_covered(tasks, task) {
      result[at].hours == 0
    } else {
      every each in result[at].reductions { each.reason is not :included_in(_) }
    }
  }

  // Nothing is billed for more than the tables give it, and every cut is listed with its reason.
  claim every at, task in tasks { accounts_for(result[at], task) }

  panels = billed_panels(tasks)
  var times = List<Time>(), earlier = BilledWork()
  for task in tasks {
    var time = Time { hours: task.operation.hours }
    if covering_task(tasks, task) is some(outer) {
      time.reduce(:included_in(outer.operation.id), task.operation.hours)
    } else {
      for share in earlier.shared_with(tables, task.operation.id) {
        time.reduce(
          if share.is_repeat() { :repeats(share.own) } else { :overlaps(share.earlier) },
          share.hours,
        )
      }

      if paint.painted_with(tables, panels, task) is some(first) {
        time.reduce(:painted_with(first), tables.neighbor_saving)
      }

      earlier.add(tables, task.operation.id)
    }

    times.push(time)
  }

  times
}

// Whether another task includes this one, which wasn't finished before the change that added it.
pub spec fn is_covered(tasks: [Task], task: Task) -> Bool {
  any outer in tasks {
    outer.includes.has(task.operation.id)
      and (task.done_by is not some(change) or change > outer.added_by or outer.done_by == change)
  }
}

pub spec fn accounts_for(time: Time, task: Task) -> Bool {
  time.hours.units + time.reductions.sum(each => each.hours.units) == task.operation.hours.units
}

// Returns a task whose time pays for this one, if there is one.
fn covering_task(tasks: [Task], task: Task) -> read Task? {
  claim (result is not none) == is_covered(tasks, task)

  tasks.first_where(outer => {
    outer.includes.has(task.operation.id) and not task.was_finished_before(outer)
  })
}

fn billed_panels(tasks: [Task]) -> Map<Text, Task> {
  billed =
    tasks.filter(task => task.operation.trade is :paint and covering_task(tasks, task) is none)
  Map.of(billed, task => (task.operation.id, task))
}
