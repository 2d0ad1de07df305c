// Works out how many hours each operation on an estimate is billed for.
import ./plan { Task }
import ./units { Hours }

// Why an operation is billed for less time than the tables give it.
pub type Reduction = | included_in(Text)

pub data Time { hours: Hours, reductions: List<Reduction> = [] }

// Returns the time of each task, in the same order.
pub fn billed_times(tasks: [Task]) -> List<Time> {
  tasks.map(task => {
    if covering_task(tasks, task) is some(outer) {
      Time { hours: 0, reductions: [:included_in(outer.operation.id)] }
    } else {
      Time { hours: task.operation.hours }
    }
  })
}

// Returns a task whose time pays for this one, if there is one.
fn covering_task(tasks: [Task], task: Task) -> read Task? {
  tasks.first_where(outer => {
    outer.includes.has(task.operation.id) and not task.was_finished_before(outer)
  })
}
