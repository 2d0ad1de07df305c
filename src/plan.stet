// The operations on an estimate, and when each was added and finished.
import ./tables { Operation, Tables }

// An operation on the estimate. Changes are numbered from 1, and the approved estimate is 0.
pub data Task {
  operation: Operation,
  includes: Set<Text>,   // directly or through other operations
  added_by: Int,         // the change that added it
  done_by: Int? = none,  // the first change that reported it as already done
}

// Whether this was finished before the change that added the other task. Tasks that one change
// reports as done count as done together, so a late report can't get both billed.
pub fn Task.was_finished_before(self, other: Task) -> Bool {
  @done_by is some(change) and change <= other.added_by and other.done_by != change
}

pub type PlanError =
  | not_in_tables(Text)
  | already_on_estimate(Text)
  | not_on_estimate(Text)
  | already_finished(Text)

pub PlanError is Shown {
  fn text(self) -> Text {
    match self {
      :not_in_tables(id) => "operation {id} isn't in the tables"
      :already_on_estimate(id) => "operation {id} is already on the estimate"
      :not_on_estimate(id) => "operation {id} isn't on the estimate"
      :already_finished(id) => "operation {id} is finished, so it can't be dropped"
    }
  }
}

// The tasks are in the order that they were added.
pub type Plan { pub readonly tasks: List<Task> = [], change_count: Int = 0 }

pub fn Plan.new(tables: Tables, ids: [Text]) -> Plan {
  var plan = Plan {}
  for id in ids { plan.add(tables, id) }
  plan
}

pub fn Plan.has(self, id: Str) -> Bool { @tasks.any(task => task.operation.id == id) }

// Returns the plan after one more change. `done` may name an operation that the change adds, for
// work that the shop did before it was on the estimate. Such work goes ahead of the new findings.
pub fn Plan.revised(self, tables: Tables, add: [Text], done: [Text], drop: [Text]) -> Plan {
  // Finished work is never taken off the estimate.
  claim if succeeds { result.keeps_finished_work_of(self) }
  claim if succeeds {
    every id in done { result.has_finished(id) }
  }

  var next = Plan { tasks: @tasks, change_count: @change_count + 1 }

  // Adding comes before dropping, so one change can't renew an operation to make it look newer
  // than the finished work that it includes.
  for id in add.sorted_by(id => not done.has(id)) { next.add(tables, id) }
  for id in done { next.finish(id) }
  for id in drop { next.drop(id) }
  next
}

pub spec fn Plan.has_finished(self, id: Str) -> Bool {
  any task in @tasks { task.operation.id == id and task.done_by is not none }
}

pub spec fn Plan.keeps_finished_work_of(self, before: Plan) -> Bool {
  every id: Text {
    if before.has_finished(id) { @has_finished(id) }
  }
}

fn Plan.position_of(self, id: Str) -> Int {
  @tasks.find_where(task => task.operation.id == id) else fail PlanError.not_on_estimate(id)
}

fn Plan.add(edit self, tables: Tables, id: Str) {
  operation = tables.operation(id) else fail PlanError.not_in_tables(id)
  if @has(id) { fail PlanError.already_on_estimate(id) }
  @tasks.push(Task { operation, includes: tables.included_in(id), added_by: @change_count })
}

fn Plan.finish(edit self, id: Str) {
  at = @position_of(id)
  if @tasks[at].done_by is none { @tasks[at].done_by = @change_count }
}

fn Plan.drop(edit self, id: Str) {
  at = @position_of(id)
  if @tasks[at].done_by is not none { fail PlanError.already_finished(id) }
  _ = @tasks.remove(at)
}
