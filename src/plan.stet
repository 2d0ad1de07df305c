// The operations on an estimate, and when each was added and finished.
part proofs/plan

import ./tables { Operation, Tables }
import ./units { Amount, Hours }

// Figures that were negotiated for a line, in place of the tables' and the rates'.
pub data Agreement { hours: Hours, amount: Amount }

// Such figures, as the insurer's answer gives them.
pub data AgreedOperation { id: Text, hours: Hours, amount: Amount }

// An operation on the estimate. Changes are numbered from 1, and the approved estimate is 0.
pub data Task {
  operation: Operation,
  includes: Set<Text>,       // directly or through other operations
  added_by: Int,             // the change that added it
  done_by: Int? = none,      // the first change that reported it as already done
  stays_free: Bool = false,  // It was finished while it was included, and has been ever since.
  agreement: Agreement? = none,
  is_denied: Bool = false,
}

// Whether this was finished before the change that added the other task. Tasks that one change
// reports as done count as done together, so a late report can't get both billed.
pub fn Task.was_finished_before(self, other: Task) -> Bool {
  @done_by is some(change) and change <= other.added_by and other.done_by != change
}

pub type PlanError =
  | not_in_tables(Text)
  | already_on_estimate(Text)
  | not_on_estimate(Text)
  | already_finished(Text)
  | answered_twice(Text)
  | denied_and_covered(Text)

pub PlanError is Shown {
  fn text(self) -> Text {
    match self {
      :not_in_tables(id) => "operation {id} isn't in the tables"
      :already_on_estimate(id) => "operation {id} is already on the estimate"
      :not_on_estimate(id) => "operation {id} isn't on the estimate"
      :already_finished(id) => "operation {id} is finished, so it can't be dropped"
      :answered_twice(id) => "operation {id} is in one list of the answer twice"
      :denied_and_covered(id) => "operation {id} is both denied and covered"
    }
  }
}

pub type Plan { pub readonly tasks: List<Task> = [], pub readonly change_count: Int = 0 }
  // No operation has two tasks, and the tasks are in the order that they were added.
  claim every later, task in @tasks {
    task.added_by <= @change_count and every earlier in 0..later {
      @tasks[earlier].operation.id != task.operation.id
        and @tasks[earlier].added_by <= task.added_by
    }
  }

  // Only finished work stays free, and it was finished by one of the changes so far.
  claim every task in @tasks {
    if task.done_by is some(change) { change <= @change_count } else { not task.stays_free }
  }

pub fn Plan.new(tables: Tables, ids: [Text], agreements: Map<Text, Agreement> = Map()) -> Plan {
  claim succeeds
    == (ids.all_distinct(id => id) and every id in ids { tables.operation(id) is not none })
  claim if succeeds { result.change_count == 0 and result.tasks.size == ids.size }
  claim if succeeds {
    every at, task in result.tasks { task.operation.id == ids[at] and task.is_new(tables, 0) }
  }

  claim if succeeds {
    every task in result.tasks { task.agreement == agreements.get(task.operation.id) }
  }

  var plan = Plan {}
  for at, id in ids {
    invariant plan.change_count == 0 and plan.tasks.size == at
    invariant every i, task in plan.tasks { task.operation.id == ids[i] and task.is_new(tables, 0) }

    plan.add(tables, id, agreements.get(id))
  }

  plan
}

pub fn Plan.has(self, id: Str) -> Bool { @tasks.any(task => task.operation.id == id) }

pub fn Plan.denies(self, id: Str) -> Bool {
  @tasks.any(task => task.is_denied and task.operation.id == id)
}

pub fn Plan.has_denials(self) -> Bool { @tasks.any(task => task.is_denied) }

// Returns the work in the covered repair.
pub fn Plan.covered(self) -> Plan {
  claim identical(result.tasks, @tasks.filter(task => not task.is_denied))

  Plan { tasks: @tasks.filter(task => not task.is_denied), change_count: @change_count }
}

// Returns the plan after one more change. `done` may name an operation that the change adds, for
// work that the shop did before it was on the estimate. Such work goes ahead of the new findings,
// and each of those two groups is in the tables' order.
pub fn Plan.revised(self, tables: Tables, add: [Text], done: [Text], drop: [Text]) -> Plan {
  // Finished work is never taken off the estimate.
  claim if succeeds { result.keeps_finished_work_of(self) }
  claim if succeeds {
    every id in done { result.has_finished(id) }
  }

  // The plan gains and loses just what the change says, and each task records just what it says.
  claim if succeeds { result.change_count == @change_count + 1 }
  claim if succeeds {
    every id: Text {
      result.has(id) == ((@has(id) or add.has(id)) and not drop.has(id))
    }
  }

  claim if succeeds {
    every task in result.tasks { task.follows(self, result, tables, add, done) }
  }

  // Shared time comes off the later line, so this keeps a new finding from cutting finished work.
  claim if succeeds and @has_finished_work_first() { result.has_finished_work_first() }

  // The order of the lines owes nothing to the order of the change's lists.
  claim if succeeds { result.is_in_order_after(self, tables, done) }

  // A change is refused only if it names the wrong operations.
  claim succeeds == @is_valid_change(tables, add, done, drop)

  // An id that has no position is refused by `add_all`.
  in_order = add.sorted_by(id => (not done.has(id), tables.position(id) else -1))
  prove every id: Text { in_order.has(id) == add.has(id) }

  // Adding comes before dropping, so one change can't renew an operation to make it look newer
  // than the finished work that it includes. Work is finished before the drops too.
  var next = Plan { tasks: @tasks, change_count: @change_count + 1 }
  next.add_all(tables, in_order)
  spec added = next
  next.finish_all(done)
  spec finished = next
  next.drop_all(drop)
  spec kept = next
  next.bill_what_nothing_includes()
  proof steps_make_the_change(
    Steps { before: self, added, finished, kept, after: next },
    tables,
    in_order,
    done,
    drop,
  )
  next
}

// Returns the plan with the insurer's answer, which comes after a change's additions and drops.
pub fn Plan.answered(take self, agree: [AgreedOperation], deny: [Text], cover: [Text]) -> Plan {
  claim if succeeds { result.records_answer(old self, agree, deny, cover) }
  claim if succeeds {
    every id: Text { result.has(id) == (old self).has(id) }
  }

  // An answer is refused only if it names the wrong operations.
  claim succeeds == (old self).is_valid_answer(agree, deny, cover)

  @check_answer(agree.map(each => each.id))
  @check_answer(deny)
  @check_answer(cover)
  if deny.first_where(id => cover.has(id)) is some(id) { fail PlanError.denied_and_covered(id) }

  for edit task in @tasks {
    if agree.first_where(each => each.id == task.operation.id) is some(agreed) {
      task.agreement = Agreement { hours: agreed.hours, amount: agreed.amount }
    }

    if deny.has(task.operation.id) { task.is_denied = true }
    if cover.has(task.operation.id) { task.is_denied = false }
  }

  self
}

pub spec fn Plan.is_valid_answer(
  self,
  agree: [AgreedOperation],
  deny: [Text],
  cover: [Text],
) -> Bool {
  agree.all_distinct(each => each.id)
    and deny.all_distinct(id => id)
    and cover.all_distinct(id => id)
    and (every each in agree { @has(each.id) })
    and (every id in deny { @has(id) and not cover.has(id) })
    and every id in cover { @has(id) }
}

// Whether these are the tasks of `before`, with just what the answer says of each.
pub spec fn Plan.records_answer(
  self,
  before: Plan,
  agree: [AgreedOperation],
  deny: [Text],
  cover: [Text],
) -> Bool {
  @change_count == before.change_count
    and @tasks.size == before.tasks.size
    and every at, was in before.tasks {
      id = was.operation.id
      agreement = agreement_in(agree, id) else was.agreement
      is_denied = deny.has(id) or was.is_denied and not cover.has(id)
      identical(@tasks[at], Task { ..was, agreement, is_denied })
    }
}

pub spec fn agreement_in(agree: [AgreedOperation], id: Str) -> Agreement? {
  agreed = try agree.first_where(each => each.id == id)
  Agreement { hours: agreed.hours, amount: agreed.amount }
}

// Whether a change names only the right operations, so that it isn't refused.
pub spec fn Plan.is_valid_change(
  self,
  tables: Tables,
  add: [Text],
  done: [Text],
  drop: [Text],
) -> Bool {
  add.all_distinct(id => id)
    and drop.all_distinct(id => id)
    and (every id in add { tables.operation(id) is not none and not @has(id) })
    and (every id in done { @has(id) or add.has(id) })
    and every id in drop {
      (@has(id) or add.has(id)) and not @has_finished(id) and not done.has(id)
    }
}

// Whether this task is as it should be after the change that made `after` from `before`.
pub spec fn Task.follows(
  self,
  before: Plan,
  after: Plan,
  tables: Tables,
  add: [Text],
  done: [Text],
) -> Bool {
  @stays_free == after.keeps_free(before, self) and @is_as_reported(before, tables, add, done)
}

// Whether every field but `stays_free` is as the change leaves it. Only the first report of
// finished work counts.
spec fn Task.is_as_reported(self, before: Plan, tables: Tables, add: [Text], done: [Text]) -> Bool {
  change = before.change_count + 1
  if add.has(@operation.id) {
    @is_from(tables)
      and tables.included_in(@operation.id) returns _
      and identical(@includes, tables.included_in(@operation.id))
      and @added_by == change
      and @is_done_as_reported(done, change)
      and @agreement is none
      and not @is_denied
  } else {
    any was in before.tasks {
      @operation == was.operation
        and identical(@includes, was.includes)
        and @added_by == was.added_by
        and @agreement == was.agreement
        and @is_denied == was.is_denied
        and if was.done_by is none {
          @is_done_as_reported(done, change)
        } else {
          @done_by == was.done_by
        }
    }
  }
}

// Whether the change that made this plan from `before` leaves a task finished and free. What it
// reports done was finished before its drops, and along with anything else that it reports done.
pub spec fn Plan.keeps_free(self, before: Plan, task: Task) -> Bool {
  id = task.operation.id
  done_by = task.done_by else return false
  was_free = if done_by == @change_count {
    before.tasks.any(outer => outer.includes.has(id))
      or @tasks.any(outer => outer.includes.has(id) and outer.done_by == @change_count)
  } else {
    before.tasks.any(was => was.stays_free and was.operation.id == id)
  }

  was_free and @tasks.any(outer => outer.includes.has(id))
}

spec fn Task.is_done_as_reported(self, done: [Text], change: Int) -> Bool {
  if done.has(@operation.id) {
    @done_by is some(number) and number == change
  } else {
    @done_by is none
  }
}

pub spec fn Task.is_new(self, tables: Tables, change: Int) -> Bool {
  @is_from(tables)
    and @added_by == change
    and @done_by is none
    and not @stays_free
    and not @is_denied
}

// Whether this task has the tables' row for its operation, and includes what they say it does.
pub spec fn Task.is_from(self, tables: Tables) -> Bool {
  tables.operation(@operation.id) == @operation and every inner: Text {
    @includes.has(inner) == tables.includes(@operation.id, inner)
  }
}

pub spec fn Plan.is_in_order_after(self, before: Plan, tables: Tables, done: [Text]) -> Bool {
  every later, task in @tasks {
    every earlier in 0..later {
      before.puts_ahead(tables, done, @tasks[earlier].operation.id, task.operation.id)
    }
  }
}

// Whether the next change should leave `a` ahead of `b`, if both are then on the estimate.
pub spec fn Plan.puts_ahead(self, tables: Tables, done: [Text], a: Str, b: Str) -> Bool {
  @rank(tables, done, a) < @rank(tables, done, b)
}

// The tasks that are already here go first, then new work that's done, and then the rest.
spec fn Plan.rank(self, tables: Tables, done: [Text], id: Str) -> (Int, Int) {
  if @tasks.find_where(task => task.operation.id == id) is some(at) { return (0, at) }
  (if done.has(id) { 1 } else { 2 }, tables.position(id) else -1)
}

// Whether each task is ahead of all that were added after it was finished.
pub spec fn Plan.has_finished_work_first(self) -> Bool {
  every later, task in @tasks {
    every earlier in 0..later { not task.was_finished_before(@tasks[earlier]) }
  }
}

pub spec fn Plan.has_finished(self, id: Str) -> Bool {
  any task in @tasks { task.operation.id == id and task.done_by is not none }
}

pub spec fn Plan.keeps_finished_work_of(self, before: Plan) -> Bool {
  every id: Text {
    if before.has_finished(id) { @has_finished(id) }
  }
}

fn Plan.position_of(self, id: Str) -> Int {
  @tasks.find_where(task => task.operation.id == id) else fail PlanError.not_on_estimate(id)
}

fn Plan.check_answer(self, ids: [Text]) {
  claim succeeds == (ids.all_distinct(id => id) and every id in ids { @has(id) })

  for at, id in ids {
    if not @has(id) { fail PlanError.not_on_estimate(id) }
    if ids[..at].has(id) { fail PlanError.answered_twice(id) }
  }
}

fn Plan.add(edit self, tables: Tables, id: Str, agreement: Agreement? = none) {
  operation = tables.operation(id) else fail PlanError.not_in_tables(id)
  if @has(id) { fail PlanError.already_on_estimate(id) }
  includes = tables.included_in(id)
  @tasks.push(Task { operation, includes, added_by: @change_count, agreement })
}

fn Plan.add_all(edit self, tables: Tables, ids: [Text]) {
  claim succeeds
    == (ids.all_distinct(id => id)
      and every id in ids { tables.operation(id) is not none and not (old self).has(id) })
  claim if succeeds { @has_added(old @tasks, old @change_count, tables, ids) }
  claim if succeeds {
    every id: Text {
      @has(id) == ((old self).has(id) or ids.has(id))
        and @has_finished(id) == (old self).has_finished(id)
    }
  }

  for at, id in ids {
    invariant @has_added(old @tasks, old @change_count, tables, ids[..at])

    @add(tables, id)
  }
}

// Work stays free if it's included when it's first reported done. Only an operation that was
// already on the estimate, or is reported done along with it, counts for that, since any other was
// found afterward.
fn Plan.finish_all(edit self, done: [Text]) {
  claim succeeds == every id in done { (old self).has(id) }
  claim if succeeds { @has_recorded_done(old self, done, done) }
  claim if succeeds {
    every id: Text {
      @has(id) == (old self).has(id)
        and @has_finished(id) == ((old self).has_finished(id) or done.has(id))
    }
  }

  for count, id in done {
    invariant @has_recorded_done(old self, done, done[..count])

    at = @position_of(id)
    if @tasks[at].done_by is not none { continue }
    @tasks[at].stays_free = @was_included(id, done)
    @tasks[at].done_by = @change_count
  }
}

fn Plan.was_included(self, id: Str, done: [Text]) -> Bool {
  @tasks.any(outer => {
    outer.includes.has(id) and (outer.added_by < @change_count or done.has(outer.operation.id))
  })
}

fn Plan.drop_all(edit self, ids: [Text]) {
  claim succeeds
    == (ids.all_distinct(id => id)
      and every id in ids { (old self).has(id) and not (old self).has_finished(id) })
  claim if succeeds { @has_dropped(old self, ids) }

  for at, id in ids {
    if ids[..at].has(id) { fail PlanError.not_on_estimate(id) }
    if @tasks[@position_of(id)].done_by is not none { fail PlanError.already_finished(id) }
  }

  @tasks.retain(task => not ids.has(task.operation.id))
}

// Once nothing includes work that was free, it's like any other finished work.
fn Plan.bill_what_nothing_includes(edit self) {
  claim @has_billed_what_nothing_includes(old self)

  for at in 0..@tasks.size {
    if @tasks[at].stays_free {
      @tasks[at].stays_free = @has_assembly_for(@tasks[at].operation.id)
    }
  }
}

fn Plan.has_assembly_for(self, id: Str) -> Bool { @tasks.any(outer => outer.includes.has(id)) }
