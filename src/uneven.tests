// Tries tables whose times needn't add up. Those have no one right answer, so these tests say what
// any fair answer has to meet. overlaps.tests has the tables that do add up.
import graph
import random
import ./labor { billed_times }
import ./plan { Agreement, Plan, Task }
import ./samples { row }
import ./tables { Listing, Operation, Overlap, Tables }
import ./units { Hours }

// Returns a time from `low` to `high`, which is often one of those two.
fn draw_hours(edit rng: random.Rng, low: Hours, high: Hours) -> Hours {
  Hours.units([low.units, high.units, rng.between(low.units, high.units)][rng.below(3)])
}

fn longest(operations: [Operation]) -> Hours { operations.map(each => each.hours).max() else 0 }

fn Listing.row(self, id: Str) -> Operation {
  @operations.first_where(each => each.id == id) else panic("it's listed")
}

// Returns an operation, and all that it includes.
fn Listing.work_in(self, id: Str) -> Set<Text> {
  graph.reachable([copy id], each => @row(each).includes)
}

fn Listing.in_both(self, a: Str, b: Str) -> List<Operation> {
  @work_in(a).intersection(@work_in(b)).map(id => @row(id))
}

// Returns any tables that would be accepted, with few enough operations that most share something.
fn draw_listing(edit rng: random.Rng) -> Listing {
  var listing = Listing { operations: [] }
  for id in ["a", "b", "c", "d", "e", "f", "g", "h"] {
    parts = listing.operations.filter(part => rng.chance(if part.id < "d" { 0.5 } else { 0.15 }))
    hours = draw_hours(edit rng, longest(parts), longest(parts) + 2)
    listing.operations.push(row(id, hours, parts.map(part => part.id)))
  }

  rows = copy listing.operations
  for at, a in rows {
    for b in rows[..at] {
      if not rng.chance(0.25) or listing.work_in(a.id).has(b.id) { continue }
      hours = draw_hours(edit rng, longest(listing.in_both(a.id, b.id)), min(a.hours, b.hours))
      listing.overlaps.push(Overlap { between: (a.id, b.id), hours })
    }
  }

  listing
}

// Returns the work after one more change, which may add, finish and drop some.
fn draw_change(edit rng: random.Rng, listing: Listing, work: Plan) -> Plan {
  ids = listing.operations.map(each => each.id)
  add = ids.filter(id => not work.has(id) and rng.chance(0.25))
  done = ids.filter(id => (work.has(id) or add.has(id)) and rng.chance(0.15))
  open = work.tasks.filter(task => task.done_by is none).map(task => task.operation.id)
  drop = open.filter(id => not done.has(id) and rng.chance(0.15))
  work.revised(Tables(listing), add, done, drop)
}

fn draw_plan(edit rng: random.Rng, listing: Listing) -> Plan {
  ids = listing.operations.map(each => each.id)
  var work = Plan(Tables(listing), rng.sample(ids, rng.below(4)))
  for _ in 0..3 { work = draw_change(edit rng, listing, work) }
  work
}

data Billed { id: Text, full: Hours, hours: Hours }

// Returns the lines that aren't free, in order.
fn Listing.billed(self, tasks: [Task]) -> List<Billed> {
  var lines = List<Billed>()
  for at, time in billed_times(Tables(self), tasks) {
    if time.is_included() { continue }
    operation = tasks[at].operation
    lines.push(Billed { id: operation.id, full: operation.hours, hours: time.hours })
  }

  lines
}

// Returns every time that the tables put in both of two lines. Finished work that's billed on top
// of a line has none in common with it, since it's done again.
fn Listing.times_in_common(self, a: Str, b: Str) -> List<Hours> {
  (own, other) = (@work_in(a), @work_in(b))
  if own.has(b) or other.has(a) { return [] }
  listed = @overlaps.filter(overlap => {
    (x, y) = overlap.between
    own.has(x) and other.has(y) or own.has(y) and other.has(x)
  })

  @in_both(a, b).map(each => each.hours) + listed.map(each => each.hours)
}

const jobs_per_seed = 10

test "operations that share time are paid at least the hours of the longest" (seed: u64) {
  var rng = random.new(seed)
  for _ in 0..jobs_per_seed {
    listing = draw_listing(edit rng)
    lines = listing.billed(draw_plan(edit rng, listing).tasks)
    for line in lines {
      group = graph.reachable([line.id], id => {
        lines.map(other => other.id).filter(other => listing.times_in_common(id, other).size > 0)
      })

      expect lines.filter(each => group.has(each.id)).sum(each => each.hours) >= line.full
    }
  }
}

test "a line loses no more to an earlier one than that takes, or than they share" (seed: u64) {
  var rng = random.new(seed)
  for _ in 0..jobs_per_seed {
    listing = draw_listing(edit rng)
    lines = listing.billed(draw_plan(edit rng, listing).tasks)
    for at, line in lines {
      expect line.full.units - line.hours.units <= lines[..at].sum(earlier => {
        min(earlier.full, listing.times_in_common(line.id, earlier.id).sum()).units
      })
    }
  }
}

test "agreeing a line changes no other line's hours" (seed: u64, hours: u8) {
  var rng = random.new(seed)
  for _ in 0..jobs_per_seed {
    listing = draw_listing(edit rng)
    tasks = draw_plan(edit rng, listing).tasks
    agreed = tasks.map(task => task.operation.id).filter(_ => rng.chance(0.4))
    agreement = Agreement { hours: Hours.units(hours), amount: 0 }
    answered = tasks.map(task => {
      if agreed.has(task.operation.id) { Task { ..task, agreement } } else { task }
    })

    expect listing.billed(answered).filter(line => not agreed.has(line.id))
      == listing.billed(tasks).filter(line => not agreed.has(line.id))
  }
}

test "a line loses at least the longest time that it's known to repeat" (seed: u64) {
  var rng = random.new(seed)
  for _ in 0..jobs_per_seed {
    listing = draw_listing(edit rng)
    lines = listing.billed(draw_plan(edit rng, listing).tasks)
    for at, line in lines {
      if lines[..at].any(finished => listing.work_in(line.id).has(finished.id)) { continue }
      lost = line.full - line.hours
      for earlier in lines[..at] {
        expect lost >= longest(listing.in_both(line.id, earlier.id))
        for overlap in listing.overlaps {
          if [(line.id, earlier.id), (earlier.id, line.id)].has(overlap.between) {
            expect lost >= overlap.hours
          }
        }
      }
    }
  }
}

// Returns the same tables, with each `includes`, the overlaps and their two ids in some other
// order.
fn shuffled(take listing: Listing, edit rng: random.Rng) -> Listing {
  for edit operation in listing.operations { rng.shuffle(edit operation.includes) }
  rng.shuffle(edit listing.overlaps)
  for edit overlap in listing.overlaps {
    if rng.chance(0.5) { overlap.between = (overlap.between.1, overlap.between.0) }
  }

  listing
}

test "the order of the tables' lists never changes a line's hours" (seed: u64) {
  var rng = random.new(seed)
  for _ in 0..jobs_per_seed {
    listing = draw_listing(edit rng)
    twin = shuffled(listing, edit rng)
    var same_draws = copy rng
    expect twin.billed(draw_plan(edit same_draws, twin).tasks)
      == listing.billed(draw_plan(edit rng, listing).tasks)
  }
}

test "finished work is billed just if it was before, or nothing now includes it" (seed: u64) {
  var rng = random.new(seed)
  for _ in 0..jobs_per_seed {
    listing = draw_listing(edit rng)
    before = draw_plan(edit rng, listing)
    after = draw_change(edit rng, listing, before)
    (was_billed, is_billed) = (listing.billed(before.tasks), listing.billed(after.tasks))
    for task in before.tasks {
      if task.done_by is none { continue }
      id = task.operation.id
      is_alone = not after.tasks.any(outer => outer.includes.has(id))
      expect is_billed.any(line => line.id == id)
        == (was_billed.any(line => line.id == id) or is_alone)
    }
  }
}
