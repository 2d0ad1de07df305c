// Draws any tables that would be accepted, whose times needn't add up, and any work on them.
import graph
import random
import /src/labor { billed_times }
import /src/plan { Plan, Task }
import /src/samples { row }
import /src/tables { Listing, Operation, Overlap, Tables }
import /src/units { Hours }

pub const jobs_per_seed = 10

// Returns a time from `low` to `high`, which is often one of those two.
fn draw_hours(edit rng: random.Rng, low: Hours, high: Hours) -> Hours {
  Hours.units([low.units, high.units, rng.between(low.units, high.units)][rng.below(3)])
}

pub fn longest(operations: [Operation]) -> Hours { operations.map(each => each.hours).max() else 0 }

fn row_for(listing: Listing, id: Str) -> Operation {
  listing.operations.first_where(each => each.id == id) else panic("it's listed")
}

// Returns an operation, and all that it includes.
pub fn work_in(listing: Listing, id: Str) -> Set<Text> {
  graph.reachable([copy id], each => row_for(listing, each).includes)
}

pub fn in_both(listing: Listing, a: Str, b: Str) -> List<Operation> {
  work_in(listing, a).intersection(work_in(listing, b)).map(id => row_for(listing, id))
}

// Returns any tables that would be accepted, with few enough operations that most share something.
pub fn draw_listing(edit rng: random.Rng) -> Listing {
  var listing = Listing { operations: [] }
  for id in ["a", "b", "c", "d", "e", "f", "g", "h"] {
    parts = listing.operations.filter(part => rng.chance(if part.id < "d" { 0.5 } else { 0.15 }))
    hours = draw_hours(edit rng, longest(parts), longest(parts) + 2)
    listing.operations.push(row(id, hours, parts.map(part => part.id)))
  }

  rows = copy listing.operations
  for at, a in rows {
    for b in rows[..at] {
      if not rng.chance(0.25) or work_in(listing, a.id).has(b.id) { continue }
      hours = draw_hours(edit rng, longest(in_both(listing, a.id, b.id)), min(a.hours, b.hours))
      listing.overlaps.push(Overlap { between: (a.id, b.id), hours })
    }
  }

  listing
}

// Returns the work after one more change, which may add, finish and drop some.
pub fn draw_change(edit rng: random.Rng, listing: Listing, work: Plan) -> Plan {
  ids = listing.operations.map(each => each.id)
  add = ids.filter(id => not work.has(id) and rng.chance(0.25))
  done = ids.filter(id => (work.has(id) or add.has(id)) and rng.chance(0.15))
  open = work.tasks.filter(task => task.done_by is none).map(task => task.operation.id)
  drop = open.filter(id => not done.has(id) and rng.chance(0.15))
  work.revised(Tables(listing), add, done, drop)
}

pub fn draw_plan(edit rng: random.Rng, listing: Listing) -> Plan {
  ids = listing.operations.map(each => each.id)
  var work = Plan(Tables(listing), rng.sample(ids, rng.below(4)))
  for _ in 0..3 { work = draw_change(edit rng, listing, work) }
  work
}

pub data Billed { id: Text, full: Hours, hours: Hours }

// Returns the lines that aren't free, in order.
pub fn billed(listing: Listing, tasks: [Task]) -> List<Billed> {
  var lines = List<Billed>()
  for at, time in billed_times(Tables(listing), tasks) {
    if time.is_included() { continue }
    operation = tasks[at].operation
    lines.push(Billed { id: operation.id, full: operation.hours, hours: time.hours })
  }

  lines
}
