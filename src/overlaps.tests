// Tries generated tables. Each operation has some work of its own, and its listed time is that of
// all the work that it takes. A listed overlap is all that's saved by doing its two together. So
// the right total is known without following the library's method.
import random
import ./labor { billed_times }
import ./plan { Plan }
import ./samples { row }
import ./tables { Listing, Operation, Overlap }

type Name = a | b | c | d | e | f

data Car {
  inclusions: List<(Name, Name)>,  // The later letter includes the earlier.
  overlaps: List<(Name, Name)>,    // Each pair has an hour of work in common, besides its parts'.
}

fn Car.includes(self, outer: Name, inner: Name) -> Bool {
  inner.name < outer.name and (@inclusions.has((outer, inner)) or @inclusions.has((inner, outer)))
}

fn Car.work_for(self, names: [Name]) -> List<Name> {
  var work = copy names
  for outer in reverse Name.all {
    if work.has(outer) { work += Name.all.filter(inner => @includes(outer, inner)) }
  }

  Name.all.filter(name => work.has(name))
}

// Any two operations can overlap, unless one is inside the other.
fn Car.overlapping_pairs(self, work: [Name]) -> List<(Name, Name)> {
  work.flat_map(x => {
    work
      .filter(y => x.name < y.name and (@overlaps.has((x, y)) or @overlaps.has((y, x))))
      .filter(y => not @work_for([y]).has(x))
      .map(y => (x, y))
  })
}

fn Car.hours_for(self, names: [Name]) -> Hours {
  work = @work_for(names)
  own_hours = work.sum(name => 10 + Int(name.name.bytes[0] - 'a'))
  Hours.units(100 * (own_hours - @overlapping_pairs(work).size))
}

fn Car.tables(self) -> Tables {
  Tables(Listing {
    operations: Name.all.map(name => {
      inside = Name.all.filter(inner => @includes(name, inner))
      row(name.name, @hours_for([name]), inside.map(inner => copy inner.name))
    }),
    overlaps: @overlapping_pairs(Name.all).map(((x, y)) => {
      saved = @hours_for([x]) + @hours_for([y]) - @hours_for([x, y])
      Overlap { between: (x.name, y.name), hours: saved }
    }),
  })
}

test "each piece of work is paid for exactly once, in any order" (car: Car, found: List<Name>) {
  var ids = List<Text>()
  for name in found { ids.push_unique(name.name) }
  tables = car.tables()
  times = billed_times(tables, Plan(tables, ids).tasks)
  expect times.sum(time => time.hours.units) == car.hours_for(found).units
}

// What a shop does between two supplements. Whatever couldn't happen is left out.
data Visit { found: List<Name>, finished: List<Name>, dropped: List<Name> }

data Garage {
  car: Car,
  lines: List<Name> = [],  // oldest first
  finished: List<Name> = [],
  finished_before: List<(Name, Name)> = [],  // The first was finished before the second was found.
  free: List<Name> = [],                     // finished while included, and included ever since
}

fn ids_of(names: [Name]) -> List<Text> { names.map(name => copy name.name) }

// Takes a visit in both the model and the plan.
fn Garage.receive(edit self, visit: Visit, edit work: Plan) {
  var found = List<Name>()
  for name in visit.found {
    if not @lines.has(name) { found.push_unique(name) }
  }

  @lines += Name.all.filter(name => found.has(name) and visit.finished.has(name))
  @lines += Name.all.filter(name => found.has(name) and not visit.finished.has(name))

  done = visit.finished.filter(name => @lines.has(name))
  for name in found {
    before = if done.has(name) { copy @finished } else { @finished + done }
    @finished_before += before.map(each => (each, name))
  }

  @finished += done
  @free = @finished.filter(name => not @billed().has(name))
  dropped = @lines.filter(name => visit.dropped.has(name) and not @finished.has(name))
  @lines.retain(name => not dropped.has(name))
  @finished_before.retain(((_, later)) => not dropped.has(later))
  @free = @free.filter(name => @lines.any(outer => @is_inside(name, outer)))
  work = work.revised(@car.tables(), ids_of(found), ids_of(done), ids_of(dropped))
}

fn Garage.is_inside(self, inner: Name, outer: Name) -> Bool {
  inner != outer and @car.work_for([outer]).has(inner)
}

fn Garage.billed(self) -> List<Name> {
  @lines.filter(name => {
    not @free.has(name)
      and @lines.all(outer => not @is_inside(name, outer) or @finished_before.has((name, outer)))
  })
}

// A line pays for its work, less what other lines before it have paid for, and less each overlap
// that it completes. Finished work inside it isn't another line, since that's done over again.
fn Garage.hours_for(self, name: Name) -> Hours {
  billed = @billed()
  earlier = billed[..billed.find(name) else return 0]
  own = @car.work_for([name])
  so_far = @car.work_for(earlier)
  paid = @car.work_for(earlier.filter(other => not own.has(other))).filter(each => own.has(each))
  completed = @car.overlapping_pairs(Name.all).count(((x, y)) => {
    [(x, y), (y, x)].any(((new, other)) => {
      own.has(new) and not so_far.has(new) and so_far.has(other) and not own.has(other)
    })
  })

  Hours.units(@car.hours_for([name]).units - @car.hours_for(paid).units - 100 * completed)
}

type Visits = List<Visit> where it.size <= 6

test "each line agrees with the model as work is finished and dropped" (car: Car, visits: Visits) {
  tables = car.tables()
  var garage = Garage { car }, work = Plan(tables, [])
  for visit in visits {
    garage.receive(visit, edit work)
    expect work.tasks.map(task => task.operation.id) == ids_of(garage.lines)
    expect billed_times(tables, work.tasks).map(time => time.hours)
      == garage.lines.map(name => garage.hours_for(name))
  }
}

test "the shop is paid for all work, and twice only if it's redone" (car: Car, visits: Visits) {
  tables = car.tables()
  var garage = Garage { car }, work = Plan(tables, [])
  for visit in visits {
    garage.receive(visit, edit work)
    billed = billed_times(tables, work.tasks).sum(time => time.hours.units)
    redone =
      garage.billed().filter(name => garage.lines.any(outer => garage.is_inside(name, outer)))
    once = car.hours_for(garage.lines).units
    expect once <= billed <= once + redone.sum(name => car.hours_for([name]).units)
  }
}

type Width = Int where 2 <= it <= 5

// Each operation has an hour of its own, and includes most of the level below. A method that
// follows each path down through the levels would never finish.
test "work is paid for once, and in time, in tables of many levels" (seed: u64, width: Width) {
  var rng = random.new(seed), operations = List<Operation>(), below = List<(Text, Set<Text>)>()
  for level in 0..16 {
    var this_level = List<(Text, Set<Text>)>()
    for place in 0..width {
      id = "{level}-{place}"
      parts = below.filter(_ => rng.chance(0.8))
      work = Set.of(parts.flat_map(((_, inside)) => inside.keys()) + [id])
      operations.push(row(id, Hours.units(100 * work.size), parts.map(part => part.0)))
      this_level.push((id, work))
    }

    below = this_level
  }

  tables = Tables(Listing { operations })
  times = billed_times(tables, Plan(tables, below.map(top => top.0)).tasks)
  expect times.sum(time => time.hours.units)
    == 100 * Set.of(below.flat_map(((_, work)) => work.keys())).size
}
