// Tries generated tables. Each operation has some work of its own, and its listed time is that of
// all the work that it takes. So the right total is known without following the library's method.
import ./labor { billed_times }
import ./plan { Plan }
import ./samples { row }
import ./tables { Listing, Overlap }

type Name = a | b | c | d | e | f

data Car {
  inclusions: List<(Name, Name)>,  // The later letter includes the earlier.
  overlaps: List<(Name, Name)>,    // Each saves one hour.
}

fn Car.includes(self, outer: Name, inner: Name) -> Bool {
  inner.name < outer.name and (@inclusions.has((outer, inner)) or @inclusions.has((inner, outer)))
}

fn Car.work_for(self, names: [Name]) -> List<Name> {
  var work = copy names
  for outer in reverse Name.all {
    if work.has(outer) { work += Name.all.filter(inner => @includes(outer, inner)) }
  }

  Name.all.filter(name => work.has(name))
}

// Only operations that include nothing overlap here, so no listed overlap replaces another.
fn Car.overlapping_pairs(self, work: [Name]) -> List<(Name, Name)> {
  simple = work.filter(name => @work_for([name]).size == 1)
  simple.flat_map(x => {
    simple
      .filter(y => x.name < y.name and (@overlaps.has((x, y)) or @overlaps.has((y, x))))
      .map(y => (x, y))
  })
}

fn Car.hours_for(self, names: [Name]) -> Hours {
  work = @work_for(names)
  own_hours = work.sum(name => 10 + Int(name.name.bytes[0] - 'a'))
  Hours.units(100 * (own_hours - @overlapping_pairs(work).size))
}

fn Car.tables(self) -> Tables {
  Tables(Listing {
    operations: Name.all.map(name => {
      inside = Name.all.filter(inner => @includes(name, inner))
      row(name.name, @hours_for([name]), inside.map(inner => copy inner.name))
    }),
    overlaps: @overlapping_pairs(Name.all)
      .map(((x, y)) => { Overlap { between: (x.name, y.name), hours: 1 } }),
  })
}

test "each piece of work is paid for exactly once, in any order" (car: Car, found: List<Name>) {
  var ids = List<Text>()
  for name in found { ids.push_unique(name.name) }
  tables = car.tables()
  times = billed_times(tables, Plan(tables, ids).tasks)
  expect times.sum(time => time.hours.units) == car.hours_for(found).units
}
