// The tables' times nest: an operation's time has that of its parts in it, and an overlap has
// whatever the parts of its two sides share. This takes them apart into times that can be added up.
import ./tables { Tables }
import ./units { HoursChange, add_hours, subtract_hours }

// Each figure leaves out all that's inside it. It's negative where the tables give less time for a
// whole than for its parts.
pub type NetTimes {
  operations: Map<Text, HoursChange> = Map(),
  overlaps: Map<Text, Map<Text, HoursChange>> = Map(),  // under just one of the two operations
}

// `work`, here and below, has to have everything that its operations include.
pub fn NetTimes.new(tables: Tables, work: Set<Text>) -> NetTimes {
  var net = NetTimes {}

  // An operation takes in more work than any of its parts, so this puts the parts first.
  sizes = work.map(id => (tables.included_in(id).size, copy id))
  for (_, id) in sizes.sorted() { net.add(tables, id) }

  net
}

// Returns how long it takes to do all of this work together.
pub fn NetTimes.time_for(self, work: Set<Text>) -> HoursChange {
  var time: HoursChange = 0
  for id in work {
    own = @operations.get(id) else panic("only work that was taken apart is asked about")
    time = add_hours(time, own)
    for other, hours in @overlaps.get(id) else continue {
      if work.has(other) { time = subtract_hours(time, hours) }
    }
  }

  time
}

// Returns what's left of a listed overlap without the time that its sides' parts share.
pub fn NetTimes.overlap(self, a: Str, b: Str) -> HoursChange {
  @overlaps.get(a)?.get(b) else @overlaps.get(b)?.get(a) else panic("the overlap is listed")
}

fn NetTimes.add(edit self, tables: Tables, id: Str) {
  operation = tables.operation(id) else panic("the tables list every included operation")
  @operations[id] = subtract_hours(operation.hours, @time_for(tables.included_in(id)))

  // These go in the order of @operations, so an overlap with a part comes before its assembly's.
  listed = tables.overlaps_of(id)
  for other in @operations.keys() {
    hours = listed.get(other) else continue
    by_parts = @time_in_both(tables.work_in(id), tables.work_in(other))
    @overlaps.get_or_insert(id, Map()).put(other, subtract_hours(hours, by_parts))
  }
}

fn NetTimes.time_in_both(self, a: Set<Text>, b: Set<Text>) -> HoursChange {
  subtract_hours(add_hours(@time_for(a), @time_for(b)), @time_for(a.union(b)))
}
