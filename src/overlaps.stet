// Finds the labor that an operation would repeat from the lines billed before it.
import ./net_times { NetTimes }
import ./tables { Tables, inclusion_is_transitive }
import ./units { Hours, HoursChange, add_hours, subtract_hours }

// Time that's in `own`, a part of one line's work, and also in `earlier`, a part of an earlier
// line's. They're the same operation if both lines include it.
pub data Share { own: Text, earlier: Text, hours: Hours }

pub fn Share.is_repeat(self) -> Bool { @own == @earlier }

// The work that the lines so far are billed for.
pub type BilledWork {
  // For each operation, the billed operations that contain it. One that's billed contains itself.
  containers: Map<Text, List<Text>> = Map(),
}
  claim every _, lines in @containers { not lines.is_empty() }

pub fn BilledWork.new() -> BilledWork { BilledWork {} }

pub fn BilledWork.add(edit self, tables: Tables, id: Str) {
  claim every line: Text, work: Text {
    if @has(line, work) {
      (old self).has(line, work) or line == id and tables.takes(id, work)
    }
  }

  @containers.get_or_insert(id, []).push(id)
  for inner in tables.included_in(id) {
    invariant every line: Text, work: Text {
      if @has(line, work) {
        (old self).has(line, work) or line == id and tables.takes(id, work)
      }
    }

    @containers.get_or_insert(inner, []).push(id)
  }
}

// Returns the time that this operation shares with the work so far, counting nothing twice.
pub fn BilledWork.shared_with(self, tables: Tables, id: Str) -> List<Share> {
  claim if succeeds and @follows(tables) {
    every share in result { @justifies(tables, id, share) }
  }

  includes = tables.included_in(id)
  found = @repeated_operations(tables, includes) + @listed_overlaps(tables, id, includes)
  proof inclusion_is_transitive(tables, id)
  prove every work, lines in @containers { @has(lines[0], work) }

  var shares = outermost(tables, found)
  net = NetTimes(tables, work_behind(tables, shares))

  // Some of a share's time may be in one before it, or have come off another line, in which case it
  // wasn't found for this one. So each share is worth just what it adds to the time found so far.
  var counted = Set<Share>(), time_so_far: HoursChange = 0
  for edit share in shares {
    invariant if @follows(tables) {
      every each in shares { @justifies(tables, id, each) }
    }

    counted.extend(shares_inside(tables, share, found))
    time = time_in(net, counted)
    share.hours = subtract_hours(time, time_so_far).clamp(0, share.hours)
    time_so_far = time
  }

  shares
}

// Whether a line is billed for this work.
pub spec fn BilledWork.has(self, line: Str, work: Str) -> Bool {
  @containers.get(work) is some(lines) and any each in lines { each == line }
}

pub spec fn BilledWork.follows(self, tables: Tables) -> Bool {
  every line: Text, work: Text {
    if @has(line, work) { tables.takes(line, work) }
  }
}

// Whether the tables put this much time, or more, both in an operation and in the work so far.
pub spec fn BilledWork.justifies(self, tables: Tables, id: Str, share: Share) -> Bool {
  tables.takes(id, share.own)
    and tables.has_in_common(share.own, share.earlier, share.hours)
    and any line: Text { @has(line, share.earlier) and not tables.includes(id, line) }
}

// What two assemblies share already counts whatever their parts share.
fn outermost(tables: Tables, shares: [Share]) -> List<Share> {
  claim every share in result { shares.has(share) }

  var kept = copy shares
  for outer in shares {
    inside = Set.of(shares_inside(tables, outer, kept))
    kept.retain(share => share == outer or not inside.has(share))
  }

  kept
}

// Returns the shares whose time is part of `outer`'s, which takes in `outer` itself.
fn shares_inside(tables: Tables, outer: Share, shares: [Share]) -> List<Share> {
  own = tables.work_in(outer.own)
  earlier = tables.work_in(outer.earlier)
  shares.filter(share => own.has(share.own) and earlier.has(share.earlier))
}

fn work_behind(tables: Tables, shares: [Share]) -> Set<Text> {
  var work = Set<Text>()
  for share in shares {
    work.add_all(tables.work_in(share.own))
    work.add_all(tables.work_in(share.earlier))
  }

  work
}

// Returns the time in all of these shares, counting nothing twice.
fn time_in(net: NetTimes, shares: Set<Share>) -> HoursChange {
  var repeated = Set<Text>(), overlapping: HoursChange = 0
  for share in shares {
    if share.is_repeat() {
      repeated.add(share.own)
    } else {
      overlapping = add_hours(overlapping, net.overlap(share.own, share.earlier))
    }
  }

  add_hours(net.time_for(repeated), overlapping)
}

// Returns those of an operation's `includes` that an earlier line includes too. A line that's among
// them doesn't count: that's finished work, which is billed on top of the operation.
fn BilledWork.repeated_operations(self, tables: Tables, includes: Set<Text>) -> List<Share> {
  claim every share in result {
    includes.has(share.own)
      and share.earlier == share.own
      and tables.has_in_common(share.own, share.own, share.hours)
      and any line: Text { @has(line, share.own) and not includes.has(line) }
  }

  var shares = List<Share>()
  for id in includes {
    containers = @containers.get(id) else continue
    if containers.all(container => includes.has(container)) { continue }
    operation = tables.operation(id) else panic("the tables list every included operation")
    shares.push(Share { own: id, earlier: id, hours: operation.hours })
  }

  shares
}

// An overlap is taken once, by the line that brings in the second of its operations.
fn BilledWork.listed_overlaps(self, tables: Tables, id: Str, includes: Set<Text>) -> List<Share> {
  claim every share in result {
    (share.own == id or includes.has(share.own))
      and tables.has_in_common(share.own, share.earlier, share.hours)
      and @containers.has(share.earlier)
      and not includes.has(share.earlier)
  }

  var shares = List<Share>()
  for own in includes.keys() + [id] {
    if @containers.has(own) { continue }
    for earlier, hours in tables.overlaps_of(own) {
      if @containers.has(earlier) and not includes.has(earlier) {
        shares.push(Share { own, earlier, hours })
      }
    }
  }

  shares
}
