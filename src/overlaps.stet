// Finds the labor that an operation would repeat from the lines billed before it.
import ./tables { Tables, inclusion_is_transitive }
import ./units { Hours }

// Time that's in `own`, a part of one line's work, and also in `earlier`, a part of an earlier
// line's. They're the same operation if both lines include it.
pub data Share { own: Text, earlier: Text, hours: Hours }

pub fn Share.is_repeat(self) -> Bool { @own == @earlier }

// The work that the lines so far are billed for.
pub type BilledWork {
  // For each operation, the billed operations that contain it. One that's billed contains itself.
  containers: Map<Text, List<Text>> = Map(),
}
  claim every _, lines in @containers { not lines.is_empty() }

pub fn BilledWork.new() -> BilledWork { BilledWork {} }

pub fn BilledWork.add(edit self, tables: Tables, id: Str) {
  claim every line: Text, work: Text {
    if @has(line, work) {
      (old self).has(line, work) or line == id and tables.takes(id, work)
    }
  }

  @containers.get_or_insert(id, []).push(id)
  for inner in tables.included_in(id) {
    invariant every line: Text, work: Text {
      if @has(line, work) {
        (old self).has(line, work) or line == id and tables.takes(id, work)
      }
    }

    @containers.get_or_insert(inner, []).push(id)
  }
}

// Returns the time that this operation shares with the work so far, counting nothing twice.
pub fn BilledWork.shared_with(self, tables: Tables, id: Str) -> List<Share> {
  claim if @follows(tables) {
    every share in result { @justifies(tables, id, share) }
  }

  includes = tables.included_in(id)
  found = @repeated_operations(tables, includes) + @listed_overlaps(tables, id, includes)
  proof inclusion_is_transitive(tables, id)
  prove every work, lines in @containers { @has(lines[0], work) }

  var shares = outermost(tables, found)

  // Two repeated operations may share time themselves, which this one's time has only once.
  var repeated = BilledWork()
  for edit share in shares {
    invariant if @follows(tables) {
      every each in shares { @justifies(tables, id, each) }
    }

    if not share.is_repeat() { continue }
    for inner in repeated.shared_with(tables, share.own) {
      share.hours -= min(inner.hours, share.hours)
    }

    repeated.add(tables, share.own)
  }

  shares
}

// Whether a line is billed for this work.
pub spec fn BilledWork.has(self, line: Str, work: Str) -> Bool {
  @containers.get(work) is some(lines) and any each in lines { each == line }
}

pub spec fn BilledWork.follows(self, tables: Tables) -> Bool {
  every line: Text, work: Text {
    if @has(line, work) { tables.takes(line, work) }
  }
}

// Whether the tables put this much time, or more, both in an operation and in the work so far.
pub spec fn BilledWork.justifies(self, tables: Tables, id: Str, share: Share) -> Bool {
  tables.takes(id, share.own)
    and tables.has_in_common(share.own, share.earlier, share.hours)
    and any line: Text { @has(line, share.earlier) and not tables.includes(id, line) }
}

// What two assemblies share already counts whatever their parts share.
fn outermost(tables: Tables, shares: [Share]) -> List<Share> {
  claim every share in result { shares.has(share) }

  var kept = copy shares
  for outer in shares {
    inside_own = tables.included_in(outer.own)
    inside_earlier = tables.included_in(outer.earlier)
    kept.retain(share => {
      is_inside = (share.own == outer.own or inside_own.has(share.own))
        and (share.earlier == outer.earlier or inside_earlier.has(share.earlier))
      share == outer or not is_inside
    })
  }

  kept
}

// Returns those of an operation's `includes` that an earlier line includes too. A line that's among
// them doesn't count: that's finished work, which is billed on top of the operation.
fn BilledWork.repeated_operations(self, tables: Tables, includes: Set<Text>) -> List<Share> {
  claim every share in result {
    includes.has(share.own)
      and share.earlier == share.own
      and tables.has_in_common(share.own, share.own, share.hours)
      and any line: Text { @has(line, share.own) and not includes.has(line) }
  }

  var shares = List<Share>()
  for id in includes {
    containers = @containers.get(id) else continue
    if containers.all(container => includes.has(container)) { continue }
    operation = tables.operation(id) else panic("the tables list every included operation")
    shares.push(Share { own: id, earlier: id, hours: operation.hours })
  }

  shares
}

// An overlap is taken once, by the line that brings in the second of its operations.
fn BilledWork.listed_overlaps(self, tables: Tables, id: Str, includes: Set<Text>) -> List<Share> {
  claim every share in result {
    (share.own == id or includes.has(share.own))
      and tables.has_in_common(share.own, share.earlier, share.hours)
      and @containers.has(share.earlier)
      and not includes.has(share.earlier)
  }

  var shares = List<Share>()
  for own in includes.keys() + [id] {
    if @containers.has(own) { continue }
    for earlier, hours in tables.overlaps_of(own) {
      if @containers.has(earlier) and not includes.has(earlier) {
        shares.push(Share { own, earlier, hours })
      }
    }
  }

  shares
}
