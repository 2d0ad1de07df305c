// Finds the labor that an operation would repeat from the lines billed before it.
import ./groups { Groups }
import ./shares { Share, Shares, sum_of }
import ./tables { Tables, inclusion_is_transitive }
import ./units { Hours, HoursSum, as_sum }

// The work that the lines so far are billed for.
pub type BilledWork {
  // For each operation, the billed operations that contain it. One that's billed contains itself.
  containers: Map<Text, List<Text>> = Map(),
  groups: Groups = Groups(),  // with the hours that each line would have if it weren't agreed
}
  claim every _, lines in @containers { not lines.is_empty() }

pub fn BilledWork.new() -> BilledWork { BilledWork {} }

// Adds an operation's line, and returns the time that comes off it for the work so far.
pub fn BilledWork.add(edit self, tables: Tables, id: Str) -> List<Share> {
  claim every line: Text, work: Text {
    if @has(line, work) {
      (old self).has(line, work) or line == id and tables.takes(id, work)
    }
  }

  claim if succeeds and (old self).agrees_with(tables) {
    every share in result { (old self).justifies(tables, id, share) }
  }

  includes = tables.included_in(id)
  shares = @shares_for(tables, id, includes)
  partners = @time_shared_by_line(shares.outermost, includes)
  billed_for_group = @groups.join(id, partners.keys())
  cuts = bounded_cuts(
    tables,
    shares,
    least: @longest_whole_share(id, includes, shares),
    most: time_to_give(tables, partners, billed_for_group),
  )

  @record(tables, id, cuts)
  cuts
}

// A line loses the time that it has in common with the earlier lines, kept between two bounds. They
// matter only where the tables' times don't add up, and if they disagree, the lower bound wins.
fn bounded_cuts(tables: Tables, shares: Shares, least: Share?, most: HoursSum) -> List<Share> {
  cuts = shares.counted_once(tables, most)

  // One share is still within the group's hours, which are at least those of each of its lines.
  if least is some(share) and sum_of(cuts) < as_sum(share.hours) { [share] } else { cuts }
}

// The lower bound is the longest share that has to come off a line in full. That's any repeated
// operation, and an overlap that's listed for the two lines, or that no other replaces. But if
// finished work is billed on top of the line, some of an overlap may have come off for that
// already.
fn BilledWork.longest_whole_share(self, id: Str, includes: Set<Text>, shares: Shares) -> Share? {
  claim if result is some(share) { shares.all.has(share) or shares.outermost.has(share) }

  var whole = shares.all.filter(share => share.is_repeat())
  if not includes.any(inner => @is_line(inner)) {
    whole += shares.outermost
    whole += shares.all.filter(share => share.own == id and @is_line(share.earlier))
  }

  whole.max_by(share => share.hours)
}

// The upper bound is what the earlier lines have to give. Each counts for no more than its own time
// or what it shares, and together for no more than is billed for their group.
fn time_to_give(tables: Tables, partners: Map<Text, HoursSum>, for_group: HoursSum) -> HoursSum {
  by_line = partners.map((line, shared) => min(shared, as_sum(hours_of(tables, line))))
  min(by_line.sum(), for_group)
}

// Returns each earlier line that has work in these shares, and the sum of their times.
// It leaves out the lines among `includes`, whose work is done again.
fn BilledWork.time_shared_by_line(
  self,
  shares: [Share],
  includes: Set<Text>,
) -> Map<Text, HoursSum> {
  var times = Map<Text, HoursSum>()
  for share in shares {
    for line in @containers.get(share.earlier) else panic("a share is with billed work") {
      if not includes.has(line) { times.get_or_insert(line, 0) += as_sum(share.hours) }
    }
  }

  times
}

// Returns all that an operation, with its `includes`, shares with the work so far.
fn BilledWork.shares_for(self, tables: Tables, id: Str, includes: Set<Text>) -> Shares {
  proved require every inner: Text { includes.has(inner) == tables.includes(id, inner) }
  claim every share in result.outermost { result.all.has(share) }
  claim if @agrees_with(tables) {
    every share in result.all { @justifies(tables, id, share) }
  }

  proof inclusion_is_transitive(tables, id)
  prove every work, lines in @containers { @has(lines[0], work) }
  Shares(tables, @repeated_operations(tables, includes) + @listed_overlaps(tables, id, includes))
}

// Returns those of an operation's `includes` that an earlier line includes too. A line that's among
// them doesn't count: that's finished work, which is billed on top of the operation.
fn BilledWork.repeated_operations(self, tables: Tables, includes: Set<Text>) -> List<Share> {
  claim every share in result {
    includes.has(share.own)
      and share.earlier == share.own
      and tables.has_in_common(share.own, share.own, share.hours)
      and any line: Text { @has(line, share.own) and not includes.has(line) }
  }

  var shares = List<Share>()
  for id in includes {
    containers = @containers.get(id) else continue
    if containers.all(container => includes.has(container)) { continue }
    shares.push(Share { own: id, earlier: id, hours: hours_of(tables, id) })
  }

  shares
}

// An overlap is taken once, by the line that brings in the second of its operations.
fn BilledWork.listed_overlaps(self, tables: Tables, id: Str, includes: Set<Text>) -> List<Share> {
  claim every share in result {
    (share.own == id or includes.has(share.own))
      and tables.has_in_common(share.own, share.earlier, share.hours)
      and @containers.has(share.earlier)
      and not includes.has(share.earlier)
  }

  var shares = List<Share>()
  for own in includes.keys() + [id] {
    if @containers.has(own) { continue }
    for earlier, hours in tables.overlaps_of(own) {
      if @containers.has(earlier) and not includes.has(earlier) {
        shares.push(Share { own, earlier, hours })
      }
    }
  }

  shares
}

// Records a line's work, and the hours that its cuts leave, for the lines after it.
fn BilledWork.record(edit self, tables: Tables, id: Str, cuts: [Share]) {
  claim every line: Text, work: Text {
    if @has(line, work) {
      (old self).has(line, work) or line == id and tables.takes(id, work)
    }
  }

  var hours = hours_of(tables, id)
  for cut in cuts { hours -= min(cut.hours, hours) }
  @groups.bill(id, hours)

  @containers.get_or_insert(id, []).push(id)
  for inner in tables.included_in(id) {
    invariant every line: Text, work: Text {
      if @has(line, work) {
        (old self).has(line, work) or line == id and tables.takes(id, work)
      }
    }

    @containers.get_or_insert(inner, []).push(id)
  }
}

fn BilledWork.is_line(self, id: Str) -> Bool {
  @containers.get(id) is some(lines) and lines.has(id)
}

fn hours_of(tables: Tables, id: Str) -> Hours {
  tables.operation(id)?.hours else panic("the tables list all work that's billed")
}

// Whether a line is billed for this work.
pub spec fn BilledWork.has(self, line: Str, work: Str) -> Bool {
  @containers.get(work) is some(lines) and any each in lines { each == line }
}

// Whether each line is billed only for work that the tables put in it.
pub spec fn BilledWork.agrees_with(self, tables: Tables) -> Bool {
  every line: Text, work: Text {
    if @has(line, work) { tables.takes(line, work) }
  }
}

// Whether the tables put this much time, or more, both in an operation and in the work so far.
pub spec fn BilledWork.justifies(self, tables: Tables, id: Str, share: Share) -> Bool {
  tables.takes(id, share.own)
    and tables.has_in_common(share.own, share.earlier, share.hours)
    and any line: Text { @has(line, share.earlier) and not tables.includes(id, line) }
}
