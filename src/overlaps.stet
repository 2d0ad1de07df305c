// Finds the labor that an operation would repeat from the lines billed before it.
import ./groups { Groups }
import ./net_times { NetTimes }
import ./tables { Tables, inclusion_is_transitive }
import ./units { Hours, HoursChange, HoursSum, add_hours, as_sum, at_most, subtract_hours }

// Time that's in `own`, a part of one line's work, and also in `earlier`, a part of an earlier
// line's. They're the same operation if both lines include it.
pub data Share { own: Text, earlier: Text, hours: Hours }

pub fn Share.is_repeat(self) -> Bool { @own == @earlier }

// The work that the lines so far are billed for.
pub type BilledWork {
  // For each operation, the billed operations that contain it. One that's billed contains itself.
  containers: Map<Text, List<Text>> = Map(),
  groups: Groups = Groups(),  // with the hours that each line would have if it weren't agreed
}
  claim every _, lines in @containers { not lines.is_empty() }

pub fn BilledWork.new() -> BilledWork { BilledWork {} }

// Adds an operation's line, and returns the time that comes off it for the work so far.
pub fn BilledWork.add(edit self, tables: Tables, id: Str) -> List<Share> {
  claim every line: Text, work: Text {
    if @has(line, work) {
      (old self).has(line, work) or line == id and tables.takes(id, work)
    }
  }

  claim if succeeds and (old self).follows(tables) {
    every share in result { (old self).justifies(tables, id, share) }
  }

  includes = tables.included_in(id)
  found = @repeated_operations(tables, includes) + @listed_overlaps(tables, id, includes)
  proof inclusion_is_transitive(tables, id)
  prove every work, lines in @containers { @has(lines[0], work) }

  // Where the tables' times don't add up, the shares can come to more than the earlier lines have
  // to give. A line never loses more to one than that takes, or more than their group is billed.
  listed = outermost(tables, found)
  partners = @time_shared_by_line(listed, includes)
  takes = partners.map((line, shared) => min(shared, as_sum(hours_of(tables, line)))).sum()
  billed = @groups.join(id, partners.keys())
  var cuts = counted_once(tables, listed, found, min(takes, billed))

  // They can also come to too little, and the line then loses its longest share alone. That's
  // within the group's hours, since those are at least the hours of each of its lines.
  if @longest_whole_share(id, includes, listed, found) is some(longest) {
    if sum_of(cuts) < as_sum(longest.hours) { cuts = [longest] }
  }

  var hours = hours_of(tables, id)
  for cut in cuts { hours -= min(cut.hours, hours) }
  @groups.bill(id, hours)
  @add_work(tables, id)
  cuts
}

fn BilledWork.add_work(edit self, tables: Tables, id: Str) {
  claim every line: Text, work: Text {
    if @has(line, work) {
      (old self).has(line, work) or line == id and tables.takes(id, work)
    }
  }

  @containers.get_or_insert(id, []).push(id)
  for inner in tables.included_in(id) {
    invariant every line: Text, work: Text {
      if @has(line, work) {
        (old self).has(line, work) or line == id and tables.takes(id, work)
      }
    }

    @containers.get_or_insert(inner, []).push(id)
  }
}

// Returns each earlier line that has work in these shares, and the sum of their times.
// It leaves out the lines among `includes`, whose work is done again.
fn BilledWork.time_shared_by_line(
  self,
  shares: [Share],
  includes: Set<Text>,
) -> Map<Text, HoursSum> {
  var times = Map<Text, HoursSum>()
  for share in shares {
    for line in @containers.get(share.earlier) else panic("a share is with billed work") {
      if not includes.has(line) { times.get_or_insert(line, 0) += as_sum(share.hours) }
    }
  }

  times
}

// Returns the longest share that has to come off a line in full. That's any repeated operation, and
// an overlap that's listed for the two lines, or that no other replaces. But if finished work is
// billed on top of the line, some of an overlap may have come off for that already.
fn BilledWork.longest_whole_share(
  self,
  id: Str,
  includes: Set<Text>,
  listed: [Share],
  found: [Share],
) -> Share? {
  claim if result is some(share) { found.has(share) or listed.has(share) }

  var whole = found.filter(share => share.is_repeat())
  if not includes.any(inner => @is_line(inner)) {
    whole += listed + found.filter(share => share.own == id and @is_line(share.earlier))
  }

  whole.max_by(share => share.hours)
}

fn BilledWork.is_line(self, id: Str) -> Bool {
  @containers.get(id) is some(lines) and lines.has(id)
}

// Returns the `listed` shares, shortened to the time in all that were found, or to `most`. Their
// order decides only how that time is split among them.
fn counted_once(tables: Tables, listed: [Share], found: [Share], most: HoursSum) -> List<Share> {
  claim if succeeds { are_within(result, listed) }

  // Some of a share's time may be in one before it, or have come off another line, in which case it
  // wasn't found for this one. So each share is worth just what it adds to the time found so far.
  net = NetTimes(tables, work_behind(tables, listed))
  var shares = copy listed, counted = Set<Share>(), time_so_far: HoursChange = 0
  for edit share in shares {
    counted.extend(shares_inside(tables, share, found))
    time = time_in(net, counted)
    share.hours = subtract_hours(time, time_so_far).clamp(0, share.hours)
    time_so_far = time
  }

  // Where the times don't add up, the sum of those steps depends on their order. The whole doesn't.
  whole = at_most(max(time_so_far, 0), most)
  cut_down_to(if sum_of(shares) >= as_sum(whole) { shares } else { copy listed }, whole)
}

fn sum_of(shares: [Share]) -> HoursSum { shares.sum(share => as_sum(share.hours)) }

// Shortens the last of these shares, so that they come to no more than this time in all.
fn cut_down_to(take shares: List<Share>, whole: Hours) -> List<Share> {
  claim are_within(result, old shares)

  var left = whole
  for edit share in shares {
    share.hours = min(share.hours, left)
    left -= share.hours
  }

  shares
}

// Whether these are the same shares as `limits`, and none of them is any longer.
spec fn are_within(shares: [Share], limits: [Share]) -> Bool {
  shares.size == limits.size and every at, share in shares {
    share.own == limits[at].own
      and share.earlier == limits[at].earlier
      and share.hours <= limits[at].hours
  }
}

fn hours_of(tables: Tables, id: Str) -> Hours {
  tables.operation(id)?.hours else panic("the tables list all work that's billed")
}

// Whether a line is billed for this work.
pub spec fn BilledWork.has(self, line: Str, work: Str) -> Bool {
  @containers.get(work) is some(lines) and any each in lines { each == line }
}

pub spec fn BilledWork.follows(self, tables: Tables) -> Bool {
  every line: Text, work: Text {
    if @has(line, work) { tables.takes(line, work) }
  }
}

// Whether the tables put this much time, or more, both in an operation and in the work so far.
pub spec fn BilledWork.justifies(self, tables: Tables, id: Str, share: Share) -> Bool {
  tables.takes(id, share.own)
    and tables.has_in_common(share.own, share.earlier, share.hours)
    and any line: Text { @has(line, share.earlier) and not tables.includes(id, line) }
}

// What two assemblies share already counts whatever their parts share.
fn outermost(tables: Tables, shares: [Share]) -> List<Share> {
  claim every share in result { shares.has(share) }

  var kept = copy shares
  for outer in shares {
    inside = Set.of(shares_inside(tables, outer, kept))
    kept.retain(share => share == outer or not inside.has(share))
  }

  kept
}

// Returns the shares whose time is part of `outer`'s, which takes in `outer` itself.
fn shares_inside(tables: Tables, outer: Share, shares: [Share]) -> List<Share> {
  own = tables.work_in(outer.own)
  earlier = tables.work_in(outer.earlier)
  shares.filter(share => own.has(share.own) and earlier.has(share.earlier))
}

fn work_behind(tables: Tables, shares: [Share]) -> Set<Text> {
  var work = Set<Text>()
  for share in shares {
    work.add_all(tables.work_in(share.own))
    work.add_all(tables.work_in(share.earlier))
  }

  work
}

// Returns the time in all of these shares, counting nothing twice.
fn time_in(net: NetTimes, shares: Set<Share>) -> HoursChange {
  var repeated = Set<Text>(), overlapping: HoursChange = 0
  for share in shares {
    if share.is_repeat() {
      repeated.add(share.own)
    } else {
      overlapping = add_hours(overlapping, net.overlap(share.own, share.earlier))
    }
  }

  add_hours(net.time_for(repeated), overlapping)
}

// Returns those of an operation's `includes` that an earlier line includes too. A line that's among
// them doesn't count: that's finished work, which is billed on top of the operation.
fn BilledWork.repeated_operations(self, tables: Tables, includes: Set<Text>) -> List<Share> {
  claim every share in result {
    includes.has(share.own)
      and share.earlier == share.own
      and tables.has_in_common(share.own, share.own, share.hours)
      and any line: Text { @has(line, share.own) and not includes.has(line) }
  }

  var shares = List<Share>()
  for id in includes {
    containers = @containers.get(id) else continue
    if containers.all(container => includes.has(container)) { continue }
    shares.push(Share { own: id, earlier: id, hours: hours_of(tables, id) })
  }

  shares
}

// An overlap is taken once, by the line that brings in the second of its operations.
fn BilledWork.listed_overlaps(self, tables: Tables, id: Str, includes: Set<Text>) -> List<Share> {
  claim every share in result {
    (share.own == id or includes.has(share.own))
      and tables.has_in_common(share.own, share.earlier, share.hours)
      and @containers.has(share.earlier)
      and not includes.has(share.earlier)
  }

  var shares = List<Share>()
  for own in includes.keys() + [id] {
    if @containers.has(own) { continue }
    for earlier, hours in tables.overlaps_of(own) {
      if @containers.has(earlier) and not includes.has(earlier) {
        shares.push(Share { own, earlier, hours })
      }
    }
  }

  shares
}
