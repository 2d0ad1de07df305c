// Adds up the time that a line shares with earlier ones, counting none of it twice.
import ./net_times { NetTimes }
import ./tables { Tables }
import ./units { Hours, HoursChange, HoursSum, add_hours, as_sum, at_most, subtract_hours }

// Time that's in `own`, a part of one line's work, and also in `earlier`, a part of an earlier
// line's. They're the same operation if both lines include it.
pub data Share { own: Text, earlier: Text, hours: Hours }

pub fn Share.is_repeat(self) -> Bool { @own == @earlier }

// What one line shares with those before it. What two assemblies share already counts whatever
// their parts share, so only the outermost shares become cuts.
pub data Shares { all: List<Share>, outermost: List<Share> }

pub fn Shares.new(tables: Tables, take all: List<Share>) -> Shares {
  claim result.all == old all and every share in result.outermost { result.all.has(share) }

  var outermost = copy all
  for outer in all {
    inside = Set.of(shares_inside(tables, outer, outermost))
    outermost.retain(share => share == outer or not inside.has(share))
  }

  Shares { all, outermost }
}

// Returns the outermost shares, shortened to the time that's in all of the shares, or to `most`.
// Their order decides only how that time is split among them.
pub fn Shares.counted_once(self, tables: Tables, most: HoursSum) -> List<Share> {
  claim if succeeds { are_within(result, @outermost) }

  // Some of a share's time may be in one before it, or have come off another line, in which case it
  // wasn't found for this one. So each share is worth just what it adds to the time found so far.
  net = NetTimes(tables, work_behind(tables, @outermost))
  var shares = copy @outermost, counted = Set<Share>(), time_so_far: HoursChange = 0
  for edit share in shares {
    counted.extend(shares_inside(tables, share, @all))
    time = time_in(net, counted)
    share.hours = subtract_hours(time, time_so_far).clamp(0, share.hours)
    time_so_far = time
  }

  // Where the times don't add up, the sum of those steps depends on their order. The whole doesn't.
  whole = at_most(max(time_so_far, 0), most)
  cut_down_to(if sum_of(shares) >= as_sum(whole) { shares } else { copy @outermost }, whole)
}

pub fn sum_of(shares: [Share]) -> HoursSum { shares.sum(share => as_sum(share.hours)) }

// Shortens the last of these shares, so that they come to no more than this time in all.
fn cut_down_to(take shares: List<Share>, whole: Hours) -> List<Share> {
  claim are_within(result, old shares)

  var left = whole
  for edit share in shares {
    share.hours = min(share.hours, left)
    left -= share.hours
  }

  shares
}

// Whether these are the same shares as `limits`, and none of them is any longer.
spec fn are_within(shares: [Share], limits: [Share]) -> Bool {
  shares.size == limits.size and every at, share in shares {
    share.own == limits[at].own
      and share.earlier == limits[at].earlier
      and share.hours <= limits[at].hours
  }
}

// Returns the shares whose time is part of `outer`'s, which takes in `outer` itself.
fn shares_inside(tables: Tables, outer: Share, shares: [Share]) -> List<Share> {
  own = tables.work_in(outer.own)
  earlier = tables.work_in(outer.earlier)
  shares.filter(share => own.has(share.own) and earlier.has(share.earlier))
}

fn work_behind(tables: Tables, shares: [Share]) -> Set<Text> {
  var work = Set<Text>()
  for share in shares {
    work.add_all(tables.work_in(share.own))
    work.add_all(tables.work_in(share.earlier))
  }

  work
}

// Returns the time in all of these shares, counting nothing twice. Like the net times that it
// comes from, it can be negative.
fn time_in(net: NetTimes, shares: Set<Share>) -> HoursChange {
  var repeated = Set<Text>(), overlapping: HoursChange = 0
  for share in shares {
    if share.is_repeat() {
      repeated.add(share.own)
    } else {
      overlapping = add_hours(overlapping, net.overlap(share.own, share.earlier))
    }
  }

  add_hours(net.time_for(repeated), overlapping)
}
