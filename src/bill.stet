// A priced estimate, and the difference between two of them.
import ./labor { Reduction }
import ./units { Amount, Hours, HoursChange, Money, plus }

pub type Kind = operation | part | returned_part | materials | tax

pub data Line {
  kind: Kind,
  id: Text = "",  // of the operation or the part
  description: Text,
  hours: Hours = 0,
  amount: Amount,
  betterment: Amount = 0,  // the part of the amount that only the owner pays
  reductions: List<Reduction> = [],
  minimum: Bool = false,    // The amount was raised to the minimum charge.
  agreed: Bool = false,     // The operation's figures were negotiated.
  allowed: Amount? = none,  // the most that the insurer accepts, where there's a limit
} where betterment <= amount

pub type Bill {
  pub readonly lines: List<Line> = [],
  pub readonly total: Amount = 0,
  pub readonly betterment: Amount = 0,
  pub readonly not_covered: Amount = 0,
}
  claim @total.units == @lines.sum(line => line.amount.units)
  claim @betterment.units == @lines.sum(line => line.betterment.units)
  claim @betterment.units + @not_covered.units <= @total.units

internal fn Bill.new() -> Bill { Bill {} }

internal fn Bill.add(edit self, take line: Line) {
  claim if succeeds { @lines == old @lines + [old line] }

  @total = plus(@total, line.amount)
  @betterment += line.betterment
  @lines.push(line)
}

// Records how much of this bill is more than that of the covered repair.
internal fn Bill.cover_up_to(edit self, covered: Bill) {
  proved require covered.betterment == @betterment
  claim @is_covered_as(covered)

  @not_covered = @total - min(covered.total, @total)
}

// Whether this bill leaves just that much not covered, and has the covered repair's betterment.
pub spec fn Bill.is_covered_as(self, covered: Bill) -> Bool {
  @not_covered.units == max(@total.units - covered.total.units, 0)
    and @betterment == covered.betterment
}

pub type Action = added | changed | removed

// One line of a supplement. `line` is as it now stands, or as it last stood if it was removed.
pub data Difference { action: Action, hours: HoursChange, amount: Money, line: Line }

// Returns the lines that were added or changed, and then those that were removed.
pub fn differences(before: Bill, after: Bill) -> List<Difference> {
  // The lines explain every cent of the change in the total.
  claim result.sum(each => each.amount.units) == after.total.units - before.total.units

  // And each operation's share of it is listed under that operation.
  claim every id: Text {
    listed_for(result, id) == billed_for(after.lines, id) - billed_for(before.lines, id)
  }

  // No change is hidden. A line that isn't listed was there before, apart from why it's cut.
  claim every line in after.lines { line.is_known_from(before, result) }

  var found = List<Difference>(), unmatched = copy before.lines
  for done, line in after.lines {
    invariant found.sum(each => each.amount.units) - unmatched.sum(each => each.amount.units)
      == after.lines[..done].sum(each => each.amount.units) - before.total.units
    invariant every id: Text {
      listed_for(found, id) - billed_for(unmatched, id)
        == billed_for(after.lines[..done], id) - billed_for(before.lines, id)
    }

    invariant every each in unmatched { before.lines.has(each) }
    invariant every each in after.lines[..done] { each.is_known_from(before, found) }

    if unmatched.find_where(each => each.kind == line.kind and each.id == line.id) is some(at) {
      was = unmatched.remove(at)
      if was.shows_the_same_as(line) { continue }
      hours = line.hours - was.hours
      found.push(Difference { action: :changed, hours, amount: line.amount - was.amount, line })
    } else {
      found.push(Difference { action: :added, hours: line.hours, amount: line.amount, line })
    }
  }

  for done, line in unmatched {
    invariant every id: Text {
      listed_for(found, id) - billed_for(unmatched[done..], id)
        == billed_for(after.lines, id) - billed_for(before.lines, id)
    }

    found.push(Difference { action: :removed, hours: -line.hours, amount: -line.amount, line })
  }

  found
}

fn Line.shows_the_same_as(self, other: Line) -> Bool {
  (@description, @hours, @amount, @betterment)
      == (other.description, other.hours, other.amount, other.betterment)
    and (@minimum, @agreed, @allowed) == (other.minimum, other.agreed, other.allowed)
}

spec fn Line.is_known_from(self, before: Bill, listed: [Difference]) -> Bool {
  listed.any(each => each.line == self)
    or before.lines.any(was => Line { ..was, reductions: @reductions } == self)
}

pub spec fn is_for(line: Line, id: Str) -> Bool { line.kind is :operation and line.id == id }

// The cents that a bill's lines charge for one operation.
pub spec fn billed_for(lines: [Line], id: Str) -> Int {
  lines.sum(line => if is_for(line, id) { line.amount.units } else { 0 })
}

// The cents that a supplement's lines add for one operation, or take off.
pub spec fn listed_for(lines: [Difference], id: Str) -> Int {
  lines.sum(each => if is_for(each.line, id) { each.amount.units } else { 0 })
}
