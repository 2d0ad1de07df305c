// The parts on an estimate, and the fees for those that have to go back to the supplier.
import ./plan { Plan }
import ./units { Amount, Percent, percent_of }

pub data Part {
  id: Text,
  description: Text,
  price: Amount,
  operation: Text? = none,  // The part leaves the estimate if this operation does.
  betterment_percent: Percent = 0,  // the owner's share, for a new part that replaces a worn one
  restocking_percent: Percent? = none,  // in place of the usual fee, and 100 if it can't go back
}

pub data Return {
  id: Text,
  description: Text,
  fee: Amount,
  allowed: Amount? = none,  // how much of the fee is covered, if the part had a limit
}

// The most that the insurer accepts for a part. Leaving out the price lifts the limit.
pub data AllowedPart { id: Text, price: Amount? = none }

pub type PartsError =
  | already_on_estimate(Text)
  | not_on_estimate(Text)
  | operation_missing(Text)
  | answered_twice(Text)

pub PartsError is Shown {
  fn text(self) -> Text {
    match self {
      :already_on_estimate(id) => "part {id} is already on the estimate"
      :not_on_estimate(id) => "part {id} isn't on the estimate"
      :operation_missing(id) => "part {id} is for an operation that isn't on the estimate"
      :answered_twice(id) => "part {id} is in one list of the answer twice"
    }
  }
}

pub type Parts {
  pub readonly needed: Map<Text, Part> = Map(),
  pub readonly returns: List<Return> = [],  // oldest first
  pub readonly ordered: Set<Text> = Set(),
  pub readonly limits: Map<Text, Amount> = Map(),
  pub readonly restocking_percent: Percent,
}
  claim every id, part in @needed { part.id == id }

pub fn Parts.new(plan: Plan, approved: [Part], restocking_percent: Percent) -> Parts {
  claim succeeds
    == (approved.all_distinct(part => part.id) and every part in approved { is_wanted(plan, part) })
  claim if succeeds {
    result.needed.values() == approved and result.restocking_percent == restocking_percent
  }

  claim if succeeds {
    result.ordered.is_empty() and result.returns.is_empty() and result.limits.is_empty()
  }

  var parts = Parts { restocking_percent }
  for at, part in approved {
    invariant parts.needed.values() == approved[..at]

    parts.add(plan, part)
  }

  parts
}

// Returns the most that the insurer accepts for a part, if there's a limit.
pub fn Parts.allowed(self, plan: Plan, part: Part) -> Amount? {
  claim result == @allowance(plan, part)

  if part.operation is some(id) and plan.denies(id) { 0 } else { @limits.get(part.id) }
}

pub fn Parts.have_limits(self) -> Bool {
  not @limits.is_empty() or @returns.any(returned => returned.allowed is not none)
}

pub fn Part.covered_price(self, allowed: Amount?) -> Amount { min(@price, allowed else @price) }

// Returns the parts and the fees in the covered repair.
pub fn Parts.covered(self, plan: Plan) -> Parts {
  claim result.are_covered_of(self, plan)
  claim if not plan.has_denials() and not @have_limits() { identical(result, self) }

  var covered = copy self
  for _, edit part in covered.needed { part.price = part.covered_price(@allowed(plan, part)) }
  for edit returned in covered.returns { returned.fee = returned.allowed else returned.fee }
  covered
}

// Returns the parts after a change, given the plans before and after it. A part that leaves and is
// added back by the same change stays in the shop, so that it can move to another operation or
// take a new price without a fee.
pub fn Parts.revised(
  self,
  old_plan: Plan,
  plan: Plan,
  add: [Part],
  ordered: [Text],
  drop: [Text],
) -> Parts {
  proved require @orders_are_needed()
  claim if succeeds { result.follows(self, old_plan, plan, add, ordered, drop) }
  claim if succeeds {
    every id: Text {
      result.limits.get(id) == if result.needed.has(id) { @limits.get(id) } else { none }
    }
  }

  // A change is refused only if it names the wrong parts.
  claim succeeds == @is_valid_change(plan, add, ordered, drop)

  for id in drop {
    if not @needed.has(id) { fail PartsError.not_on_estimate(id) }
  }

  var next = copy self
  next.needed.retain((id, part) => not drop.has(id) and has_its_operation(plan, part))
  prove every id: Text {
    next.needed.get(id) == if @keeps(plan, drop, id) { @needed.get(id) } else { none }
  }

  for at, part in add {
    invariant every each in add[..at] { next.needed.get(each.id) == each }
    invariant every each in add[..at] { is_wanted(plan, each) and not @keeps(plan, drop, each.id) }
    invariant add[..at].all_distinct(each => each.id)
    invariant every id: Text {
      if not add[..at].any(each => each.id == id) {
        next.needed.get(id) == if @keeps(plan, drop, id) { @needed.get(id) } else { none }
      }
    }

    next.add(plan, part)
  }

  for at, id in ordered {
    invariant every each: Text {
      next.ordered.has(each) == (@ordered.has(each) or ordered[..at].has(each))
    }

    if not @needed.has(id) and not next.needed.has(id) { fail PartsError.not_on_estimate(id) }
    next.ordered.add(id)
  }

  for id, part in @needed {
    invariant every each: Text {
      next.ordered.has(each)
        == ((@ordered.has(each) or ordered.has(each))
          and (next.needed.has(each) or _rest.has(each)))
    }

    invariant next.has_charged_for(
      self,
      old_plan,
      @needed.values()[..@needed.size - _rest.size()]
        .filter(each => next.sends_back(self, ordered, each)),
    )

    if not next.needed.has(id) and next.ordered.swap_remove(id) {
      next.send_back(part, @allowed(old_plan, part))
    }
  }

  next.limits.retain((id, _) => next.needed.has(id))
  next
}

// Returns the parts with the insurer's answer, which comes after a change's additions and drops.
pub fn Parts.answered(take self, allow: [AllowedPart]) -> Parts {
  claim if succeeds {
    identical(result, Parts { ..old self, limits: result.limits })
  }

  claim if succeeds {
    every id: Text { result.limits.get(id) == (old self).limit_after(allow, id) }
  }

  // An answer is refused only if it names the wrong parts.
  claim succeeds
    == (allow.all_distinct(each => each.id)
      and every each in allow { (old self).needed.has(each.id) })

  for at, AllowedPart { id, price } in allow {
    if not @needed.has(id) { fail PartsError.not_on_estimate(id) }
    if allow[..at].any(each => each.id == id) { fail PartsError.answered_twice(id) }
    if price is some(limit) { @limits[id] = limit } else { @limits.swap_remove(id) }
  }

  self
}

pub spec fn Parts.limit_after(self, allow: [AllowedPart], id: Text) -> Amount? {
  if allow.first_where(each => each.id == id) is some(answer) {
    answer.price
  } else {
    @limits.get(id)
  }
}

pub spec fn Parts.orders_are_needed(self) -> Bool {
  every id in @ordered { @needed.has(id) }
}

// Whether these are the parts that a change to `before` should leave.
pub spec fn Parts.follows(
  self,
  before: Parts,
  old_plan: Plan,
  plan: Plan,
  add: [Part],
  ordered: [Text],
  drop: [Text],
) -> Bool {
  @restocking_percent == before.restocking_percent
    and @needs_just(before, plan, add, drop)
    and (every id: Text {
      @ordered.has(id) == (@needed.has(id) and (before.ordered.has(id) or ordered.has(id)))
    })
    and @has_charged_for(
      before,
      old_plan,
      before.needed.values().filter(part => @sends_back(before, ordered, part)),
    )
}

spec fn Parts.needs_just(self, before: Parts, plan: Plan, add: [Part], drop: [Text]) -> Bool {
  (every part in add { @needed.get(part.id) == part }) and every id: Text {
    if not add.any(part => part.id == id) {
      @needed.get(id) == if before.keeps(plan, drop, id) { before.needed.get(id) } else { none }
    }
  }
}

spec fn Parts.sends_back(self, before: Parts, ordered: [Text], part: Part) -> Bool {
  not @needed.has(part.id) and (before.ordered.has(part.id) or ordered.has(part.id))
}

// Whether the returns are those of `before`, and then one for each of these parts.
spec fn Parts.has_charged_for(self, before: Parts, old_plan: Plan, sent_back: [Part]) -> Bool {
  before.returns.is_prefix_of(@returns)
    and @returns.size == before.returns.size + sent_back.size
    and every at, part in sent_back {
      @returns[before.returns.size + at].is_for(
        part,
        before.restocking_percent,
        before.allowance(old_plan, part),
      )
    }
}

spec fn Return.is_for(self, part: Part, usual: Percent, allowed: Amount?) -> Bool {
  percent = part.restocking_percent else usual
  @id == part.id
    and @description == part.description
    and @fee.units == (part.price.units * percent.units + 500_000) / 1_000_000
    and @fee <= part.price
    and (@allowed is none) == (allowed is none)
    and if @allowed is some(covered) {
      covered.units == (covered_cents(part, allowed) * percent.units + 500_000) / 1_000_000
    }
}

// What `allowed` should return, worked out apart from it.
pub spec fn Parts.allowance(self, plan: Plan, part: Part) -> Amount? {
  if any task in plan.tasks { task.is_denied and part.operation == task.operation.id } { return 0 }
  @limits.get(part.id)
}

pub spec fn covered_cents(part: Part, allowed: Amount?) -> Int {
  if allowed is some(limit) and limit < part.price { limit.units } else { part.price.units }
}

// Whether these are the parts and the fees of `whole`, each at what's covered of it.
pub spec fn Parts.are_covered_of(self, whole: Parts, plan: Plan) -> Bool {
  identical(@limits, whole.limits)
    and @needed.size == whole.needed.size
    and (every at, part in whole.needed.values() {
      covered = @needed.values()[at]
      covered == Part { ..part, price: covered.price }
        and covered.price.units == covered_cents(part, whole.allowance(plan, part))
    })
    and @returns.size == whole.returns.size
    and every at, returned in whole.returns {
      @returns[at] == Return { ..returned, fee: returned.allowed else returned.fee }
    }
}

// Whether a change names only the right parts, so that it isn't refused.
pub spec fn Parts.is_valid_change(
  self,
  plan: Plan,
  add: [Part],
  ordered: [Text],
  drop: [Text],
) -> Bool {
  (every id in drop { @needed.has(id) })
    and add.all_distinct(part => part.id)
    and (every part in add { is_wanted(plan, part) and not @keeps(plan, drop, part.id) })
    and every id in ordered { @needed.has(id) or add.any(part => part.id == id) }
}

// Whether an answer names only parts that its change leaves on the estimate, and each once.
pub spec fn Parts.is_valid_answer(
  self,
  plan: Plan,
  add: [Part],
  drop: [Text],
  allow: [AllowedPart],
) -> Bool {
  allow.all_distinct(each => each.id) and every each in allow {
    @keeps(plan, drop, each.id) or add.any(part => part.id == each.id)
  }
}

spec fn Parts.keeps(self, plan: Plan, drop: [Text], id: Text) -> Bool {
  @needed.get(id) is some(part) and not drop.has(id) and is_wanted(plan, part)
}

spec fn is_wanted(plan: Plan, part: Part) -> Bool { part.operation is not some(id) or plan.has(id) }

fn Parts.add(edit self, plan: Plan, part: Part) {
  if @needed.has(part.id) { fail PartsError.already_on_estimate(part.id) }
  if not has_its_operation(plan, part) { fail PartsError.operation_missing(part.id) }
  @needed[part.id] = part
}

fn Parts.send_back(edit self, part: Part, allowed: Amount?) {
  percent = part.restocking_percent else @restocking_percent
  @returns.push(Return {
    id: part.id,
    description: part.description,
    fee: percent_of(part.price, percent),
    allowed: allowed.map(limit => percent_of(part.covered_price(limit), percent)),
  })
}

fn has_its_operation(plan: Plan, part: Part) -> Bool { plan.has(part.operation else return true) }
