// The parts on an estimate, and the fees for those that have to go back to the supplier.
import ./plan { Plan }
import ./units { Amount, Percent, percent_of }

pub data Part {
  id: Text,
  description: Text,
  price: Amount,
  operation: Text? = none,  // The part leaves the estimate if this operation does.
  betterment_percent: Percent = 0,  // the owner's share, for a new part that replaces a worn one
  restocking_percent: Percent? = none,  // in place of the usual fee, and 100 if it can't go back
}

pub data Return { id: Text, description: Text, fee: Amount }

pub type PartsError = already_on_estimate(Text) | not_on_estimate(Text) | operation_missing(Text)

pub PartsError is Shown {
  fn text(self) -> Text {
    match self {
      :already_on_estimate(id) => "part {id} is already on the estimate"
      :not_on_estimate(id) => "part {id} isn't on the estimate"
      :operation_missing(id) => "part {id} is for an operation that isn't on the estimate"
    }
  }
}

pub type Parts {
  pub readonly needed: Map<Text, Part> = Map(),
  pub readonly returns: List<Return> = [],  // oldest first
  ordered: Set<Text> = Set(),
  restocking_percent: Percent,
}

pub fn Parts.new(plan: Plan, approved: [Part], restocking_percent: Percent) -> Parts {
  var parts = Parts { restocking_percent }
  for part in approved { parts.add(plan, part) }
  parts
}

// Returns the parts after a change, given the plan after that change. A part that leaves and is
// added back by the same change stays in the shop, so that it can move to another operation or
// take a new price without a fee.
pub fn Parts.revised(self, plan: Plan, add: [Part], ordered: [Text], drop: [Text]) -> Parts {
  for id in drop {
    if not @needed.has(id) { fail PartsError.not_on_estimate(id) }
  }

  var next = copy self
  next.needed.retain((id, part) => not drop.has(id) and has_its_operation(plan, part))
  for part in add { next.add(plan, part) }

  for id in ordered {
    if not @needed.has(id) and not next.needed.has(id) { fail PartsError.not_on_estimate(id) }
    next.ordered.add(id)
  }

  for id, part in @needed {
    if not next.needed.has(id) and next.ordered.swap_remove(id) { next.send_back(part) }
  }

  next
}

fn Parts.add(edit self, plan: Plan, part: Part) {
  if @needed.has(part.id) { fail PartsError.already_on_estimate(part.id) }
  if not has_its_operation(plan, part) { fail PartsError.operation_missing(part.id) }
  @needed[part.id] = part
}

fn Parts.send_back(edit self, part: Part) {
  fee = percent_of(part.price, part.restocking_percent else @restocking_percent)
  @returns.push(Return { id: part.id, description: part.description, fee })
}

fn has_its_operation(plan: Plan, part: Part) -> Bool { plan.has(part.operation else return true) }
