// Compares whole repairs with a plain model, which works in cents and tenths of an hour. The model
// decides what's included when it's added, where the library works that out afresh each time.
import random
import ./bill { Kind }
import ./coverage { Policy }
import ./parts { AllowedPart, Part }
import ./plan { AgreedOperation }
import ./pricing { Rates }
import ./repair { ApprovedOperation, Change, Estimate, Repair }
import ./samples { front_end, shop_rates }
import ./tables { Listing, Tables }
import ./units { Hours, Money, Percent }

// These are in the order of the tables.
table Work | id: Str        | tenths: Int | cents_per_tenth: Int {
  grille   | "grille"       | 3           | 600
  bumper   | "bumper"       | 12          | 600
  support  | "support"      | 60          | 600
  apron    | "apron"        | 40          | 800
  hood     | "paint-hood"   | 30          | 650
  fender   | "paint-fender" | 20          | 650
  door     | "paint-door"   | 25          | 650
}

const inclusions: List<(Work, Work)> = [
  (:bumper, :grille),
  (:support, :bumper),
  (:support, :grille),
]

const panels: List<Work> = [:hood, :fender, :door]  // The fender touches the other two.

table Item | cents: Int | betterment_percent: Int | work: Work? | fee_percent: Int? {
  cover    | 320_10     | 0                       | :bumper     | none
  rail     | 210_55     | 0                       | :apron      | 100
  battery  | 149_99     | 40                      | none        | none
  engine   | 1100_00    | 5                       | none        | 25
}

// A change is each run of steps up to a `submit`. A step that couldn't happen is left out.
type Step =
  | add(Work)
  | add_finished(Work)
  | finish(Work)
  | drop(Work)
  | need(Item)
  | order(Item)
  | reprice(Item)
  | cancel(Item)
  | agree(Work, u8, u16)  // in tenths and cents
  | deny(Work)
  | cover(Work)
  | allow(Item, u16?)  // in cents
  | submit

// What the insurer approved, whose figures have nothing to do with the tables.
data ApprovedWork { work: Work, tenths: u8, cents: u16, agreed: Bool }
data Approval { work: List<ApprovedWork>, items: List<Item>, materials: u16, tax: u16 }

// The tenths of an hour and the cents on each line. A part's return fees count as one line.
type Ledger { lines: Map<(Kind, Text), (Int, Int)> = Map() }

fn Ledger.post(edit self, kind: Kind, id: Str, tenths: Int, cents: Int) {
  (had_tenths, had_cents) = @lines.get((kind, copy id)) else (0, 0)
  @lines[(kind, copy id)] = (had_tenths + tenths, had_cents + cents)
  @lines.retain((_, figures) => figures != (0, 0))
}

fn Ledger.total(self) -> Int { @lines.values().sum(((_, cents)) => cents) }

data Shop {
  saving: Int,
  minimum: Int = 0,       // in cents
  work: List<Work> = [],  // oldest first
  finished: List<Work> = [],
  finished_before: List<(Work, Work)> = [],  // The first was finished before the second was added.
  free: List<Work> = [],                     // finished while included, and included ever since
  agreed: Map<Work, (Int, Int)> = Map(),     // in tenths and cents
  denied: List<Work> = [],
  prices: Map<Item, Int> = Map(),
  limits: Map<Item, Int> = Map(),
  ordered: List<Item> = [],
  fees: List<(Item, Int)> = [],
  covered_fees: List<(Item, Int)> = [],
  covered_before: Map<Item, Int> = Map(),  // of each price, before the change that's being made
}

fn percent(cents: Int, rate: Int) -> Int { (cents * rate + 50) / 100 }

fn Shop.are_painted_together(self, a: Work, b: Work) -> Bool {
  @work.has(a)
    and @work.has(b)
    and not @finished_before.has((a, b))
    and not @finished_before.has((b, a))
}

fn Shop.are_in_one_run(self, a: Work, b: Work) -> Bool {
  panels.has(a)
    and panels.has(b)
    and @are_painted_together(a, b)
    and [a, b].all(panel => panel is :fender or @are_painted_together(panel, :fender))
}

fn Shop.is_included(self, work: Work) -> Bool {
  @work.any(outer => {
    inclusions.has((outer, work)) and (@free.has(work) or not @finished_before.has((work, outer)))
  })
}

fn Shop.is_raised(self, work: Work) -> Bool {
  not @is_included(work)
    and not @agreed.has(work)
    and @usual_tenths(work) * work.cents_per_tenth < @minimum
}

// Returns the tenths of an hour and the cents that a line is paid.
fn Shop.pay(self, work: Work) -> (Int, Int) {
  if @is_included(work) { return (0, 0) }
  tenths = @usual_tenths(work)
  @agreed.get(work) else (tenths, max(tenths * work.cents_per_tenth, @minimum))
}

fn Shop.usual_tenths(self, work: Work) -> Int {
  earlier = @work[..@work.find(work) else panic("it's on the estimate")]
  match work {
    :support if earlier.has(:apron) => work.tenths - 10
    :apron if earlier.has(:support) => work.tenths - 10
    _ if earlier.any(other => @are_in_one_run(work, other)) => work.tenths - @saving
    else => work.tenths
  }
}

fn Shop.ledger(self) -> Ledger {
  var ledger = Ledger {}
  for work in @work {
    (tenths, cents) = @pay(work)
    ledger.post(:operation, work.id, tenths, cents)
  }

  for item, cents in @prices { ledger.post(:part, item.name, 0, cents) }
  for (item, cents) in @fees { ledger.post(:returned_part, item.name, 0, cents) }
  materials = @work.sum(work => if panels.has(work) { @pay(work).0 * 400 } else { 0 })
  ledger.post(:materials, "", 0, materials)
  ledger.post(:tax, "", 0, ((materials + @prices.values().sum()) * 825 + 5000) / 10_000)
  ledger
}

// Returns the job that the insurer accepts.
fn Shop.covered(self) -> Shop {
  var covered = copy self
  covered.work.retain(work => not @denied.has(work))
  covered.fees = @covered_fees
  for item, edit cents in covered.prices {
    if @limits.get(item) is some(limit) { cents = min(cents, limit) }
    if item.work is some(work) and @denied.has(work) { cents = 0 }
  }

  covered
}

fn Shop.not_covered(self) -> Int { max(@ledger().total() - @covered().ledger().total(), 0) }

fn Shop.owner(self, total: Int, not_covered: Int) -> Int {
  betterment = @covered().prices.map((item, cents) => percent(cents, item.betterment_percent)).sum()
  min(total, not_covered + betterment + 500_00)
}

fn Shop.has_work_for(self, item: Item) -> Bool { @work.has(item.work else return true) }

fn Shop.finish(edit self, work: Work, edit change: Change) {
  if not @work.has(work) { return }
  @finished.push_unique(work)
  change.done.push(work.id)
}

fn Shop.add(edit self, work: Work, already_finished: [Work], edit change: Change) {
  if @work.has(work) { return }
  @work.push(work)
  for done in already_finished { @finished_before.push((done, work)) }
  change.add_operations.push(work.id)
}

fn Shop.drop(edit self, work: Work, edit change: Change) {
  if not @work.has(work) or @finished.has(work) { return }
  @work.retain(each => each != work)
  @finished_before.retain(((_, added)) => added != work)
  @agreed.swap_remove(work)
  @denied.retain(each => each != work)
  change.drop_operations.push(work.id)
}

fn Shop.need(edit self, item: Item, cents: Int, edit change: Change) {
  if @prices.has(item) or not @has_work_for(item) { return }
  @prices[item] = cents
  change.add_parts.push(Part {
    id: item.name,
    description: item.name,
    price: Money.units(cents),
    operation: item.work.map(work => copy work.id),
    betterment_percent: Percent.units(item.betterment_percent * 10_000),
    restocking_percent: item.fee_percent.map(fee => Percent.units(fee * 10_000)),
  })
}

fn Shop.order(edit self, item: Item, edit change: Change) {
  if not @prices.has(item) { return }
  @ordered.push_unique(item)
  change.ordered.push(item.name)
}

// Whether a part was on the estimate before this change, and still is.
fn Shop.can_drop(self, item: Item, change: Change) -> Bool {
  @prices.has(item) and not change.add_parts.any(part => part.id == item.name)
}

fn Shop.reprice(edit self, item: Item, edit change: Change) {
  if not @can_drop(item, change) { return }
  cents = @prices.swap_remove(item) else panic("it's on the estimate")
  change.drop_parts.push(item.name)
  @need(item, cents + 10_01, edit change)
}

fn Shop.cancel(edit self, item: Item, edit change: Change) {
  if not @can_drop(item, change) { return }
  @send_back(item)
  change.drop_parts.push(item.name)
}

fn Shop.send_back(edit self, item: Item) {
  cents = @prices.swap_remove(item) else return
  if @ordered.has(item) {
    rate = item.fee_percent else 15
    @fees.push((item, percent(cents, rate)))
    @covered_fees.push((item, percent(@covered_before[item], rate)))
  }

  @ordered.retain(each => each != item)
  @limits.swap_remove(item)
}

// Takes what was already done first, then what was found, and then what's no longer needed. New
// work goes in the tables' order.
fn Shop.change_work(edit self, steps: [Step], edit change: Change) {
  finished_earlier = copy @finished
  for work in Work.all {
    if steps.has(:add_finished(work)) { @add(work, finished_earlier, edit change) }
  }

  for step in steps {
    if step is :add_finished(work) | :finish(work) { @finish(work, edit change) }
  }

  for work in Work.all {
    if steps.has(:add(work)) { @add(work, @finished, edit change) }
  }

  @free = @finished.filter(work => @is_included(work))
  for step in steps {
    if step is :drop(work) { @drop(work, edit change) }
  }

  @free = @free.filter(work => @is_included(work))
}

fn Shop.agree(edit self, work: Work, tenths: Int, cents: Int, edit change: Change) {
  if not @work.has(work) or change.agree.any(each => each.id == work.id) { return }
  @agreed[work] = (tenths, cents)
  hours = Hours.units(tenths * 10)
  change.agree.push(AgreedOperation { id: work.id, hours, amount: Money.units(cents) })
}

fn Shop.can_answer(self, work: Work, change: Change) -> Bool {
  @work.has(work) and not (change.deny_operations + change.cover_operations).has(work.id)
}

fn Shop.deny(edit self, work: Work, edit change: Change) {
  if not @can_answer(work, change) { return }
  @denied.push_unique(work)
  change.deny_operations.push(work.id)
}

fn Shop.cover(edit self, work: Work, edit change: Change) {
  if not @can_answer(work, change) { return }
  @denied.retain(each => each != work)
  change.cover_operations.push(work.id)
}

fn Shop.allow(edit self, item: Item, cents: u16?, edit change: Change) {
  if not @prices.has(item) or change.allow_parts.any(each => each.id == item.name) { return }
  if cents is some(limit) { @limits[item] = limit } else { @limits.swap_remove(item) }
  change.allow_parts.push(AllowedPart {
    id: item.name,
    price: cents.map(limit => Money.units(limit)),
  })
}

fn Shop.make_change(edit self, steps: [Step]) -> Change {
  var change = Change {}
  @covered_before = @covered().prices
  @change_work(steps, edit change)
  for step in steps {
    if step is :need(item) { @need(item, item.cents, edit change) }
  }

  for step in steps {
    if step is :order(item) { @order(item, edit change) }
  }

  for item in Item.all {
    if not @has_work_for(item) { @send_back(item) }
  }

  for step in steps {
    if step is :reprice(item) { @reprice(item, edit change) }
    if step is :cancel(item) { @cancel(item, edit change) }
  }

  for step in steps {
    if step is :agree(work, tenths, cents) { @agree(work, tenths, cents, edit change) }
    if step is :deny(work) { @deny(work, edit change) }
    if step is :cover(work) { @cover(work, edit change) }
    if step is :allow(item, cents) { @allow(item, cents, edit change) }
  }

  change
}

// Returns the estimate to open the repair with, and its lines.
fn Shop.approve(edit self, approval: Approval) -> (Estimate, Ledger) {
  var ledger = Ledger {}, operations = List<ApprovedOperation>(), listed = Change {}
  for ApprovedWork { work, tenths, cents, agreed } in approval.work {
    if @work.has(work) { continue }
    @work.push(work)
    if agreed { @agreed[work] = (Int(tenths), Int(cents)) }
    ledger.post(:operation, work.id, tenths, cents)
    hours = Hours.units(Int(tenths) * 10)
    operations.push(ApprovedOperation { id: work.id, hours, amount: Money.units(cents), agreed })
  }

  for item in approval.items { @need(item, item.cents, edit listed) }
  for item, cents in @prices { ledger.post(:part, item.name, 0, cents) }
  ledger.post(:materials, "", 0, approval.materials)
  ledger.post(:tax, "", 0, approval.tax)
  estimate = Estimate {
    operations,
    parts: listed.add_parts,
    materials: Money.units(approval.materials),
    tax: Money.units(approval.tax),
    total: Money.units(ledger.total()),
  }

  (estimate, ledger)
}

const policy = Policy { deductible: 500, vehicle_value: 2400, total_loss_percent: 75 }

// Returns the same change, with each list of operations or answers in some other order.
fn shuffled(take change: Change, edit rng: random.Rng) -> Change {
  rng.shuffle(edit change.add_operations)
  rng.shuffle(edit change.done)
  rng.shuffle(edit change.drop_operations)
  rng.shuffle(edit change.agree)
  rng.shuffle(edit change.deny_operations)
  rng.shuffle(edit change.cover_operations)
  rng.shuffle(edit change.allow_parts)
  change
}

type Saving = Int where 0 <= it <= 20  // in tenths, up to the whole time of the smallest panel

test "each supplement, and who pays it, agrees with the model" (
  saving: Saving,
  minimum: u16,
  approval: Approval,
  steps: List<Step>,
) {
  var shop = Shop { saving, minimum }
  (estimate, approved) = shop.approve(approval)
  tables = Tables(Listing { ..front_end(), neighbor_saving: Hours.units(saving * 10) })
  rates = Rates { ..shop_rates, minimum_charge: Money.units(minimum) }
  var repair = Repair(tables, rates, policy, estimate)

  // This is what a reader knows, who has only the approved lines and those of the supplements.
  var ledger = Ledger {}
  for line in repair.approved.lines {
    ledger.post(line.kind, line.id, line.hours.units / 10, line.amount.units)
  }

  expect ledger == approved
  expect repair.original.split.owner.units == shop.owner(approved.total(), 0)

  var not_covered = 0
  for run in steps.split_where(step => step is :submit) {
    total_before = ledger.total()
    owner_before = shop.owner(total_before, not_covered)
    supplement = repair.revise(shop.make_change(run))
    for each in supplement.lines {
      ledger.post(each.line.kind, each.line.id, each.hours.units / 10, each.amount.units)
    }

    expect ledger == shop.ledger()
    expect repair.current.lines.filter(line => line.minimum).map(line => line.id)
      == shop.work.filter(work => shop.is_raised(work)).map(work => copy work.id)
    not_covered += supplement.split.not_covered.units
    expect not_covered == shop.not_covered()
    total = ledger.total() - total_before
    owner = shop.owner(ledger.total(), not_covered) - owner_before
    expect supplement.split.total.units == total
    expect supplement.split.owner.units == owner
    expect supplement.split.insurer.units == total - owner
    expect (supplement.to_date.total_loss is not none) == (ledger.total() >= 1800_00)
  }
}

test "the order in which a change lists its operations never changes a bill" (
  approval: Approval,
  steps: List<Step>,
  seed: u64,
) {
  var shop = Shop { saving: 4 }, rng = random.new(seed)
  (estimate, _) = shop.approve(approval)
  var repair = Repair(Tables(front_end()), shop_rates, policy, estimate), twin = copy repair
  for run in steps.split_where(step => step is :submit) {
    change = shop.make_change(run)
    expect twin.revise(shuffled(change, edit rng)) == repair.revise(change)
    expect twin.current == repair.current
  }
}
