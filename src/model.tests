// Compares whole repairs with a plain model, which works in cents and tenths of an hour. The model
// decides what's included when it's added, where the library works that out afresh each time.
import ./coverage { Policy }
import ./parts { Part }
import ./repair { Change, Estimate, Repair }
import ./samples { front_end_tables, shop_rates }
import ./units { Money, Percent }

table Work | id: Str        | tenths: Int | cents_per_tenth: Int {
  grille   | "grille"       | 3           | 600
  bumper   | "bumper"       | 12          | 600
  support  | "support"      | 60          | 600
  apron    | "apron"        | 40          | 800
  hood     | "paint-hood"   | 30          | 650
  fender   | "paint-fender" | 20          | 650
}

const inclusions: List<(Work, Work)> = [
  (:bumper, :grille),
  (:support, :bumper),
  (:support, :grille),
]

table Item | cents: Int | betterment_percent: Int {
  cover    | 320_10     | 0
  battery  | 149_99     | 40
  engine   | 1100_00    | 5
}

// A change is each run of steps up to a `submit`. A step that couldn't happen is left out.
type Step = add(Work) | finish(Work) | drop(Work) | need(Item) | order(Item) | cancel(Item) | submit

data Shop {
  work: List<Work> = [],  // oldest first
  finished: List<Work> = [],
  finished_before: List<(Work, Work)> = [],  // The first was finished before the second was added.
  items: List<Item> = [],
  ordered: List<Item> = [],
  fees: Int = 0,
}

fn percent(cents: Int, rate: Int) -> Int { (cents * rate + 50) / 100 }

fn Shop.tenths(self, work: Work) -> Int {
  for outer in @work {
    if inclusions.has((outer, work)) and not @finished_before.has((work, outer)) { return 0 }
  }

  earlier = @work[..@work.find(work) else panic("it's on the estimate")]
  match work {
    :support if earlier.has(:apron) => work.tenths - 10
    :apron if earlier.has(:support) => work.tenths - 10
    :hood if earlier.has(:fender) and not @finished_before.has((:fender, :hood)) => work.tenths - 4
    :fender if earlier.has(:hood) and not @finished_before.has((:hood, :fender)) => work.tenths - 4
    else => work.tenths
  }
}

fn Shop.total(self) -> Int {
  labor = @work.sum(work => @tenths(work) * work.cents_per_tenth)
  materials = @work.sum(work => if work is :hood | :fender { @tenths(work) * 400 } else { 0 })
  goods = materials + @items.sum(item => item.cents)
  labor + goods + (goods * 825 + 5000) / 10_000 + @fees
}

fn Shop.owner(self) -> Int {
  betterment = @items.sum(item => percent(item.cents, item.betterment_percent))
  min(@total(), betterment + 500_00)
}

fn Shop.finish(edit self, work: Work, edit change: Change) {
  if not @work.has(work) { return }
  @finished.push_unique(work)
  change.done.push(work.id)
}

fn Shop.order(edit self, item: Item, edit change: Change) {
  if not @items.has(item) { return }
  @ordered.push_unique(item)
  change.ordered.push(item.name)
}

fn Shop.add(edit self, work: Work, edit change: Change) {
  if @work.has(work) { return }
  @work.push(work)
  for done in @finished { @finished_before.push((done, work)) }
  change.add_operations.push(work.id)
}

fn Shop.drop(edit self, work: Work, edit change: Change) {
  if not @work.has(work) or @finished.has(work) { return }
  @work.retain(each => each != work)
  @finished_before.retain(((_, added)) => added != work)
  change.drop_operations.push(work.id)
}

fn Shop.need(edit self, item: Item, edit change: Change) {
  if @items.has(item) { return }
  @items.push(item)
  change.add_parts.push(Part {
    id: item.name,
    description: item.name,
    price: Money.units(item.cents),
    betterment_percent: Percent.units(item.betterment_percent * 1000),
  })
}

fn Shop.cancel(edit self, item: Item, edit change: Change) {
  if not @items.has(item) or change.add_parts.any(part => part.id == item.name) { return }
  @items.retain(each => each != item)
  if @ordered.has(item) { @fees += percent(item.cents, 15) }
  @ordered.retain(each => each != item)
  change.drop_parts.push(item.name)
}

// Takes what was already done first, then what was found, and then what's no longer needed.
fn Shop.make_change(edit self, steps: [Step]) -> Change {
  var change = Change {}
  for step in steps {
    if step is :finish(work) { @finish(work, edit change) }
    if step is :order(item) { @order(item, edit change) }
  }

  for step in steps {
    if step is :add(work) { @add(work, edit change) }
    if step is :need(item) { @need(item, edit change) }
  }

  for step in steps {
    if step is :drop(work) { @drop(work, edit change) }
    if step is :cancel(item) { @cancel(item, edit change) }
  }

  change
}

test "each supplement, and who pays it, agrees with the model" (steps: List<Step>) {
  policy = Policy { deductible: 500, vehicle_value: 2400, total_loss_percent: 75 }
  var repair = Repair(front_end_tables(), shop_rates, policy, Estimate { total: 0 })
  var shop = Shop {}
  for run in steps.split_where(step => step is :submit) {
    before = copy shop
    supplement = repair.revise(shop.make_change(run))
    total = shop.total() - before.total()
    owner = shop.owner() - before.owner()
    expect supplement.split.total.units == total
    expect supplement.split.owner.units == owner
    expect supplement.split.insurer.units == total - owner
    expect (supplement.to_date.total_loss is not none) == (shop.total() >= 1800_00)
  }
}
