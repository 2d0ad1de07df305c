// Builds jobs and reads their results. Each goes the whole way, from its JSON to the report.
import json { Json }
import supplements {
  ApprovedOperation, Change, Estimate, Hours, Listing, Money, Policy, Rates, Repair,
}
import /src/samples { bumper_estimate, cheap_car, front_end, shop_rates }
import /src/supplement/job
import /src/supplement/report

pub const example_job: Str = embed "../../../examples/front-end.json"
pub const example_report: Str = embed "../../../examples/front-end.txt"

pub data Job is Json {
  tables: Listing,
  rates: Rates,
  policy: Policy,
  estimate: Estimate,
  changes: List<Change> = [],
}

pub fn example() -> Job { json.decode_strict<Job>(example_job) }

// Returns the example without its changes. Bumper, lamp and paint-hood are approved, for 859.90.
pub fn example_estimate() -> Job { Job { ..example(), changes: [] } }

// Returns a job with the example's tables, rates and policy, in which just this was approved.
pub fn approving(operations: List<ApprovedOperation>, materials: Money = 0, tax: Money = 0) -> Job {
  total = operations.sum(each => each.amount) + materials + tax
  Job { ..example_estimate(), estimate: Estimate { operations, materials, tax, total } }
}

// Returns a job with the tables in src/samples.tests, where each description is just the id. The
// bumper and its cover are approved, for 288.50.
pub fn bumper_job() -> Job {
  Job { tables: front_end(), rates: shop_rates, policy: cheap_car, estimate: bumper_estimate }
}

pub fn Job.then(take self, change: Change) -> Job {
  @changes.push(change)
  self
}

pub fn Job.source(self) -> Text { json.encode(self) }

pub fn Job.repair(self) -> Repair { job.run(@source()) }

pub fn Job.report(self) -> Text { report.text(@repair()) }

// Returns a job's JSON with some of its text replaced, for what a record can't say.
pub fn edited(source: Str, from: Str, to: Str) -> Text {
  expect source.contains(from)
  source.replace(from, to)
}

// Returns why a job is refused, or else "accepted".
pub fn refusal_of(source: Str) -> Text {
  _ = job.run(source) catch refusal { return refusal.message }
  "accepted"
}

pub fn Job.refusal(self) -> Text { refusal_of(@source()) }

// Returns the lines that each supplement prints, without their padding, and then its total.
pub fn Job.printed(self) -> List<List<Text>> {
  var supplements = List<List<Text>>(), rows = List<Text>()
  for line in @report().lines() {
    match line.words().list() {
      ["added" | "changed" | "removed" | "No", ..] => rows.push(line.words().list().join(" "))
      ["Supplement", total, ..] => supplements.push(replace(edit rows, []) + ["total {total}"])
      else => {}
    }
  }

  supplements
}

// Returns each supplement's two rows of shares, without their padding. Their columns are the total,
// the insurer, the owner, the deductible, the betterment, and perhaps what's not covered.
pub fn Job.shares(self) -> List<Text> {
  @report()
    .lines()
    .filter(line => line.starts_with("Supplement") or line.starts_with("To date"))
    .map(line => line.words().list().join(" "))
}

// Returns the description and the amount of each supplement's lines.
pub fn Job.amounts(self) -> List<List<Text>> {
  @repair().supplements.map(supplement => {
    supplement.lines.map(each => "{each.line.description} {each.amount}")
  })
}

pub fn Job.totals_to_date(self) -> List<Money> {
  @repair().supplements.map(each => each.to_date.split.total)
}

// Returns the hours and the amount of a line on the estimate as it now stands.
pub fn Job.line_for(self, id: Str) -> (Hours, Money) {
  lines = @repair().current.lines
  line = lines.first_where(each => each.id == id) else panic("it's on the estimate")
  (line.hours, line.amount)
}
