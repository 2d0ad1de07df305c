// Builds jobs and reads their results. Each goes the whole way, from its JSON to the report.
import json { Json }
import supplements { ApprovedOperation, Change, Estimate, Listing, Money, Policy, Rates, Repair }
import /src/supplement/job
import /src/supplement/report
import /src/supplement/samples { example_job }

pub data Job is Json {
  tables: Listing,
  rates: Rates,
  policy: Policy,
  estimate: Estimate,
  changes: List<Change> = [],
}

pub fn example() -> Job { json.decode_strict<Job>(example_job) }

// Returns the example without its changes. Bumper, lamp and paint-hood are approved, for 859.90.
pub fn example_estimate() -> Job { Job { ..example(), changes: [] } }

// Returns a job with the example's tables, rates and policy, in which just this was approved.
pub fn approving(operations: List<ApprovedOperation>, materials: Money = 0, tax: Money = 0) -> Job {
  total = operations.sum(each => each.amount) + materials + tax
  Job { ..example_estimate(), estimate: Estimate { operations, materials, tax, total } }
}

pub fn Job.then(take self, change: Change) -> Job {
  @changes.push(change)
  self
}

pub fn Job.source(self) -> Text { json.encode(self) }

pub fn Job.repair(self) -> Repair { job.run(@source()) }

pub fn Job.report(self) -> Text { report.text(@repair()) }

// Returns why a job is refused, or else "accepted".
pub fn refusal_of(source: Str) -> Text {
  _ = job.run(source) catch refusal { return refusal.message }
  "accepted"
}

pub fn Job.refusal(self) -> Text { refusal_of(@source()) }

// Returns the lines that each supplement prints, without their padding, and then its total.
pub fn Job.printed(self) -> List<List<Text>> {
  var supplements = List<List<Text>>(), rows = List<Text>()
  for line in @report().lines() {
    match line.words().list() {
      ["added" | "changed" | "removed" | "No", ..] => rows.push(line.words().list().join(" "))
      ["Supplement", total, ..] => supplements.push(replace(edit rows, []) + ["total {total}"])
      else => {}
    }
  }

  supplements
}

pub fn Job.totals_to_date(self) -> List<Money> {
  @repair().supplements.map(each => each.to_date.split.total)
}
