// A whole repair as one JSON document, and its results as another.
import json { Json }
import supplements {
  Change, Estimate, Line, Listing, Policy, Rates, Repair, Standing, Supplement, Tables,
}

data Job is Json {
  tables: Listing,
  rates: Rates,
  policy: Policy,
  estimate: Estimate,
  changes: List<Change> = [],  // oldest first
}

// Says which part of a job was refused, and why.
pub data Refusal { message: Text }

// Returns the repair after all of the job's changes. An unknown field is refused, since a
// misspelled "includes" or "done" would otherwise change the bill without a word.
pub fn run(source: [u8]) -> Repair {
  job = json.decode_strict<Job>(source) catch e { fail Refusal { message: "{e}" } }
  tables = Tables(job.tables) catch e { fail Refusal { message: "tables: {e}" } }
  var repair = Repair(tables, job.rates, job.policy, job.estimate) catch e {
    fail Refusal { message: "estimate: {e}" }
  }

  for at, change in job.changes {
    _ = repair.revise(change) catch e { fail Refusal { message: "change {at + 1}: {e}" } }
  }

  repair
}

data Results is Json {
  original: Standing,
  supplements: List<Supplement>,
  lines: List<Line>,  // of the estimate as it now stands
}

pub fn results_as_json(repair: Repair) -> Text {
  results = Results {
    original: repair.original,
    supplements: repair.supplements,
    lines: repair.current.lines,
  }

  json.pretty(json.encode(results)) + "\n"
}
