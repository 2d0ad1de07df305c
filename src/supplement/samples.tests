pub const example_job: Str = embed "../../examples/front-end.json"

// Returns a job with the example's tables, rates and policy. `rest` has its other fields.
pub fn job_with(rest: Str) -> Text {
  (shop, _) = example_job.cut_text(`"estimate"`)
  "{shop}{rest}}"
}
