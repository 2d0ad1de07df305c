// Whole jobs that were worked by hand, from the JSON to the printed report.
import ./job
import ./report
import ./samples { example_job, job_with }

// Returns the lines that each supplement prints, without their padding, and then its total.
fn printed(source: Str) -> List<List<Text>> {
  var supplements = List<List<Text>>(), rows = List<Text>()
  for line in report.text(job.run(source)).lines() {
    match line.words().list() {
      ["added" | "changed" | "removed" | "No", ..] => rows.push(line.words().list().join(" "))
      ["Supplement", total, ..] => supplements.push(replace(edit rows, []) + ["total {total}"])
      else => {}
    }
  }

  supplements
}

fn nothing_approved_then(change: Str) -> Text {
  job_with(`"estimate": { "total": 0 }, "changes": [` + change + "]")
}

test "findings are priced in the tables' order, with finished work first" {
  found = each(`["apron", "support"]`, `["support", "apron"]`)
  expect printed(nothing_approved_then(`{ "add_operations": ` + found + " }")) == [
    [
      "added Replace radiator support 6.00 360.00",
      "added Replace apron 3.00 240.00 1.00 h off, overlaps support",
      "total 600.00",
    ],
  ]

  expect printed(nothing_approved_then(`{ "done": ["apron"], "add_operations": ` + found + " }"))
    == [
      [
        "added Replace apron 4.00 320.00",
        "added Replace radiator support 5.00 300.00 1.00 h off, overlaps apron",
        "total 620.00",
      ],
    ]
}

fn example_estimate_then(change: Str) -> Text {
  (approved, _) = example_job.cut_text(`"changes"`)
  approved + `"changes": [` + change + "]}"
}

test "a tax rate can have four decimal places, but not five" {
  source = example_estimate_then(`{}`)
  expect printed(source.replace("8.25", "8.1875")) == [["changed Tax -0.32", "total -0.32"]]
  expect printed(source.replace("8.25", "8.18755")) fails job.Refusal {
    message: `"rates.tax_percent": must have at most 4 digits after the point`,
  }
}

fn cover_swapped_for(description: Str) -> Text {
  change = `
    { "ordered": ["cover"], "drop_parts": ["cover"],
      "add_parts": [{ "id": "cover", "description": "NEW", "price": 320, "operation": "bumper" }] }
    `
  example_estimate_then(change.replace("NEW", description))
}

test "a part that's swapped for another at the same price is listed, and costs no fee" {
  expect printed(cover_swapped_for("Bumper cover, aftermarket"))
    == [["changed Part: Bumper cover, aftermarket 0.00", "total 0.00"]]
  expect printed(cover_swapped_for("Bumper cover")) == [["No line has changed.", "total 0.00"]]
}
