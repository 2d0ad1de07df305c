// Whole jobs that were worked by hand, from the JSON to the printed report.
import supplements { Hours, Money }
import ./job
import ./report
import ./samples { example_job, job_with }

// Returns the lines that each supplement prints, without their padding, and then its total.
fn printed(source: Str) -> List<List<Text>> {
  var supplements = List<List<Text>>(), rows = List<Text>()
  for line in report.text(job.run(source)).lines() {
    match line.words().list() {
      ["added" | "changed" | "removed" | "No", ..] => rows.push(line.words().list().join(" "))
      ["Supplement", total, ..] => supplements.push(replace(edit rows, []) + ["total {total}"])
      else => {}
    }
  }

  supplements
}

fn nothing_approved_then(change: Str) -> Text {
  job_with(`"estimate": { "total": 0 }, "changes": [` + change + "]")
}

test "findings are priced in the tables' order, with finished work first" {
  found = each(`["apron", "support"]`, `["support", "apron"]`)
  expect printed(nothing_approved_then(`{ "add_operations": ` + found + " }")) == [
    [
      "added Replace radiator support 6.00 360.00",
      "added Replace apron 3.00 240.00 1.00 h off, overlaps support",
      "total 600.00",
    ],
  ]

  expect printed(nothing_approved_then(`{ "done": ["apron"], "add_operations": ` + found + " }"))
    == [
      [
        "added Replace apron 4.00 320.00",
        "added Replace radiator support 5.00 300.00 1.00 h off, overlaps apron",
        "total 620.00",
      ],
    ]
}

fn example_estimate_then(change: Str) -> Text {
  (approved, _) = example_job.cut_text(`"changes"`)
  approved + `"changes": [` + change + "]}"
}

test "a tax rate can have four decimal places, but not five" {
  source = example_estimate_then(`{}`)
  expect printed(source.replace("8.25", "8.1875")) == [["changed Tax -0.32", "total -0.32"]]
  expect printed(source.replace("8.25", "8.18755")) fails job.Refusal {
    message: `"rates.tax_percent": must have at most 4 digits after the point`,
  }
}

fn cover_swapped_for(description: Str) -> Text {
  change = `
    { "ordered": ["cover"], "drop_parts": ["cover"],
      "add_parts": [{ "id": "cover", "description": "NEW", "price": 320, "operation": "bumper" }] }
    `
  example_estimate_then(change.replace("NEW", description))
}

test "a part that's swapped for another at the same price is listed, and costs no fee" {
  expect printed(cover_swapped_for("Bumper cover, aftermarket"))
    == [["changed Part: Bumper cover, aftermarket 0.00", "total 0.00"]]
  expect printed(cover_swapped_for("Bumper cover")) == [["No line has changed.", "total 0.00"]]
}

// Returns a job of body work at 60.00 an hour. Each approved line is an id and its hours.
fn body_job(operations: [Text], overlaps: [Text], approved: [(Text, Hours)], changes: Str) -> Text {
  lines = approved.map(((id, hours)) => {
    "\{ \"id\": \"{id}\", \"hours\": {hours}, \"amount\": {hours * 60} }"
  })

  source = `
    { "tables": { "operations": [OPERATIONS], "overlaps": [OVERLAPS] },
      "rates": { "body": 60, "frame": 80, "mechanical": 110, "paint": 65,
        "materials": 40, "tax_percent": 0, "restocking_percent": 15 },
      "policy": { "deductible": 0, "vehicle_value": 9000, "total_loss_percent": 75 },
      "estimate": { "operations": [LINES], "total": TOTAL },
      "changes": CHANGES }
    `
  source
    .replace("OPERATIONS", operations.join(", "))
    .replace("OVERLAPS", overlaps.join(", "))
    .replace("LINES", lines.join(", "))
    .replace("TOTAL", "{approved.sum(line => line.1) * 60}")
    .replace("CHANGES", changes)
}

fn operation(id: Str, hours: Hours, includes: Str = "[]", trade: Str = "body") -> Text {
  "\{ \"id\": \"{id}\", \"description\": \"{id}\", \"trade\": \"{trade}\", "
    + "\"hours\": {hours}, \"includes\": {includes} }"
}

fn overlap(a: Str, b: Str, hours: Hours) -> Text {
  "\{ \"between\": [\"{a}\", \"{b}\"], \"hours\": {hours} }"
}

fn totals_to_date(source: Str) -> List<Money> {
  job.run(source).supplements.map(each => each.to_date.split.total)
}

// The bumper is shorter than its two parts together.
fn short_bumper() -> List<Text> {
  [
    operation("lamp", 1.0),
    operation("grille", 1.0),
    operation("bumper", 1.2, `["lamp", "grille"]`),
    operation("support", 5.0, `["lamp", "grille"]`),
  ]
}

const add_support = `[{ "add_operations": ["support"] }]`

test "a line loses no more for an assembly's parts than that assembly takes" {
  changes = `[{ "add_operations": ["support"] }, { "drop_operations": ["bumper"] }]`
  source = body_job(short_bumper(), [], [("bumper", 1.2)], changes)
  expect totals_to_date(source) == [300.00, 300.00]
  expect printed(source) == [
    [
      "added support 3.80 228.00 1.00 h off, lamp is already paid for; "
        + "0.20 h off, grille is already paid for",
      "total 228.00",
    ],
    ["changed support 1.20 72.00", "removed bumper -1.20 -72.00", "total 0.00"],
  ]
}

test "a long line on the estimate doesn't let another lose more to a short one" {
  operations = short_bumper() + [operation("roof", 10.0)]
  approved: List<(Text, Hours)> = [("roof", 10.0), ("bumper", 1.2)]
  expect totals_to_date(body_job(operations, [], approved, add_support)) == [900.00]

  overlaps = [overlap("roof", "support", 0.5)]
  expect totals_to_date(body_job(operations, overlaps, approved, add_support)) == [870.00]
}

test "a line loses no more for its parts' overlaps with another than that one takes" {
  operations = [
    operation("clip", 1.0),
    operation("stay", 1.0),
    operation("liner", 1.0),
    operation("rail", 5.0, `["clip", "stay"]`),
  ]

  overlaps = [overlap("clip", "liner", 0.8), overlap("stay", "liner", 0.8)]
  source = body_job(operations, overlaps, [("liner", 1.0)], `[{ "add_operations": ["rail"] }]`)
  expect totals_to_date(source) == [300.00]
  expect printed(source) == [
    [
      "added rail 4.00 240.00 0.80 h off, overlaps liner; 0.20 h off, overlaps liner",
      "total 240.00",
    ],
  ]
}

test "a line loses all of the longest operation that it repeats, in either order" {
  includes = each(`["bumper", "support"]`, `["support", "bumper"]`)
  rails = [operation("left", 9.0, `["bumper", "support"]`), operation("right", 9.0, includes)]
  changes = `[{ "add_operations": ["right"] }]`
  added = job.run(body_job(short_bumper() + rails, [], [("left", 9.0)], changes)).supplements[0]
  expect added.lines.map(each => (each.hours, each.amount)) == [(4.00, 240.00)]
}

test "a line loses all of its longest overlap, in any order" {
  operations = [
    operation("lamp", 0.5),
    operation("bumper", 2.0, `["lamp"]`),
    operation("fender", 2.0, `["lamp"]`),
    operation("apron", 4.0),
  ]

  var overlaps: List<Text> = [
    overlap("apron", "lamp", 0.5),
    overlap("apron", "bumper", 0.2),
    overlap("apron", "fender", 0.6),
  ]
  overlaps.swap(0, each(0..3))
  overlaps.swap(1, each(1..3))
  approved: List<(Text, Hours)> = [("bumper", 2.0), ("fender", 1.5)]
  expect printed(body_job(operations, overlaps, approved, `[{ "add_operations": ["apron"] }]`))
    == [["added apron 3.40 204.00 0.60 h off, overlaps fender", "total 204.00"]]
}
