import supplements { AgreedOperation, AllowedPart, ApprovedOperation, Money, Part, Percent }
import ../cases/helpers/jobs { approving, edited, example_estimate, example_job, refusal_of }

fn refusal_with(from: Str, to: Str) -> Text { refusal_of(edited(example_job, from, to)) }

test "the example's figures are the ones worked out by hand" {
  results = json.decode<Results>(results_as_json(run(example_job)))
  expect results.original.split.total == 859.90
  expect results.supplements.map(each => (each.split.insurer, each.split.owner))
    == [(1235.61, 60.00), (900.32, 0)]
  expect results.supplements.map(each => each.to_date.total_loss) == [none, :reaches_threshold]
  expect results.lines.sum(line => line.amount.units) == 3055_83
}

// Most cases write their jobs as records, so this is where the fields' JSON is spelled out.
test "a job's fields are read by their names, and some can be left out" {
  job = json.decode_strict<Job>(`
    { "tables": { "operations": [] },
      "rates": { "body": 1, "frame": 2, "mechanical": 3, "paint": 4, "materials": 5,
        "tax_percent": 6, "restocking_percent": 7, "minimum_charge": 8 },
      "policy": { "deductible": 0, "vehicle_value": 9000, "total_loss_percent": 75 },
      "estimate": {
        "operations": [
          { "id": "a", "hours": 5.0, "amount": 300, "agreed": true },
          { "id": "b", "hours": 1, "amount": 60, "agreed": false },
          { "id": "c", "hours": 1, "amount": 60 }
        ],
        "total": 420
      },
      "changes": [
        {},
        { "done": ["a"], "ordered": ["b"], "add_operations": ["c"], "drop_operations": ["d"],
          "add_parts": [{ "id": "e", "description": "E", "price": 9, "restocking_percent": 100 }],
          "drop_parts": ["f"], "agree": [{ "id": "g", "hours": 3.5, "amount": 210 }],
          "deny_operations": ["h"], "cover_operations": ["i"],
          "allow_parts": [{ "id": "j" }, { "id": "k", "price": 0 }] }
      ] }
    `)

  expect job.tables == Listing { operations: [], overlaps: [], neighbors: [] }
  expect (job.rates.minimum_charge, job.policy.salvage_value) == (8, 0)
  expect job.estimate == Estimate {
    operations: [
      ApprovedOperation { id: "a", hours: 5.0, amount: 300, agreed: true },
      ApprovedOperation { id: "b", hours: 1, amount: 60, agreed: false },
      ApprovedOperation { id: "c", hours: 1, amount: 60, agreed: false },
    ],
    total: 420,
  }

  expect job.changes == [
    Change {},
    Change {
      done: ["a"],
      ordered: ["b"],
      add_operations: ["c"],
      drop_operations: ["d"],
      add_parts: [Part { id: "e", description: "E", price: 9, restocking_percent: 100 }],
      drop_parts: ["f"],
      agree: [AgreedOperation { id: "g", hours: 3.5, amount: 210 }],
      deny_operations: ["h"],
      cover_operations: ["i"],
      allow_parts: [AllowedPart { id: "j", price: none }, AllowedPart { id: "k", price: 0 }],
    },
  ]
}

test "a refusal says where the mistake is" {
  expect refusal_with(`["grille"]`, `["support"]`)
    == "tables: bumper includes itself, directly or through other operations"
  expect refusal_with("859.90", "859.91")
    == "estimate: the total is 859.91, but the lines add up to 859.90"
  expect refusal_with(`["apron"]`, `["roof"]`) == "change 2: operation roof isn't in the tables"
}

test "a refusal names the operation or the part" {
  expect refusal_with(`"id": "fender"`, `"id": "lamp"`) == "tables: lamp is listed twice"
  expect refusal_with(`["support", "apron"]`, `["support", "lamp"]`)
    == "tables: the overlap of support and lamp is longer than one of them"
  expect refusal_with(`["support", "apron"]`, `["support", "bumper"]`)
    == "tables: support and bumper can't overlap, since one is part of the other"
  expect refusal_with(
    `"hours": 1.0 }`,
    `"hours": 1 }, { "between": ["apron", "support"], "hours": 1 }`,
  ) == "tables: the overlap of apron and support is listed twice"
  expect refusal_with(`["paint-hood",`, `["apron",`)
    == "tables: apron has a neighbor, but its trade isn't paint"
  expect refusal_with(`"id": "bracket"`, `"id": "cover"`)
    == "estimate: part cover is already on the estimate"
  expect refusal_with(`"done": ["bumper"]`, `"done": ["grille"]`)
    == "change 1: operation grille isn't on the estimate"
  expect refusal_with(`"add_operations": ["apron"]`, `"drop_operations": ["bumper"]`)
    == "change 2: operation bumper is finished, so it can't be dropped"
  expect refusal_with(`["apron"]`, `[]`)
    == "change 2: part apron is for an operation that isn't on the estimate"
  expect refusal_with("610.00", "92233720368547758.07")
    == "change 2: an amount is too large to work with"
}

test "tables that put paint inside other work are refused, but paint may include other work" {
  expect refusal_with(`["bumper", "lamp"]`, `["bumper", "lamp", "paint-hood"]`)
    == "tables: support includes paint-hood, which is paint, but its own trade isn't"
  expect refusal_with(`"paint", "hours": 3.0`, `"paint", "hours": 3.0, "includes": ["lamp"]`)
    == "accepted"
}

test "tables with an operation that's shorter than one of its parts are refused" {
  expect refusal_with(`"hours": 6.0`, `"hours": 1.1`)
    == "tables: support is shorter than bumper, which it includes"
  expect refusal_with(`"hours": 6.0`, `"hours": 1.2`) == "accepted"
}

test "tables with an overlap that's shorter than work on both of its sides are refused" {
  source = edited(example_job, `"hours": 4.0`, `"hours": 4.0, "includes": ["lamp"]`)
  expect refusal_of(edited(source, `"hours": 1.0`, `"hours": 0.4`))
    == "tables: the overlap of support and apron is shorter than lamp, which both include"
  expect refusal_of(edited(source, `"hours": 1.0`, `"hours": 0.5`)) == "accepted"
}

test "a misspelled field, or a figure that's out of range or too fine, is refused" {
  expect refusal_with(`"done"`, `"dnoe"`)
    == `"changes[0]": line 42: dnoe isn't allowed here. Did you mean done?`
  expect refusal_with("540.00", "-540.00") == `"changes[0].add_parts[0].price": must be at least 0`
  expect refusal_with("540.00", "540.001")
    == `"changes[0].add_parts[0].price": must have at most 2 digits after the point`
  expect refusal_with(`_percent": 40`, `_percent": 101`)
    == `"changes[0].add_parts[1].betterment_percent": must be 0 to 100`
}

test "a tax rate can have four decimal places, but not five" {
  var job = example_estimate().then(Change {})
  job.rates.tax_percent = 8.1875
  expect job.printed() == [["changed Tax -0.32", "total -0.32"]]
  expect refusal_of(edited(job.source(), "8.1875", "8.18755"))
    == `"rates.tax_percent": must have at most 4 digits after the point`
}

// A job in which one part stays, and two go back. Each kind of percentage is `percent`.
fn job_at(percent: Percent, cents: u32) -> jobs.Job {
  usual = Part { id: "usual", description: "", price: Money.units(cents) }
  kept = Part { ..usual, id: "kept", betterment_percent: percent }
  own = Part { ..usual, id: "own", restocking_percent: percent }
  var job = approving([])
    .then(Change { add_parts: [kept, usual, own] })
    .then(Change { ordered: ["usual", "own"], drop_parts: ["usual", "own"] })
  job.rates.tax_percent = percent
  job.rates.restocking_percent = percent
  job.policy.total_loss_percent = percent
  job
}

type Millionths = Int where 0 <= it <= 1_000_000

test "every percentage counts to its fourth decimal place" (share: Millionths, cents: u32) {
  repair = job_at(Percent.units(share), cents).repair()
  rounded = (Int(cents) * share + 500_000) / 1_000_000
  expect repair.current.betterment.units == rounded
  expect repair.current.lines.map(line => (line.kind, line.amount.units)) == [
    (:part, Int(cents)),
    (:returned_part, rounded),
    (:returned_part, rounded),
    (:materials, 0),
    (:tax, rounded),
  ]

  expect (repair.supplements[1].to_date.total_loss == :reaches_threshold)
    == (repair.current.total.units * 1_000_000 >= 4000_00 * share)
}

test "a fifth decimal place is refused in every percentage" {
  var job = job_at(1, 100)
  marked: Percent = 1.0001
  match each(0..5) {
    0 => job.rates.tax_percent = marked
    1 => job.rates.restocking_percent = marked
    2 => job.policy.total_loss_percent = marked
    3 => job.changes[0].add_parts[0].betterment_percent = marked
    else => job.changes[0].add_parts[2].restocking_percent = marked
  }

  expect refusal_of(edited(job.source(), "1.0001", "1.00011"))
    .ends_with("must have at most 4 digits after the point")
}

test "a damaged job is priced or refused, and never panics" (position: u16, new_byte: u8?) {
  var source = copy example_job.bytes
  at = Int(position) % source.size
  if new_byte is some(byte) { source[at] = byte } else { source.truncate(at) }
  _ = run(source) catch refusal { expect refusal.message != "" }
}
