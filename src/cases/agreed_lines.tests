// An agreed line is paid its latest agreed figures, in place of the tables' and the rates'.
import random
import supplements { AgreedOperation, ApprovedOperation, Change, Hours }
import ../labor { billed_times }
import ../plan { Agreement, Plan, Task }
import ../samples { front_end_tables }
import ./helpers/drawn { billed, draw_listing, draw_plan, jobs_per_seed }
import ./helpers/jobs { approving, bumper_job, example, example_estimate }

test "an agreed time stays, and one without the mark is corrected" {
  fender = ApprovedOperation { id: "fender", hours: 5.0, amount: 300 }
  change = Change { done: ["fender"], add_operations: ["lamp"] }
  lamp = "added Remove and refit headlamp 0.50 30.00"

  agreed = approving([ApprovedOperation { ..fender, agreed: true }]).then(change)
  expect agreed.printed() == [[lamp, "total 30.00"]]
  expect agreed.totals_to_date() == [330.00]
  expect approving([fender]).then(change).printed()
    == [["changed Repair fender -3.00 -180.00", lamp, "total -150.00"]]
}

test "a time that isn't marked as agreed stands until the first supplement corrects it" {
  var job = bumper_job().then(Change {})
  job.estimate.operations = [ApprovedOperation { id: "bumper", hours: 2.0, amount: 110 }]
  job.estimate.total = 326.50
  repair = job.repair()
  expect (repair.approved.lines[0].hours, repair.approved.lines[0].amount) == (2.0, 110)
  expect repair.supplements[0].lines.map(each => (each.action, each.hours, each.amount))
    == [(:changed, -0.8, -38)]
}

test "the original estimate marks its agreed lines" {
  var job = example()
  job.estimate.operations[0].agreed = true
  expect job.report().contains("approved  Replace front bumper        1.20   72.00  agreed\n")
  expect job.report().count("agreed") == 1
}

test "an agreed line takes no cut for shared labor, and dropping it ends the agreement" {
  support = ApprovedOperation { id: "support", hours: 6.0, amount: 360 }
  apron = ApprovedOperation { id: "apron", hours: 3.5, amount: 297.50, agreed: true }
  job = approving([support, apron])
    .then(Change {})
    .then(Change { drop_operations: ["support"] })
    .then(Change { drop_operations: ["apron"] })
    .then(Change { add_operations: ["apron"] })

  expect job.printed() == [
    ["No line has changed.", "total 0.00"],
    ["removed Replace radiator support -6.00 -360.00", "total -360.00"],
    ["removed Replace apron -3.50 -297.50 agreed", "total -297.50"],
    ["added Replace apron 4.00 320.00", "total 320.00"],
  ]
}

test "a line loses the tables' time for what it shares with an agreed one, whatever was agreed" {
  tables = front_end_tables()
  agreed = Agreement { hours: each(0, 0.1, 9), amount: 50 }
  work = Plan(tables, ["fender", "support"], Map.of_pairs([("fender", agreed)]))
  expect billed_times(tables, work.tasks).map(time => time.hours) == [agreed.hours, 5.5]
}

test "agreeing a line changes no other line's hours" (seed: u64, hours: u8) {
  var rng = random.new(seed)
  for _ in 0..jobs_per_seed {
    listing = draw_listing(edit rng)
    tasks = draw_plan(edit rng, listing).tasks
    agreed = tasks.map(task => task.operation.id).filter(_ => rng.chance(0.4))
    agreement = Agreement { hours: Hours.units(hours), amount: 0 }
    answered = tasks.map(task => {
      if agreed.has(task.operation.id) { Task { ..task, agreement } } else { task }
    })

    expect billed(listing, answered).filter(line => not agreed.has(line.id))
      == billed(listing, tasks).filter(line => not agreed.has(line.id))
  }
}

const agreed_lamp = ApprovedOperation { id: "lamp", hours: 0.8, amount: 48, agreed: true }

test "an agreed line is free while it's included, and then comes back as agreed" {
  job = approving([agreed_lamp])
    .then(Change { add_operations: ["support"] })
    .then(Change { drop_operations: ["support"] })

  expect job.printed() == [
    [
      "changed Remove and refit headlamp -0.80 -48.00 0.80 h off, included in support; agreed",
      "added Replace radiator support 6.00 360.00",
      "total 312.00",
    ],
    [
      "changed Remove and refit headlamp 0.80 48.00 agreed",
      "removed Replace radiator support -6.00 -360.00",
      "total -312.00",
    ],
  ]
}

test "an agreed line that was finished first stays billed" {
  job = approving([agreed_lamp]).then(Change { done: ["lamp"], add_operations: ["support"] })
  expect job.printed() == [["added Replace radiator support 6.00 360.00", "total 360.00"]]
}

test "an agreed amount with no hours is paid, unless the line is included" {
  var job = bumper_job().then(Change {}).then(Change { add_operations: ["support"] })
  job.estimate.operations = [ApprovedOperation { id: "bumper", hours: 0, amount: 72, agreed: true }]
  expect job.amounts() == [[], ["bumper -72.00", "support 360.00"]]
}

test "an agreed panel earns materials for its hours, and saves its neighbor time" {
  hood = ApprovedOperation { id: "paint-hood", hours: 3.5, amount: 227.50, agreed: true }
  job = approving([hood], materials: 140, tax: 11.55)
    .then(Change { add_operations: ["paint-fender"] })

  expect job.printed() == [
    [
      "added Paint fender 1.60 104.00 0.40 h off, painted with paint-hood",
      "changed Paint materials 64.00",
      "changed Tax 5.28",
      "total 173.28",
    ],
  ]
}

test "materials can't be agreed, even if every operation is" {
  var job = example_estimate().then(Change {})
  for edit operation in job.estimate.operations { operation.agreed = true }
  job.estimate.materials = 90.00
  job.estimate.tax = 40.43
  job.estimate.total = 827.43
  expect job.printed() == [["changed Paint materials 30.00", "changed Tax 2.47", "total 32.47"]]
  expect job.totals_to_date() == [859.90]
}

test "an answer agrees a time, and a later one replaces it even if the work is finished" {
  job = example_estimate()
    .then(Change {
      add_operations: ["fender"],
      agree: [AgreedOperation { id: "fender", hours: 3.5, amount: 210 }],
    })
    .then(Change {
      done: ["fender"],
      agree: [AgreedOperation { id: "fender", hours: 5.0, amount: 300 }],
    })
    .then(Change { agree: [AgreedOperation { id: "bumper", hours: 1.2, amount: 72 }] })

  expect job.printed() == [
    ["added Repair fender 3.50 210.00 agreed", "total 210.00"],
    ["changed Repair fender 1.50 90.00 agreed", "total 90.00"],
    ["changed Replace front bumper 0.00 0.00 agreed", "total 0.00"],
  ]

  expect not job.report().contains("Not covered")
}

test "an agreement has to name an operation that's on the estimate, once" {
  lamp = AgreedOperation { id: "lamp", hours: 1, amount: 60 }
  expect example_estimate().then(Change { drop_operations: ["lamp"], agree: [lamp] }).refusal()
    == "change 1: operation lamp isn't on the estimate"
  expect example_estimate().then(Change { agree: [lamp, lamp] }).refusal()
    == "change 1: operation lamp is in one list of the answer twice"
}

// A job can't say what an agreed figure already allows for. README.md gives both ways around that.
test "an overlap that's already out of an agreed line comes off a later one, unless that's agreed" {
  apron = ApprovedOperation { id: "apron", hours: 3.0, amount: 240, agreed: true }
  support = ApprovedOperation { id: "support", hours: 6.0, amount: 360 }
  agreed_support = ApprovedOperation { ..support, agreed: true }
  expect approving([apron, support]).then(Change {}).totals_to_date() == [540.00]
  expect approving([support, apron]).then(Change {}).totals_to_date() == [600.00]
  expect approving([apron, agreed_support]).then(Change {}).totals_to_date() == [600.00]
}

test "a saving that's already out of an agreed panel comes off a later one, unless that's agreed" {
  fender = ApprovedOperation { id: "paint-fender", hours: 1.6, amount: 104, agreed: true }
  hood = ApprovedOperation { id: "paint-hood", hours: 3.0, amount: 195 }
  agreed_hood = ApprovedOperation { ..hood, agreed: true }
  expect approving([fender, hood], 184, 15.18).then(Change {}).totals_to_date() == [454.86]
  expect approving([hood, fender], 184, 15.18).then(Change {}).totals_to_date() == [498.18]
  expect approving([fender, agreed_hood], 184, 15.18).then(Change {}).totals_to_date() == [498.18]
}
