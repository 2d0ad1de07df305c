// Finished work stays on the estimate. It's billed if it was finished before an operation that
// includes it was added, and stays free if it was finished while it was included.
import random
import supplements { Change, PlanError }
import ./helpers/drawn { billed, draw_change, draw_listing, draw_plan, jobs_per_seed }
import ./helpers/jobs { Job, bumper_job, example_estimate }
import ./helpers/times { Step, hours }

test "finished work can't be dropped, even by the change that reports it" {
  steps = each<List<Step>>(
    [Step { done: ["bumper"] }, Step { drop: ["bumper"] }],
    [Step { done: ["bumper"], drop: ["bumper"] }],
  )

  expect hours(["bumper", "fender"], steps) fails PlanError.already_finished("bumper")
}

test "an operation that was finished before the change stays billed" {
  expect hours(["bumper"], [Step { done: ["bumper"], add: ["support"] }]) == [1.2, 6.0]
  expect hours(["bumper"], [Step { done: ["bumper"] }, Step { add: ["support"] }]) == [1.2, 6.0]
  expect hours([], [Step { done: ["bumper"], add: ["support", "bumper"] }]) == [1.2, 6.0]
}

test "finishing an operation that's already included doesn't get it billed" {
  expect hours(["bumper"], [Step { add: ["support"] }, Step { done: ["bumper"] }]) == [0, 6.0]
  expect hours(["grille", "bumper"], [Step { done: ["grille"], add: ["support"] }]) == [0, 0, 6.0]
}

test "operations that are reported done together aren't both billed" {
  expect hours(["bumper"], [Step { add: ["support"], done: ["bumper", "support"] }]) == [0, 6.0]
}

test "a second report of finished work doesn't change when it was finished" {
  job = bumper_job()
    .then(Change { done: ["bumper"], add_operations: ["support"] })
    .then(Change { done: ["bumper"] })
  expect job.amounts()[1] == []
}

// The first two changes add the grille, which the approved bumper includes, and report it done.
fn grille_finished() -> Job {
  example_estimate().then(Change { add_operations: ["grille"] }).then(Change { done: ["grille"] })
}

const add_support = Change { add_operations: ["support"] }
const drop_bumper = Change { drop_operations: ["bumper"] }
const deny_bumper = Change { deny_operations: ["bumper"] }

test "finished work stays free when its assembly is dropped for a larger one" {
  job = each(
    grille_finished().then(Change { add_operations: ["support"], drop_operations: ["bumper"] }),
    grille_finished().then(add_support).then(drop_bumper),
  )

  expect job.line_for("grille") == (0, 0)
  expect job.totals_to_date().last() == 771.50
}

test "work stays free if the change that reports it done also replaces its assembly" {
  job = example_estimate()
    .then(Change { add_operations: ["grille"] })
    .then(Change { done: ["grille"], add_operations: ["support"], drop_operations: ["bumper"] })
  expect job.totals_to_date() == [859.90, 771.50]
}

test "work is free if one change adds it, reports it done and replaces its assembly" {
  job = example_estimate().then(Change {
    add_operations: ["grille", "support"],
    done: ["grille"],
    drop_operations: ["bumper"],
  })

  expect job.printed()[0]
    .has("added Remove and refit grille 0.00 0.00 0.30 h off, included in support")
  expect job.totals_to_date() == [771.50]
}

test "a denial doesn't end finished work's time as free" {
  repair = grille_finished().then(deny_bumper).then(add_support).repair()
  denied = repair.supplements[2].to_date.split
  expect (denied.total, denied.not_covered) == (859.90, 400.40)  // The grille's 18.00 is covered.

  last = repair.supplements[3].to_date.split
  expect (last.total, last.not_covered, last.insurer) == (1117.90, 346.40, 271.50)
}

test "finished work stays free in the covered repair when its first assembly is denied" {
  job = each(
    grille_finished().then(add_support).then(deny_bumper),
    grille_finished().then(deny_bumper).then(add_support),
  )

  split = job.repair().supplements[3].to_date.split
  expect (split.total, split.not_covered) == (1117.90, 346.40)
}

test "finished work is billed once a change leaves nothing that includes it, and stays billed" {
  job = grille_finished().then(drop_bumper).then(add_support)
  expect job.totals_to_date() == [859.90, 859.90, 459.50, 789.50]
  expect job.line_for("grille") == (0.3, 18.00)
}

test "finished work is billed just if it was before, or nothing now includes it" (seed: u64) {
  var rng = random.new(seed)
  for _ in 0..jobs_per_seed {
    listing = draw_listing(edit rng)
    before = draw_plan(edit rng, listing)
    after = draw_change(edit rng, listing, before)
    (was_billed, is_billed) = (billed(listing, before.tasks), billed(listing, after.tasks))
    for task in before.tasks {
      if task.done_by is none { continue }
      id = task.operation.id
      is_alone = not after.tasks.any(outer => outer.includes.has(id))
      expect is_billed.any(line => line.id == id)
        == (was_billed.any(line => line.id == id) or is_alone)
    }
  }
}
