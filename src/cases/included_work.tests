// An operation that's included in another isn't billed. finished_work.tests has the exception.
import supplements { ApprovedOperation, Change, Reduction }
import ../samples { front_end_tables }
import ./helpers/jobs { bumper_job }
import ./helpers/times { Step, hours, times_after }

test "an included operation isn't billed, however deep it is and whichever came first" {
  expect hours(["bumper"], [Step { add: ["support"] }]) == [0, 6.0]
  expect hours(["support"], [Step { add: ["grille"] }]) == [6.0, 0]
  expect times_after(front_end_tables(), ["grille", "bumper"], [])[0].reductions
    == [Reduction { reason: :included_in("bumper"), hours: 0.3 }]
}

test "an operation is billed again when the one that included it is dropped" {
  expect hours(["bumper", "support"], [Step { drop: ["support"] }]) == [1.2]
}

test "an operation that becomes included is credited, unless it was already done" {
  expect bumper_job().then(Change { add_operations: ["support"] }).amounts()
    == [["bumper -72.00", "support 360.00"]]
  expect bumper_job().then(Change { done: ["bumper"], add_operations: ["support"] }).amounts()
    == [["support 360.00"]]
}

test "the first supplement removes labor that the approved estimate billed twice" {
  var job = bumper_job().then(Change { done: ["grille"] })
  job.estimate.operations.push(ApprovedOperation { id: "grille", hours: 0.3, amount: 18 })
  job.estimate.total = 306.50
  expect job.repair().original.split.total == 306.50
  expect job.amounts() == [["grille -18.00"]]
}
