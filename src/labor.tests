import ./plan { Plan }
import ./samples { front_end_tables }
import ./tables { Tables }

data Step { add: List<Text> = [], done: List<Text> = [], drop: List<Text> = [] }

fn times_after(tables: Tables, approved: List<Text>, steps: List<Step>) -> List<Time> {
  var current = Plan(tables, approved)
  for step in steps {
    current = current.revised(tables, step.add, step.done, step.drop)
  }

  billed_times(current.tasks)
}

fn hours(approved: List<Text>, steps: List<Step> = []) -> List<Hours> {
  times_after(front_end_tables(), approved, steps).map(time => time.hours)
}

test "an included operation isn't billed, however deep it is and whichever came first" {
  expect hours(["bumper"], [Step { add: ["support"] }]) == [0, 6.0]
  expect hours(["support"], [Step { add: ["grille"] }]) == [6.0, 0]
  expect times_after(front_end_tables(), ["grille", "bumper"], [])[0].reductions
    == [:included_in("bumper")]
}

test "an operation that was finished before the change stays billed" {
  expect hours(["bumper"], [Step { done: ["bumper"], add: ["support"] }]) == [1.2, 6.0]
  expect hours(["bumper"], [Step { done: ["bumper"] }, Step { add: ["support"] }]) == [1.2, 6.0]
  expect hours([], [Step { done: ["bumper"], add: ["support", "bumper"] }]) == [6.0, 1.2]
}

test "finishing an operation that's already included doesn't get it billed" {
  expect hours(["bumper"], [Step { add: ["support"] }, Step { done: ["bumper"] }]) == [0, 6.0]
  expect hours(["grille", "bumper"], [Step { done: ["grille"], add: ["support"] }]) == [0, 0, 6.0]
}

test "operations that are reported done together aren't both billed" {
  expect hours(["bumper"], [Step { add: ["support"], done: ["bumper", "support"] }]) == [0, 6.0]
}

test "an operation is billed again when the one that included it is dropped" {
  expect hours(["bumper", "support"], [Step { drop: ["support"] }]) == [1.2]
}
