import ./cases/helpers/jobs { approving }
import ./repair { Change }
import ./samples { front_end_tables }

fn Plan.then(self, add: List<Text> = [], done: List<Text> = [], drop: List<Text> = []) -> Plan {
  @revised(front_end_tables(), add, done, drop)
}

fn Plan.history(self) -> List<(Text, Int, Int?)> {
  @tasks.map(task => (task.operation.id, task.added_by, task.done_by))
}

fn approved() -> Plan { Plan(front_end_tables(), ["bumper", "fender"]) }

test "a plan remembers which change added each task, and which first reported it done" {
  plan = approved()
    .then(add: ["support", "lamp"], done: ["bumper", "lamp"])
    .then(done: ["bumper"], drop: ["fender"])
  expect plan.history() == [("bumper", 0, 1), ("lamp", 1, 1), ("support", 1, none)]
}

test "new work goes after the approved lines in the tables' order, and what's done goes first" {
  plan = Plan(front_end_tables(), ["radiator", "fender"])
    .then(add: ["paint-door", "apron", "paint-hood", "lamp"], done: ["paint-door", "apron"])
  expect plan.tasks.map(task => task.operation.id)
    == ["radiator", "fender", "apron", "paint-door", "lamp", "paint-hood"]
}

test "findings are priced in the tables' order, with finished work first" {
  found = Change { add_operations: each<List<Text>>(["apron", "support"], ["support", "apron"]) }
  expect approving([]).then(found).printed() == [
    [
      "added Replace radiator support 6.00 360.00",
      "added Replace apron 3.00 240.00 1.00 h off, overlaps support",
      "total 600.00",
    ],
  ]

  expect approving([]).then(Change { ..found, done: ["apron"] }).printed() == [
    [
      "added Replace apron 4.00 320.00",
      "added Replace radiator support 5.00 300.00 1.00 h off, overlaps apron",
      "total 620.00",
    ],
  ]
}

test "a change has to name the right operations" {
  expect approved().then(add: ["roof"]) fails :not_in_tables("roof")
  expect approved().then(add: ["lamp", "lamp"]) fails :already_on_estimate("lamp")
  expect approved().then(add: ["bumper"], drop: ["bumper"]) fails :already_on_estimate("bumper")
  expect approved().then(done: ["lamp"]) fails :not_on_estimate("lamp")
  expect approved().then(drop: ["lamp"]) fails :not_on_estimate("lamp")
}
