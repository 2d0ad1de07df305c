// A panel that's painted with a neighbor takes less time. ../paint.tests compares that with a
// model.
import supplements { Change, Listing }
import ../samples { front_end, row }
import ./helpers/jobs { Job, example_estimate }
import ./helpers/times { Step, hours, hours_with }

test "each panel but the first in a run of neighbors takes less time" {
  expect hours(["paint-hood", "paint-door"]) == [3.0, 2.5]
  expect hours(["paint-hood", "paint-fender", "paint-door"]) == [3.0, 1.6, 2.1]
}

test "a neighbor saves the time that the tables give, but never more than the panel takes" {
  panels: List<Text> = ["paint-hood", "paint-fender", "paint-door"]
  expect hours_with(Listing { ..front_end(), neighbor_saving: 0.25 }, panels) == [3.0, 1.75, 2.25]
  expect hours_with(Listing { ..front_end(), neighbor_saving: 0 }, panels) == [3.0, 2.0, 2.5]
  expect hours_with(Listing { ..front_end(), neighbor_saving: 2.2 }, panels) == [3.0, 0, 0.3]
}

test "a panel that joins or splits a run changes its neighbors' time" {
  expect hours(["paint-hood", "paint-door"], [Step { add: ["paint-fender"] }]) == [3.0, 2.1, 1.6]
  expect hours(["paint-hood", "paint-fender", "paint-door"], [Step { drop: ["paint-fender"] }])
    == [3.0, 2.5]
}

test "a panel saves nothing beside one that was painted before it was added" {
  expect hours(["paint-hood"], [Step { done: ["paint-hood"], add: ["paint-fender"] }]) == [3.0, 2.0]
  expect hours(["paint-hood", "paint-door"], [Step { done: ["paint-door"], add: ["paint-fender"] }])
    == [3.0, 2.5, 1.6]
}

test "a new panel doesn't join its neighbor to one that's already painted" {
  expect hours(["paint-hood", "paint-door"], [Step { done: ["paint-hood"], add: ["paint-fender"] }])
    == [3.0, 2.5, 1.6]
}

test "finishing a panel doesn't undo its neighbor's saving" {
  expect hours(["paint-hood", "paint-fender"], [Step { done: ["paint-hood"] }]) == [3.0, 1.6]
}

test "a panel whose paint is included in another operation makes that one a neighbor" {
  var listing = front_end()
  listing.operations.push(row("two-tone", 5.0, ["paint-hood"], :paint))
  expect hours_with(listing, ["paint-hood", "paint-fender", "two-tone"]) == [0, 2.0, 4.6]
}

// Returns the example's estimate, with an operation in its tables that takes in the hood's paint.
fn with_paint_front() -> Job {
  var job = example_estimate()
  job.tables.operations.insert(0, row("paint-front", 3.5, ["paint-hood"], :paint))
  job
}

const add_front = Change { add_operations: ["paint-front"] }
const add_fender = Change { add_operations: ["paint-fender"] }

test "an operation that takes in a panel is painted with that panel's neighbor" {
  job = with_paint_front().then(add_fender).then(add_front)
  expect job.totals_to_date() == [1033.18, 1087.33]
  expect job.line_for("paint-hood") == (0, 0)
  expect job.line_for("paint-fender") == (2.00, 130.00)
  expect job.printed()[1].has("added paint-front 3.10 201.50 0.40 h off, painted with paint-fender")
}

test "a panel saves time beside a neighbor that a larger operation paints" {
  job = with_paint_front().then(add_front).then(add_fender)
  expect job.totals_to_date().last() == 1087.33
  expect job.line_for("paint-front") == (3.50, 227.50)
  expect job.line_for("paint-fender") == (1.60, 104.00)
}

test "a run goes by when its billed operations were finished, and not the panels inside them" {
  job = with_paint_front().then(add_front)
  hood_done = job.then(Change { ..add_fender, done: ["paint-hood"] })
  expect hood_done.totals_to_date() == [914.05, 1087.33]
  expect hood_done.printed()[1]
    .has("added Paint fender 1.60 104.00 0.40 h off, painted with paint-front")

  front_done = job.then(Change { ..add_fender, done: ["paint-front"] })
  expect front_done.totals_to_date() == [914.05, 1130.65]
  expect front_done.line_for("paint-fender") == (2.00, 130.00)
}

test "two operations with a panel in common touch only if they're listed as neighbors" {
  var job = example_estimate()
    .then(Change { add_operations: ["paint-left"] })
    .then(Change { add_operations: ["paint-right"] })
  job.tables.operations += [
    row("paint-wing", 2.0, [], :paint),
    row("paint-left", 4.6, ["paint-hood", "paint-fender"], :paint),
    row("paint-right", 4.6, ["paint-hood", "paint-wing"], :paint),
  ]

  job.tables.neighbors.push(("paint-wing", "paint-hood"))
  expect job.line_for("paint-right") == (1.60, 104.00)
  expect job.totals_to_date().last() == 1206.46

  job.tables.neighbors.push(("paint-left", "paint-right"))
  expect job.line_for("paint-right") == (1.20, 78.00)
}
