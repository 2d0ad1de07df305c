// A part stays until it or its operation is dropped, and then costs a fee if it was ordered.
import ../parts { Part, Parts, PartsError, Return }
import ../plan { Plan }
import ../repair { Change }
import ../samples { front_end_tables }
import ../units { Amount }
import ./helpers/jobs { Job, bumper_job, example_estimate }

const cover = Part { id: "cover", description: "Cover", price: 400.00, operation: "bumper" }
const clips = Part { id: "clips", description: "Clips", price: 10.05 }

fn approved() -> Parts {
  Parts(Plan(front_end_tables(), ["bumper"]), [cover, clips], 10)
}

fn Parts.then(
  self,
  add: List<Part> = [],
  ordered: List<Text> = [],
  drop: List<Text> = [],
  operations: List<Text> = ["bumper"],
) -> Parts {
  tables = front_end_tables()
  @revised(Plan(tables, ["bumper"]), Plan(tables, operations), add, ordered, drop)
}

fn Parts.fees(self) -> List<Amount> { @returns.map(returned => returned.fee) }

test "a dropped part costs a fee only if it was ordered" {
  parts = approved().then(ordered: ["clips"]).then(drop: ["clips", "cover"])
  expect parts.needed.is_empty()
  expect parts.returns == [Return { id: "clips", description: "Clips", fee: 1.01 }]
}

test "a part goes back when its operation is dropped" {
  parts = approved().then(ordered: ["cover", "clips"], operations: [])
  expect parts.needed.keys() == ["clips"]
  expect parts.fees() == [40.00]
}

test "a part's own fee replaces the usual one" {
  special = Part { id: "decal", description: "Decal", price: 80.00, restocking_percent: 100 }
  expect approved().then(add: [special], ordered: ["decal"]).then(drop: ["decal"]).fees() == [80.00]
}

test "a part that moves to another operation isn't returned, and is still on order" {
  moved = Part { ..cover, operation: "support", price: 450.00 }
  parts = approved().then(add: [moved], ordered: ["cover"], operations: ["support"])
  expect parts.fees() == []
  expect parts.then(operations: []).fees() == [45.00]
}

test "a returned part is charged again only if it's ordered again" {
  again = approved().then(ordered: ["cover"], drop: ["cover"]).then(add: [cover])
  expect again.then(drop: ["cover"]).fees() == [40.00]
  expect again.then(ordered: ["cover"], drop: ["cover"]).fees() == [40.00, 40.00]
}

test "a returned part is credited with its tax, less the fee" {
  job = bumper_job()
    .then(Change { ordered: ["cover"], drop_operations: ["bumper"] })
    .then(Change {})
  expect job.amounts()
    == [["Return fee: Cover 30.00", "Tax -16.50", "bumper -72.00", "Cover -200.00"], []]
}

test "a part that's ordered by the change that adds it costs a fee when it goes back" {
  hose = Part { id: "hose", description: "Hose", price: 40 }
  job = bumper_job()
    .then(Change { add_parts: [hose], ordered: ["hose"] })
    .then(Change { drop_parts: ["hose"] })
  expect job.amounts()[1] == ["Return fee: Hose 6.00", "Tax -3.30", "Hose -40.00"]
}

fn cover_swapped_for(description: Str) -> Job {
  other = Part { id: "cover", description, price: 320, operation: "bumper" }
  example_estimate().then(Change { ordered: ["cover"], drop_parts: ["cover"], add_parts: [other] })
}

test "a part that's swapped for another at the same price is listed, and costs no fee" {
  expect cover_swapped_for("Bumper cover, aftermarket").printed()
    == [["changed Part: Bumper cover, aftermarket 0.00", "total 0.00"]]
  expect cover_swapped_for("Bumper cover").printed() == [["No line has changed.", "total 0.00"]]
}

test "a change has to name the right parts" {
  expect approved().then(add: [clips]) fails PartsError.already_on_estimate("clips")
  expect approved().then(drop: ["hose"]) fails PartsError.not_on_estimate("hose")
  expect approved().then(ordered: ["hose"]) fails PartsError.not_on_estimate("hose")
  expect approved().then(add: [cover], operations: []) fails PartsError.operation_missing("cover")
}
