import ./samples { front_end_tables }

const cover = Part { id: "cover", description: "Cover", price: 400.00, operation: "bumper" }
const clips = Part { id: "clips", description: "Clips", price: 10.05 }

fn approved() -> Parts {
  Parts(Plan(front_end_tables(), ["bumper"]), [cover, clips], 10)
}

fn Parts.then(
  self,
  add: List<Part> = [],
  ordered: List<Text> = [],
  drop: List<Text> = [],
  operations: List<Text> = ["bumper"],
) -> Parts {
  tables = front_end_tables()
  @revised(Plan(tables, ["bumper"]), Plan(tables, operations), add, ordered, drop)
}

fn Parts.fees(self) -> List<Amount> { @returns.map(returned => returned.fee) }

test "a dropped part costs a fee only if it was ordered" {
  parts = approved().then(ordered: ["clips"]).then(drop: ["clips", "cover"])
  expect parts.needed.is_empty()
  expect parts.returns == [Return { id: "clips", description: "Clips", fee: 1.01 }]
}

test "a part goes back when its operation is dropped" {
  parts = approved().then(ordered: ["cover", "clips"], operations: [])
  expect parts.needed.keys() == ["clips"]
  expect parts.fees() == [40.00]
}

test "a part's own fee replaces the usual one" {
  special = Part { id: "decal", description: "Decal", price: 80.00, restocking_percent: 100 }
  expect approved().then(add: [special], ordered: ["decal"]).then(drop: ["decal"]).fees() == [80.00]
}

test "a part that moves to another operation isn't returned, and is still on order" {
  moved = Part { ..cover, operation: "support", price: 450.00 }
  parts = approved().then(add: [moved], ordered: ["cover"], operations: ["support"])
  expect parts.fees() == []
  expect parts.then(operations: []).fees() == [45.00]
}

test "a returned part is charged again only if it's ordered again" {
  again = approved().then(ordered: ["cover"], drop: ["cover"]).then(add: [cover])
  expect again.then(drop: ["cover"]).fees() == [40.00]
  expect again.then(ordered: ["cover"], drop: ["cover"]).fees() == [40.00, 40.00]
}

test "a change has to name the right parts" {
  expect approved().then(add: [clips]) fails PartsError.already_on_estimate("clips")
  expect approved().then(drop: ["hose"]) fails PartsError.not_on_estimate("hose")
  expect approved().then(ordered: ["hose"]) fails PartsError.not_on_estimate("hose")
  expect approved().then(add: [cover], operations: []) fails :operation_missing("cover")
}
