// Time that two lines share comes off the later one, once. ../overlaps.tests compares that with a
// model, and uneven_times.tests has the tables whose times don't add up.
import supplements { Overlap, Tables }
import ../samples { front_end, levels, row }
import ./helpers/times { Step, hours, hours_with, times_after }

test "an overlap comes off the later line, and returns if the earlier one is dropped" {
  expect hours(["apron", "support"]) == [4.0, 5.0]
  expect hours(["support"], [Step { done: ["support"], add: ["apron"] }]) == [6.0, 3.0]
  expect hours(["support", "apron"], [Step { drop: ["support"] }]) == [4.0]
}

test "an overlap is still taken once when one side is included in something larger" {
  expect hours(["bumper", "radiator"]) == [1.2, 1.1]
  expect hours(["bumper", "radiator", "support"]) == [0, 1.5, 5.6]
  expect hours(["bumper", "radiator"], [Step { done: ["bumper"], add: ["support"] }])
    == [1.2, 1.1, 6.0]
}

test "an operation that two others include is paid for once" {
  expect hours(["fender", "support"]) == [2.0, 5.5]
  expect hours(["lamp", "support", "fender"]) == [0, 6.0, 1.5]
  expect hours(["lamp"], [Step { done: ["lamp"], add: ["support", "fender"] }]) == [0.5, 2.0, 5.5]
}

test "what two assemblies share isn't taken again for their parts" {
  var listing = front_end()
  listing.operations.push(row("absorber", 2.0, ["bumper"]))
  listing.overlaps.push(Overlap { between: ("fender", "support"), hours: 0.8 })
  listing.overlaps.push(Overlap { between: ("radiator", "support"), hours: 0.7 })

  expect hours_with(listing, ["support", "absorber"]) == [6.0, 0.8]  // not the grille as well
  expect hours_with(listing, ["support", "fender"]) == [6.0, 1.2]    // not the lamp as well
  expect hours_with(listing, ["support", "radiator"]) == [6.0, 0.8]  // not the bumper's 0.4 as well
}

test "an assembly's overlap leaves out what another line has already lost for its part" {
  var listing = front_end()
  listing.operations.push(row("absorber", 2.0, ["bumper"]))
  listing.overlaps.push(Overlap { between: ("radiator", "support"), hours: 0.7 })

  // The bumper's 0.4 is part of the support's 0.7, and it has come off the radiator.
  expect hours_with(listing, ["absorber", "radiator", "support"]) == [2.0, 1.1, 4.5]

  found_later = Step { done: ["bumper"], add: ["support"] }
  expect times_after(Tables(listing), ["bumper", "radiator"], [found_later]).map(time => time.hours)
    == [1.2, 1.1, 5.7]
}

test "work that's inside two of a line's overlaps comes off once" {
  var listing = front_end()
  listing.operations.push(row("baffle", 2.0, ["lamp"]))
  listing.operations.push(row("corner", 9.0, ["fender", "baffle"]))
  listing.overlaps.push(Overlap { between: ("fender", "support"), hours: 0.8 })
  listing.overlaps.push(Overlap { between: ("baffle", "support"), hours: 0.8 })

  expect hours_with(listing, ["corner", "support"]) == [9.0, 4.9]  // The lamp's 0.5 is in each 0.8.
}

test "time that two repeated operations share with each other comes off once" {
  var listing = front_end()
  listing.operations.push(row("front-clip", 9.0, ["bumper", "radiator"]))
  listing.operations.push(row("engine", 12.0, ["bumper", "radiator"]))
  listing.operations.push(row("left-rail", 10.0, ["support", "fender"]))
  listing.operations.push(row("right-rail", 10.0, ["support", "fender"]))

  expect hours_with(listing, ["front-clip", "engine"]) == [9.0, 9.7]      // 1.2 + 1.5, less 0.4
  expect hours_with(listing, ["left-rail", "right-rail"]) == [10.0, 2.5]  // 6 + 2, less the lamp
}

test "tables with many levels of assemblies that share their parts are priced in time" {
  expect hours_with(levels(30, level => 3 * level + 1), ["left-29", "right-29"]) == [88, 1]
}
