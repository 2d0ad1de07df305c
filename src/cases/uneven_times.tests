// Where the tables' times don't add up, a cut for shared labor is kept between two bounds. Cases
// that were worked by hand come first, and then what any fair answer has to meet on any tables.
import graph
import random
import supplements { ApprovedOperation, Change, Hours, Listing, Operation, Overlap, TooLarge }
import ../samples { front_end, levels, row }
import ../units { cost_of }
import ./helpers/drawn { billed, draw_listing, draw_plan, in_both, jobs_per_seed, longest, work_in }
import ./helpers/jobs { Job, approving }
import ./helpers/times { hours_with }

test "overlaps never take a line below zero" {
  listing = Listing {
    operations: [row("a", 1), row("b", 1), row("c", 1)],
    overlaps: [
      Overlap { between: ("a", "c"), hours: 0.7 },
      Overlap { between: ("b", "c"), hours: 0.7 },
    ],
  }

  expect hours_with(listing, ["a", "b", "c"]) == [1, 1, 0]
}

test "a listed time counts as it's written, even where its parts' times come to more" {
  var listing = front_end()
  listing.operations.push(row("fascia", 2.0, ["grille", "lamp"]))
  listing.overlaps.push(Overlap { between: ("fascia", "support"), hours: 0.6 })
  expect hours_with(listing, ["support", "fascia"]) == [6.0, 1.4]  // though both parts take 0.8
  expect hours_with(levels(3, level => level + 1), ["left-2", "right-2"]) == [3, 1]
}

test "times that fall short of their parts' at every level are refused before they overflow" {
  expect hours_with(levels(70, _ => 1), ["left-69", "right-69"]) fails TooLarge {}
}

// Returns a job of body work at 60.00 an hour. Each approved line is an id and its hours.
fn body_job(operations: List<Operation>, overlaps: List<Overlap>, lines: [(Text, Hours)]) -> Job {
  approved = lines.map(((id, hours)) => ApprovedOperation { id, hours, amount: cost_of(hours, 60) })
  Job { ..approving(approved), tables: Listing { operations, overlaps } }
}

fn overlap(a: Str, b: Str, hours: Hours) -> Overlap { Overlap { between: (a, b), hours } }

// The bumper is shorter than its two parts together.
fn short_bumper() -> List<Operation> {
  [
    row("lamp", 1.0),
    row("grille", 1.0),
    row("bumper", 1.2, ["lamp", "grille"]),
    row("support", 5.0, ["lamp", "grille"]),
  ]
}

const add_support = Change { add_operations: ["support"] }

test "a line loses no more for an assembly's parts than that assembly takes" {
  job = body_job(short_bumper(), [], [("bumper", 1.2)])
    .then(add_support)
    .then(Change { drop_operations: ["bumper"] })

  expect job.totals_to_date() == [300.00, 300.00]
  expect job.printed() == [
    [
      "added support 3.80 228.00 1.00 h off, lamp is already paid for; "
        + "0.20 h off, grille is already paid for",
      "total 228.00",
    ],
    ["changed support 1.20 72.00", "removed bumper -1.20 -72.00", "total 0.00"],
  ]
}

test "a long line on the estimate doesn't let another lose more to a short one" {
  operations = short_bumper() + [row("roof", 10.0)]
  var job = body_job(operations, [], [("roof", 10.0), ("bumper", 1.2)]).then(add_support)
  expect job.totals_to_date() == [900.00]

  job.tables.overlaps.push(overlap("roof", "support", 0.5))
  expect job.totals_to_date() == [870.00]
}

test "a line loses no more for its parts' overlaps with another than that one takes" {
  job = body_job(
    [row("clip", 1.0), row("stay", 1.0), row("liner", 1.0), row("rail", 5.0, ["clip", "stay"])],
    [overlap("clip", "liner", 0.8), overlap("stay", "liner", 0.8)],
    [("liner", 1.0)],
  ).then(Change { add_operations: ["rail"] })

  expect job.totals_to_date() == [300.00]
  expect job.printed() == [
    [
      "added rail 4.00 240.00 0.80 h off, overlaps liner; 0.20 h off, overlaps liner",
      "total 240.00",
    ],
  ]
}

test "a line loses all of the longest operation that it repeats, in either order" {
  left = row("left", 9.0, ["bumper", "support"])
  right = row("right", 9.0, each<List<Text>>(["bumper", "support"], ["support", "bumper"]))
  job = body_job(short_bumper() + [left, right], [], [("left", 9.0)])
    .then(Change { add_operations: ["right"] })
  expect job.repair().supplements[0].lines.map(each => (each.hours, each.amount))
    == [(4.00, 240.00)]
}

test "a line loses all of its longest overlap, in any order" {
  var job = body_job(
    [
      row("lamp", 0.5),
      row("bumper", 2.0, ["lamp"]),
      row("fender", 2.0, ["lamp"]),
      row("apron", 4.0),
    ],
    [
      overlap("apron", "lamp", 0.5),
      overlap("apron", "bumper", 0.2),
      overlap("apron", "fender", 0.6),
    ],
    [("bumper", 2.0), ("fender", 1.5)],
  ).then(Change { add_operations: ["apron"] })

  job.tables.overlaps.swap(0, each(0..3))
  job.tables.overlaps.swap(1, each(1..3))
  expect job.printed() == [["added apron 3.40 204.00 0.60 h off, overlaps fender", "total 204.00"]]
}

// Returns every time that the tables put in both of two lines. Finished work that's billed on top
// of a line has none in common with it, since it's done again.
fn times_in_common(listing: Listing, a: Str, b: Str) -> List<Hours> {
  (own, other) = (work_in(listing, a), work_in(listing, b))
  if own.has(b) or other.has(a) { return [] }
  listed = listing.overlaps.filter(overlap => {
    (x, y) = overlap.between
    own.has(x) and other.has(y) or own.has(y) and other.has(x)
  })

  in_both(listing, a, b).map(each => each.hours) + listed.map(each => each.hours)
}

test "operations that share time are paid at least the hours of the longest" (seed: u64) {
  var rng = random.new(seed)
  for _ in 0..jobs_per_seed {
    listing = draw_listing(edit rng)
    lines = billed(listing, draw_plan(edit rng, listing).tasks)
    for line in lines {
      group = graph.reachable([line.id], id => {
        lines.map(other => other.id).filter(other => times_in_common(listing, id, other).size > 0)
      })

      expect lines.filter(each => group.has(each.id)).sum(each => each.hours) >= line.full
    }
  }
}

test "a line loses no more to an earlier one than that takes, or than they share" (seed: u64) {
  var rng = random.new(seed)
  for _ in 0..jobs_per_seed {
    listing = draw_listing(edit rng)
    lines = billed(listing, draw_plan(edit rng, listing).tasks)
    for at, line in lines {
      expect line.full.units - line.hours.units <= lines[..at].sum(earlier => {
        min(earlier.full, times_in_common(listing, line.id, earlier.id).sum()).units
      })
    }
  }
}

test "a line loses at least the longest time that it's known to repeat" (seed: u64) {
  var rng = random.new(seed)
  for _ in 0..jobs_per_seed {
    listing = draw_listing(edit rng)
    lines = billed(listing, draw_plan(edit rng, listing).tasks)
    for at, line in lines {
      if lines[..at].any(finished => work_in(listing, line.id).has(finished.id)) { continue }
      lost = line.full - line.hours
      for earlier in lines[..at] {
        expect lost >= longest(in_both(listing, line.id, earlier.id))
        for overlap in listing.overlaps {
          if [(line.id, earlier.id), (earlier.id, line.id)].has(overlap.between) {
            expect lost >= overlap.hours
          }
        }
      }
    }
  }
}

// Returns the same tables, with each `includes`, the overlaps and their two ids in some other
// order.
fn shuffled(take listing: Listing, edit rng: random.Rng) -> Listing {
  for edit operation in listing.operations { rng.shuffle(edit operation.includes) }
  rng.shuffle(edit listing.overlaps)
  for edit overlap in listing.overlaps {
    if rng.chance(0.5) { overlap.between = (overlap.between.1, overlap.between.0) }
  }

  listing
}

test "the order of the tables' lists never changes a line's hours" (seed: u64) {
  var rng = random.new(seed)
  for _ in 0..jobs_per_seed {
    listing = draw_listing(edit rng)
    twin = shuffled(listing, edit rng)
    var same_draws = copy rng
    expect billed(twin, draw_plan(edit same_draws, twin).tasks)
      == billed(listing, draw_plan(edit rng, listing).tasks)
  }
}
