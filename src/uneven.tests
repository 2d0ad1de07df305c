// Tries tables whose times needn't add up. Those have no one right answer, so these tests say what
// any fair answer has to meet. overlaps.tests has the tables that do add up.
import graph
import random
import ./cases/helpers/drawn {
  billed, draw_listing, draw_plan, in_both, jobs_per_seed, longest, work_in,
}
import ./tables { Listing }
import ./units { Hours }

// Returns every time that the tables put in both of two lines. Finished work that's billed on top
// of a line has none in common with it, since it's done again.
fn Listing.times_in_common(self, a: Str, b: Str) -> List<Hours> {
  (own, other) = (work_in(self, a), work_in(self, b))
  if own.has(b) or other.has(a) { return [] }
  listed = @overlaps.filter(overlap => {
    (x, y) = overlap.between
    own.has(x) and other.has(y) or own.has(y) and other.has(x)
  })

  in_both(self, a, b).map(each => each.hours) + listed.map(each => each.hours)
}

test "operations that share time are paid at least the hours of the longest" (seed: u64) {
  var rng = random.new(seed)
  for _ in 0..jobs_per_seed {
    listing = draw_listing(edit rng)
    lines = billed(listing, draw_plan(edit rng, listing).tasks)
    for line in lines {
      group = graph.reachable([line.id], id => {
        lines.map(other => other.id).filter(other => listing.times_in_common(id, other).size > 0)
      })

      expect lines.filter(each => group.has(each.id)).sum(each => each.hours) >= line.full
    }
  }
}

test "a line loses no more to an earlier one than that takes, or than they share" (seed: u64) {
  var rng = random.new(seed)
  for _ in 0..jobs_per_seed {
    listing = draw_listing(edit rng)
    lines = billed(listing, draw_plan(edit rng, listing).tasks)
    for at, line in lines {
      expect line.full.units - line.hours.units <= lines[..at].sum(earlier => {
        min(earlier.full, listing.times_in_common(line.id, earlier.id).sum()).units
      })
    }
  }
}

test "a line loses at least the longest time that it's known to repeat" (seed: u64) {
  var rng = random.new(seed)
  for _ in 0..jobs_per_seed {
    listing = draw_listing(edit rng)
    lines = billed(listing, draw_plan(edit rng, listing).tasks)
    for at, line in lines {
      if lines[..at].any(finished => work_in(listing, line.id).has(finished.id)) { continue }
      lost = line.full - line.hours
      for earlier in lines[..at] {
        expect lost >= longest(in_both(listing, line.id, earlier.id))
        for overlap in listing.overlaps {
          if [(line.id, earlier.id), (earlier.id, line.id)].has(overlap.between) {
            expect lost >= overlap.hours
          }
        }
      }
    }
  }
}

// Returns the same tables, with each `includes`, the overlaps and their two ids in some other
// order.
fn shuffled(take listing: Listing, edit rng: random.Rng) -> Listing {
  for edit operation in listing.operations { rng.shuffle(edit operation.includes) }
  rng.shuffle(edit listing.overlaps)
  for edit overlap in listing.overlaps {
    if rng.chance(0.5) { overlap.between = (overlap.between.1, overlap.between.0) }
  }

  listing
}

test "the order of the tables' lists never changes a line's hours" (seed: u64) {
  var rng = random.new(seed)
  for _ in 0..jobs_per_seed {
    listing = draw_listing(edit rng)
    twin = shuffled(listing, edit rng)
    var same_draws = copy rng
    expect billed(twin, draw_plan(edit same_draws, twin).tasks)
      == billed(listing, draw_plan(edit rng, listing).tasks)
  }
}
