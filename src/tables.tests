import ./samples { front_end, front_end_tables, row }

test "an operation includes whatever its parts include" {
  tables = front_end_tables()
  expect tables.included_in("support") == Set.of<Text>(["bumper", "grille", "lamp"])
  expect tables.included_in("grille").is_empty()
}

test "overlaps and neighbors go both ways" {
  tables = front_end_tables()
  expect tables.overlaps_of("support").get("apron") == 1.0
  expect tables.overlaps_of("apron").get("support") == 1.0
  expect tables.neighbors_of("paint-fender") == ["paint-hood", "paint-door"]
}

fn with_operations(operations: List<Operation>) -> Tables { Tables(Listing { operations }) }

test "an operation that's repeated, missing or inside itself is refused" {
  expect with_operations([row("a", 1), row("a", 2)]) fails :listed_twice("a")
  expect with_operations([row("a", 1, ["b"])]) fails :unknown_operation("b")
  expect with_operations([row("a", 1, ["a"])]) fails :includes_itself("a")
  expect with_operations([row("a", 1, ["b"]), row("b", 1, ["a"])]) fails :includes_itself(_)
}

fn with_overlap(a: Str, b: Str, hours: Hours) -> Tables {
  var listing = front_end()
  listing.overlaps.push(Overlap { between: (a, b), hours })
  Tables(listing)
}

test "an overlap that can't be right is refused" {
  expect with_overlap("lamp", "roof", 0.1) fails :unknown_operation("roof")
  expect with_overlap("apron", "support", 0.1) fails :overlap_listed_twice("apron", "support")
  expect with_overlap("lamp", "lamp", 0.1) fails :overlap_is_included("lamp", "lamp")
  expect with_overlap("grille", "support", 0.1) fails :overlap_is_included("grille", "support")
  expect with_overlap("apron", "lamp", 0.51) fails :overlap_too_long("apron", "lamp")
  expect with_overlap("apron", "lamp", 0.5).overlaps_of("lamp").size == 1
}

test "only paint operations have neighbors" {
  expect Tables(Listing { ..front_end(), neighbors: [("paint-hood", "fender")] }) fails :not_paint(
    "fender"
  )
  expect Tables(Listing {
    ..front_end(),
    neighbors: [("paint-hood", "roof")],
  }) fails :unknown_operation("roof")
}

type Name = a | b | c | d

// The claims say that a listing is recorded faithfully, but not which listings are accepted.
test "tables are refused just when an operation is inside itself" (inclusions: [(Name, Name)?; 5]) {
  direct = inclusions.filter_map(pair => pair)
  var inside = copy direct
  for middle in Name.all {
    for outer in Name.all {
      for inner in Name.all {
        if inside.has((outer, middle)) and inside.has((middle, inner)) {
          inside.push_unique((outer, inner))
        }
      }
    }
  }

  operations = Name.all.map(name => {
    row(name.name, 1, direct.filter(pair => pair.0 == name).map(pair => copy pair.1.name))
  })

  if Name.all.any(name => inside.has((name, name))) {
    expect with_operations(operations) fails :includes_itself(_)
  } else {
    expect with_operations(operations) succeeds
  }
}
