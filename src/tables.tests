import ./samples { front_end, front_end_tables, row }

test "an operation includes whatever its parts include" {
  tables = front_end_tables()
  expect tables.included_in("support") == Set.of<Text>(["bumper", "grille", "lamp"])
  expect tables.included_in("grille").is_empty()
}

test "overlaps and neighbors go both ways" {
  tables = front_end_tables()
  expect tables.overlaps_of("support").get("apron") == 1.0
  expect tables.overlaps_of("apron").get("support") == 1.0
  expect tables.neighbors_of("paint-fender") == ["paint-hood", "paint-door"]
}

fn with_operations(operations: List<Operation>) -> Tables { Tables(Listing { operations }) }

test "an operation that's repeated, missing or inside itself is refused" {
  expect with_operations([row("a", 1), row("a", 2)]) fails :listed_twice("a")
  expect with_operations([row("a", 1, ["b"])]) fails :unknown_operation("b")
  expect with_operations([row("a", 1, ["a"])]) fails :includes_itself("a")
  expect with_operations([row("a", 1, ["b"]), row("b", 1, ["a"])]) fails :includes_itself(_)
}

fn with_overlap(a: Str, b: Str, hours: Hours) -> Tables {
  var listing = front_end()
  listing.overlaps.push(Overlap { between: (a, b), hours })
  Tables(listing)
}

test "an overlap that can't be right is refused" {
  expect with_overlap("lamp", "roof", 0.1) fails :unknown_operation("roof")
  expect with_overlap("apron", "support", 0.1) fails :overlap_listed_twice("apron", "support")
  expect with_overlap("lamp", "lamp", 0.1) fails :overlap_is_included("lamp", "lamp")
  expect with_overlap("grille", "support", 0.1) fails :overlap_is_included("grille", "support")
  expect with_overlap("apron", "lamp", 0.51) fails :overlap_too_long("apron", "lamp")
  expect with_overlap("apron", "lamp", 0.5).overlaps_of("lamp").size == 1
}

test "only paint operations have neighbors" {
  expect Tables(Listing { ..front_end(), neighbors: [("paint-hood", "fender")] }) fails :not_paint(
    "fender"
  )
  expect Tables(Listing {
    ..front_end(),
    neighbors: [("paint-hood", "roof")],
  }) fails :unknown_operation("roof")
}

type Name = a | b | c | d

fn at_any_depth(inclusions: [(Name, Name)]) -> List<(Name, Name)> {
  var inside = copy inclusions
  for middle in Name.all {
    for outer in Name.all {
      for inner in Name.all {
        if inside.has((outer, middle)) and inside.has((middle, inner)) {
          inside.push_unique((outer, inner))
        }
      }
    }
  }

  inside
}

// The claims say that a listing is recorded faithfully, but not that a sound one is accepted.
test "tables are refused just when an operation is inside itself" (inclusions: [(Name, Name)?; 5]) {
  direct = inclusions.filter_map(pair => pair)
  inside = at_any_depth(direct)
  operations = Name.all.map(name => {
    row(name.name, 1, direct.filter(pair => pair.0 == name).map(pair => copy pair.1.name))
  })

  if Name.all.any(name => inside.has((name, name))) {
    expect with_operations(operations) fails :includes_itself(_)
  } else {
    expect with_operations(operations) succeeds
  }
}

type FewHours = Int where 0 <= it <= 2

// Tables that have no mistakes, except perhaps for a contradiction. The later letter of each pair
// includes the earlier, and the two that may overlap are never inside each other.
data Draft {
  rows: [(FewHours, Bool); 4],
  pairs: [(Name, Name); 5],
  overlap: (Name, Name, FewHours),
}

fn Draft.hours(self, name: Name) -> Int { @rows[Int(name)].0 }

fn Draft.is_paint(self, name: Name) -> Bool { @rows[Int(name)].1 }

fn Draft.inclusions(self) -> List<(Name, Name)> {
  @pairs.filter(((x, y)) => x != y).map(((x, y)) => if x.name > y.name { (x, y) } else { (y, x) })
}

fn Draft.overlaps(self) -> List<(Name, Name, Int)> {
  (x, y, hours) = @overlap
  inside = at_any_depth(@inclusions())
  if x == y or inside.has((x, y)) or inside.has((y, x)) { return [] }
  [(x, y, min(hours, min(@hours(x), @hours(y))))]
}

fn Draft.listing(self) -> Listing {
  Listing {
    operations: Name.all.map(name => {
      inside = @inclusions().filter(pair => pair.0 == name).map(pair => copy pair.1.name)
      trade: Trade = if @is_paint(name) { :paint } else { :frame }
      row(name.name, Hours.units(100 * @hours(name)), inside, trade)
    }),
    overlaps: @overlaps().map(((x, y, hours)) => {
      Overlap { between: (x.name, y.name), hours: Hours.units(100 * hours) }
    }),
  }
}

fn Draft.contradictions(self) -> List<TablesError> {
  var found = List<TablesError>()
  inside = at_any_depth(@inclusions())
  for (outer, inner) in inside {
    if @is_paint(inner) and not @is_paint(outer) {
      found.push(:includes_paint(outer.name, inner.name))
    }

    if @hours(outer) < @hours(inner) { found.push(:includes_longer(outer.name, inner.name)) }
    for (x, y, hours) in @overlaps() {
      if x == outer and inside.has((y, inner)) and hours < @hours(inner) {
        found.push(:overlap_too_short(x.name, y.name, inner.name))
      }
    }
  }

  found
}

test "tables are refused just when they contradict themselves, and for a true reason" (
  draft: Draft,
) {
  _ = Tables(draft.listing()) catch reason {
    expect draft.contradictions().has(reason)
    return
  }

  expect draft.contradictions() == []
}

test "an overlap is compared with work that's deep inside both of its sides" {
  var listing = front_end()
  listing.operations.push(row("shell", 1.0, ["grille"]))
  listing.operations.push(row("nose", 2.0, ["shell"]))
  listing.overlaps.push(Overlap { between: ("nose", "support"), hours: 0.29 })
  expect Tables(listing) fails :overlap_too_short("nose", "support", "grille")
}
