// The shop's tables of labor times: how long each operation takes, and how operations relate.
part proofs/tables

import graph
import ./units { Hours }

// Each trade has its own hourly rate.
pub type Trade = body | frame | mechanical | paint

// One row of the tables. Painting a panel is an operation too, whose trade is paint.
pub data Operation {
  id: Text,
  description: Text,
  trade: Trade = :body,
  hours: Hours,
  includes: List<Text> = [],  // operations whose time is already part of this one's
}

// Time that's in both of two operations, and is only needed once when both are done.
pub data Overlap { between: (Text, Text), hours: Hours }

// The tables as the shop writes them.
pub data Listing {
  operations: List<Operation>,
  overlaps: List<Overlap> = [],
  neighbors: List<(Text, Text)> = [],  // paint operations whose panels touch
  neighbor_saving: Hours = 0.4,        // the time saved on a panel that's painted with a neighbor
}

pub type TablesError =
  | listed_twice(Text)
  | unknown_operation(Text)
  | includes_itself(Text)
  | overlap_listed_twice(Text, Text)
  | overlap_is_included(Text, Text)
  | overlap_too_long(Text, Text)
  | not_paint(Text)
  | includes_paint(Text, Text)
  | includes_longer(Text, Text)
  | overlap_too_short(Text, Text, Text)

pub TablesError is Shown {
  fn text(self) -> Text {
    match self {
      :listed_twice(id) => "{id} is listed twice"
      :unknown_operation(id) => "{id} is named, but isn't listed as an operation"
      :includes_itself(id) => "{id} includes itself, directly or through other operations"
      :overlap_listed_twice(a, b) => "the overlap of {a} and {b} is listed twice"
      :overlap_is_included(a, b) => "{a} and {b} can't overlap, since one is part of the other"
      :overlap_too_long(a, b) => "the overlap of {a} and {b} is longer than one of them"
      :not_paint(id) => "{id} has a neighbor, but its trade isn't paint"
      :includes_paint(id, inner) => "{id} includes {inner}, which is paint, but its own trade isn't"
      :includes_longer(id, inner) => "{id} is shorter than {inner}, which it includes"
      :overlap_too_short(a, b, inner) =>
        "the overlap of {a} and {b} is shorter than {inner}, which both include"
    }
  }
}

// Tables that have been checked. Overlaps and neighbors are kept under both of their operations.
pub type Tables {
  operations: Map<Text, Operation> = Map(),
  overlaps: Map<Text, Map<Text, Hours>> = Map(),
  neighbors: Map<Text, List<Text>> = Map(),
  pub readonly neighbor_saving: Hours,
}
  claim every id, operation in @operations { operation.id == id }
  claim every a: Text, b: Text, hours: Hours {
    @lists_overlap(a, b, hours) == @lists_overlap(b, a, hours)
  }

pub fn Tables.new(listing: Listing) -> Tables fails TablesError {
  // The tables say all that the shop listed, and nothing else.
  claim if succeeds { result.neighbor_saving == listing.neighbor_saving }
  claim if succeeds {
    every row in listing.operations { result.operation(row.id) == row }
  }

  claim if succeeds {
    every at, row in listing.operations { result.position(row.id) == at }
  }

  claim if succeeds {
    every id: Text {
      if result.operation(id) is some(row) { listing.operations.has(row) }
    }
  }

  claim if succeeds { result.has_overlaps(listing.overlaps) }
  claim if succeeds { result.has_neighbors(listing.neighbors) }

  claim if succeeds { result.is_sound() }

  var tables = Tables { neighbor_saving: listing.neighbor_saving }
  for at, operation in listing.operations {
    invariant tables.operations.size == at

    if tables.operations.has(operation.id) { fail TablesError.listed_twice(operation.id) }
    tables.operations[operation.id] = operation
  }

  tables.check_includes()
  for overlap in listing.overlaps { tables.add_overlap(overlap) }

  for at, (a, b) in listing.neighbors {
    invariant tables.has_neighbors(listing.neighbors[..at])

    tables.add_neighbor(a, b)
    tables.add_neighbor(b, a)
  }

  tables.check_assemblies()
  for overlap in listing.overlaps { tables.check_shared_work(overlap) }

  proof assemblies_are_sound(tables)
  tables
}

pub fn Tables.operation(self, id: Str) -> read Operation? { @operations.get(id) }

// Returns where an operation comes in the shop's listing.
internal fn Tables.position(self, id: Str) -> Int? { @operations.position(id) }

// Returns every operation that this one includes, directly or through others.
internal fn Tables.included_in(self, id: Str) -> Set<Text> {
  claim every inner: Text { result.has(inner) == @includes(id, inner) }

  found = graph.reachable(@directly_included_in(id), inner => @directly_included_in(inner))
  prove every inner: Text, depth: Depth {
    if @includes_within(id, inner, depth.levels) { found.has(inner) }
  } by {
    search_misses_nothing(self, id, found, depth.levels)
  }

  prove every at, inner in found.keys() {
    @includes_within(id, inner, Depth { levels: at }.levels)
  } by {
    search_adds_nothing(self, id, found.keys(), at)
  }

  found
}

// Returns this operation, and every one that it includes.
internal fn Tables.work_in(self, id: Str) -> Set<Text> {
  var work = @included_in(id)
  work.add(id)
  work
}

// Whether the rows' `includes` lead from one operation to the other, in any number of steps.
pub spec fn Tables.includes(self, outer: Str, inner: Str) -> Bool {
  any depth: Depth { @includes_within(outer, inner, depth.levels) }
}

// Whether doing an operation means doing this work.
pub spec fn Tables.takes(self, id: Str, work: Str) -> Bool { work == id or @includes(id, work) }

// Whether two operations are the same one, or overlap, for at least this long.
pub spec fn Tables.has_in_common(self, a: Str, b: Str, hours: Hours) -> Bool {
  if a == b {
    @operations.get(a) is some(row) and hours <= row.hours
  } else {
    any listed: Hours { @lists_overlap(a, b, listed) and hours <= listed }
  }
}

// Whether all work that's inside other work, however deep, keeps its time and its paint materials.
spec fn Tables.is_sound(self) -> Bool {
  (every outer: Text, inner: Text {
    if @includes(outer, inner) { @has_room_for(outer, inner) }
  })
    and every a: Text, b: Text, hours: Hours {
      if @lists_overlap(a, b, hours) { @covers_shared_work(a, b, hours) }
    }
}

spec fn Tables.has_room_for(self, outer: Str, inner: Str) -> Bool {
  @operations.get(outer) is some(assembly)
    and @operations.get(inner) is some(row)
    and row.hours <= assembly.hours
    and (row.trade is not :paint or assembly.trade is :paint)
}

spec fn Tables.covers_shared_work(self, a: Str, b: Str, hours: Hours) -> Bool {
  every inner, row in @operations {
    if @includes(a, inner) and @includes(b, inner) { row.hours <= hours }
  }
}

spec data Depth { levels: Int }

spec fn Tables.includes_within(self, outer: Str, inner: Str, levels: Int) -> Bool {
  decreases levels

  @directly_includes(outer, inner)
    or levels > 0 and any middle: Text {
      @includes_within(outer, middle, levels - 1) and @directly_includes(middle, inner)
    }
}

spec fn Tables.directly_includes(self, outer: Str, inner: Str) -> Bool {
  @operations.get(outer) is some(row) and any id in row.includes { id == inner }
}

// Whether two operations are listed as overlapping for just this long.
pub spec fn Tables.lists_overlap(self, a: Str, b: Str, hours: Hours) -> Bool {
  @overlaps.get(a) is some(others) and others.get(b) == hours
}

// Whether two panels are listed as neighbors. paint.stet says when two operations touch.
pub spec fn Tables.lists_neighbors(self, a: Str, b: Str) -> Bool {
  @neighbors.get(a) is some(others) and any id in others { id == b }
}

spec fn Tables.has_overlaps(self, rows: [Overlap]) -> Bool {
  every a: Text, b: Text, hours: Hours {
    @lists_overlap(a, b, hours) == any row in rows { row.says(a, b, hours) }
  }
}

spec fn Tables.has_neighbors(self, rows: [(Text, Text)]) -> Bool {
  every a: Text, b: Text {
    @lists_neighbors(a, b) == (rows.has((a, b)) or rows.has((b, a)))
  }
}

spec fn Overlap.says(self, a: Str, b: Str, hours: Hours) -> Bool {
  @hours == hours and (@between.0 == a and @between.1 == b or @between.0 == b and @between.1 == a)
}

// Returns each operation that's listed as overlapping this one, with the time that they share.
internal fn Tables.overlaps_of(self, id: Str) -> Map<Text, Hours> { @overlaps.get(id) else Map() }

internal fn Tables.neighbors_of(self, id: Str) -> List<Text> { @neighbors.get(id) else [] }

fn Tables.directly_included_in(self, id: Str) -> List<Text> {
  operation = @operation(id) else panic("only listed operations are asked about")
  operation.includes
}

fn Tables.listed(self, id: Str) -> read Operation {
  @operations.get(id) else fail TablesError.unknown_operation(id)
}

// In a circle, each operation would be included in another, and none of them would be billed.
fn Tables.check_includes(self) {
  var edges = List<(Text, Text)>()
  for id, operation in @operations {
    for inner in operation.includes { edges.push((id, @listed(inner).id)) }
  }

  if graph.dependency_order(@operations.keys(), edges) is :cycle(ids) {
    fail TablesError.includes_itself(ids[0])
  }
}

// Included work is free, so paint inside another trade's work would lose its materials, and finding
// an assembly that's shorter than a part would lower the bill. What holds for each row's own
// `includes` holds at any depth.
fn Tables.check_assemblies(self) {
  claim if succeeds {
    every outer: Text, inner: Text {
      if @directly_includes(outer, inner) { @has_room_for(outer, inner) }
    }
  }

  for id, assembly in @operations {
    for inner in assembly.includes {
      row = @listed(inner)
      if row.trade is :paint and assembly.trade is not :paint {
        fail TablesError.includes_paint(id, inner)
      }

      if row.hours > assembly.hours { fail TablesError.includes_longer(id, inner) }
    }
  }
}

// An overlap replaces whatever its sides' parts share, so a short one would bill a part twice.
fn Tables.check_shared_work(self, overlap: Overlap) {
  claim if succeeds {
    @covers_shared_work(overlap.between.0, overlap.between.1, overlap.hours)
  }

  (a, b) = overlap.between
  for inner in @included_in(a).intersection(@included_in(b)) {
    if @listed(inner).hours > overlap.hours { fail TablesError.overlap_too_short(a, b, inner) }
  }
}

fn Tables.add_overlap(edit self, overlap: Overlap) {
  claim if succeeds {
    every x: Text, y: Text, hours: Hours {
      @lists_overlap(x, y, hours)
        == ((old self).lists_overlap(x, y, hours) or overlap.says(x, y, hours))
    }
  }

  (a, b) = overlap.between
  if overlap.hours > min(@listed(a).hours, @listed(b).hours) {
    fail TablesError.overlap_too_long(a, b)
  }

  if a == b or @included_in(a).has(b) or @included_in(b).has(a) {
    fail TablesError.overlap_is_included(a, b)
  }

  if @overlaps.get_or_insert(a, Map()).has(b) { fail TablesError.overlap_listed_twice(a, b) }
  @overlaps.get_or_insert(a, Map()).put(b, overlap.hours)
  @overlaps.get_or_insert(b, Map()).put(a, overlap.hours)
}

fn Tables.add_neighbor(edit self, id: Str, neighbor: Str) {
  claim if succeeds {
    every a: Text, b: Text {
      @lists_neighbors(a, b) == ((old self).lists_neighbors(a, b) or a == id and b == neighbor)
    }
  }

  if @listed(id).trade is not :paint { fail TablesError.not_paint(id) }
  @neighbors.get_or_insert(id, []).push(neighbor)
}
