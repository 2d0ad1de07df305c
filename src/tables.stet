// The shop's tables of labor times: how long each operation takes, and how operations relate.
import graph
import ./units { Hours }

// Each trade has its own hourly rate.
pub type Trade = body | frame | mechanical | paint

// One row of the tables. Painting a panel is an operation too, whose trade is paint.
pub data Operation {
  id: Text,
  description: Text,
  trade: Trade = :body,
  hours: Hours,
  includes: List<Text> = [],  // operations whose time is already part of this one's
}

// Time that's in both of two operations, and is only needed once when both are done.
pub data Overlap { between: (Text, Text), hours: Hours }

// The tables as the shop writes them.
pub data Listing {
  operations: List<Operation>,
  overlaps: List<Overlap> = [],
  neighbors: List<(Text, Text)> = [],  // paint operations whose panels touch
  neighbor_saving: Hours = 0.4,        // the time saved on a panel that's painted with a neighbor
}

pub type TablesError =
  | listed_twice(Text)
  | unknown_operation(Text)
  | includes_itself(Text)
  | overlap_listed_twice(Text, Text)
  | overlap_is_included(Text, Text)
  | overlap_too_long(Text, Text)
  | not_paint(Text)

pub TablesError is Shown {
  fn text(self) -> Text {
    match self {
      :listed_twice(id) => "{id} is listed twice"
      :unknown_operation(id) => "{id} is named, but isn't listed as an operation"
      :includes_itself(id) => "{id} includes itself, directly or through other operations"
      :overlap_listed_twice(a, b) => "the overlap of {a} and {b} is listed twice"
      :overlap_is_included(a, b) => "{a} and {b} can't overlap, since one is part of the other"
      :overlap_too_long(a, b) => "the overlap of {a} and {b} is longer than one of them"
      :not_paint(id) => "{id} has a neighbor, but its trade isn't paint"
    }
  }
}

// Tables that have been checked. Overlaps and neighbors are kept under both of their operations.
pub type Tables {
  operations: Map<Text, Operation> = Map(),
  overlaps: Map<Text, Map<Text, Hours>> = Map(),
  neighbors: Map<Text, List<Text>> = Map(),
  pub readonly neighbor_saving: Hours,
}

pub fn Tables.new(listing: Listing) -> Tables {
  var tables = Tables { neighbor_saving: listing.neighbor_saving }
  for operation in listing.operations {
    if tables.operations.has(operation.id) { fail TablesError.listed_twice(operation.id) }
    tables.operations[operation.id] = operation
  }

  tables.check_includes()
  for overlap in listing.overlaps { tables.add_overlap(overlap) }
  for (a, b) in listing.neighbors {
    tables.add_neighbor(a, b)
    tables.add_neighbor(b, a)
  }

  tables
}

pub fn Tables.operation(self, id: Str) -> read Operation? { @operations.get(id) }

// Returns every operation that this one includes, directly or through others.
pub fn Tables.included_in(self, id: Str) -> Set<Text> {
  graph.reachable(@directly_included_in(id), inner => @directly_included_in(inner))
}

// Returns each operation that's listed as overlapping this one, with the time that they share.
pub fn Tables.overlaps_of(self, id: Str) -> Map<Text, Hours> { @overlaps.get(id) else Map() }

pub fn Tables.neighbors_of(self, id: Str) -> List<Text> { @neighbors.get(id) else [] }

fn Tables.directly_included_in(self, id: Str) -> List<Text> {
  operation = @operation(id) else panic("only listed operations are asked about")
  operation.includes
}

fn Tables.listed(self, id: Str) -> read Operation {
  @operations.get(id) else fail TablesError.unknown_operation(id)
}

// In a circle, each operation would be included in another, and none of them would be billed.
fn Tables.check_includes(self) {
  var edges = List<(Text, Text)>()
  for id, operation in @operations {
    for inner in operation.includes { edges.push((id, @listed(inner).id)) }
  }

  if graph.dependency_order(@operations.keys(), edges) is :cycle(ids) {
    fail TablesError.includes_itself(ids[0])
  }
}

fn Tables.add_overlap(edit self, overlap: Overlap) {
  (a, b) = overlap.between
  if overlap.hours > min(@listed(a).hours, @listed(b).hours) {
    fail TablesError.overlap_too_long(a, b)
  }

  if a == b or @included_in(a).has(b) or @included_in(b).has(a) {
    fail TablesError.overlap_is_included(a, b)
  }

  if @overlaps.get_or_insert(a, Map()).has(b) { fail TablesError.overlap_listed_twice(a, b) }
  @overlaps.get_or_insert(a, Map()).put(b, overlap.hours)
  @overlaps.get_or_insert(b, Map()).put(a, overlap.hours)
}

fn Tables.add_neighbor(edit self, id: Str, neighbor: Str) {
  if @listed(id).trade is not :paint { fail TablesError.not_paint(id) }
  @neighbors.get_or_insert(id, []).push(neighbor)
}
