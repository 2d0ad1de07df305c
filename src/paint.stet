// Finds the paint operations that take less time because they're painted with a neighbor.
//
// A panel is a paint operation as the tables have it, and two panels are neighbors if the tables
// list them so. A billed operation has its own line, and may include several panels. Two of those
// touch through their panels, and a run is a chain of them that touch.
import graph
import ./plan { Task }
import ./tables { Tables }

// For each billed paint operation, the ones that it touches.
pub type Touching = Map<Text, List<Text>>

// `billed`, here and below, has the billed paint operations, by id.
pub fn touching_among(tables: Tables, billed: Map<Text, Task>) -> Touching {
  claim every id, others in result {
    every other in others { touch(tables, id, other) }
  }

  var containers = Map<Text, List<Text>>()
  for id, _ in billed {
    for work in tables.work_in(id) {
      invariant are_containers(containers, tables)

      containers.get_or_insert(work, []).push(id)
    }
  }

  Map.of(billed.keys(), id => (id, touched_by(tables, containers, id)))
}

// `containers` has the billed paint operations that each panel is, or is included in.
fn touched_by(tables: Tables, containers: Map<Text, List<Text>>, id: Str) -> List<Text> {
  proved require are_containers(containers, tables)
  claim every other in result { touch(tables, id, other) }

  panels = tables.work_in(id).filter(work => tables.operation(work)?.trade == :paint)
  var beside = Set<Text>()
  for panel in panels {
    for neighbor in tables.neighbors_of(panel) {
      invariant every other in beside { have_neighboring_panels(tables, id, other) }

      beside.extend(containers.get(neighbor) else [])
    }
  }

  listed = Set.of(tables.neighbors_of(id))
  beside.keys().filter(other => listed.has(other) or not panels.has_any(tables.work_in(other)))
}

spec fn are_containers(containers: Map<Text, List<Text>>, tables: Tables) -> Bool {
  every work: Text, id: Text {
    if maps_to(containers, work, id) { tables.takes(id, work) }
  }
}

// Whether a panel that one operation is or includes is a neighbor of one that the other is or
// includes. Two that have a panel in common have to be neighbors themselves.
pub spec fn touch(tables: Tables, a: Str, b: Str) -> Bool {
  has_common_panel = any panel: Text {
    tables.takes(a, panel) and tables.takes(b, panel) and is_panel(tables, panel)
  }

  if has_common_panel {
    tables.lists_neighbors(a, b)
  } else {
    have_neighboring_panels(tables, a, b)
  }
}

spec fn is_panel(tables: Tables, id: Str) -> Bool { tables.operation(id)?.trade == :paint }

spec fn have_neighboring_panels(tables: Tables, a: Str, b: Str) -> Bool {
  any own: Text, other: Text {
    tables.takes(a, own) and tables.takes(b, other) and tables.lists_neighbors(own, other)
  }
}

// Whether the map's list for this key has this id.
spec fn maps_to(lists: Map<Text, List<Text>>, key: Str, id: Str) -> Bool {
  lists.get(key) is some(ids) and any each in ids { each == id }
}

// Returns the operation that takes the full time for this task's run, or none if that's this task.
// It's the first of the run in `billed`, so a run saves the same time whatever order its operations
// were found in.
pub fn painted_with(touching: Touching, billed: Map<Text, Task>, task: Task) -> Text? {
  // Nothing is saved without an earlier operation, and one that touches it while both are wet.
  claim if result is some(first) {
    any at, id in billed.keys() {
      id == first and not billed.keys()[..at + 1].has(task.operation.id)
    }
  }

  claim if result is not none { billed.has(task.operation.id) }
  claim if result is not none {
    any id, other in billed {
      id != task.operation.id
        and maps_to(touching, task.operation.id, id)
        and are_wet_together(task, other)
    }
  }

  run = graph.reachable([task.operation.id], id => next_in_run(touching, billed, task, id))

  // A run that goes anywhere goes first to an operation that this one touches.
  spec reached = run.keys()
  prove reached[0] == task.operation.id
  prove if reached.size > 1 {
    reached[1] != task.operation.id
      and maps_to(touching, task.operation.id, reached[1])
      and billed.get(reached[1]) is some(next)
      and are_wet_together(task, next)
  }

  for id, _ in billed {
    invariant not billed.keys()[..billed.size - _rest.size()].has(task.operation.id)

    if id == task.operation.id { break }
    if run.has(id) { return id }
  }

  none
}

// Returns the operations that carry `task`'s run on from `id`. Each has to suit both of those, or
// the run could pass between two of which one was dry before the other was found.
fn next_in_run(touching: Touching, billed: Map<Text, Task>, task: Task, id: Str) -> List<Text> {
  claim every other in result {
    maps_to(touching, id, other)
      and billed.get(other) is some(next)
      and are_wet_together(task, next)
  }

  last = billed.get(id) else return []
  others = touching.get(id) else panic("each billed operation has a list of those that it touches")
  others.filter(other => {
    billed.get(other) is some(next)
      and can_be_painted_together(last, next)
      and can_be_painted_together(task, next)
  })
}

// An operation that's added after another was painted needs its own masking and mixing.
fn can_be_painted_together(a: Task, b: Task) -> Bool {
  not a.was_finished_before(b) and not b.was_finished_before(a)
}

pub spec fn are_wet_together(a: Task, b: Task) -> Bool {
  a.done_by == b.done_by
    or (a.done_by is not some(first) or first > b.added_by)
      and (b.done_by is not some(second) or second > a.added_by)
}
