// Finds the panels that take less time because they're painted with a neighbor.
import graph
import ./plan { Task }
import ./tables { Tables }

// For each billed paint operation, the ones that it touches.
pub type Seams = Map<Text, List<Text>>

// `panels`, here and below, has the billed paint operations, by id.
pub fn seams_among(tables: Tables, panels: Map<Text, Task>) -> Seams {
  claim every id, others in result {
    every other in others { paints_beside(tables, id, other) }
  }

  var painters = Map<Text, List<Text>>()
  for id, _ in panels {
    for work in tables.work_in(id) {
      invariant are_painters(painters, tables)

      painters.get_or_insert(work, []).push(id)
    }
  }

  Map.of(panels.keys(), id => (id, touched_by(tables, painters, id)))
}

// `painters` has the billed paint operations that each panel is, or is included in.
fn touched_by(tables: Tables, painters: Map<Text, List<Text>>, id: Str) -> List<Text> {
  proved require are_painters(painters, tables)
  claim every other in result { paints_beside(tables, id, other) }

  own = tables.work_in(id).filter(work => tables.operation(work)?.trade == :paint)
  var beside = Set<Text>()
  for panel in own {
    for neighbor in tables.neighbors_of(panel) {
      invariant every other in beside { have_a_seam(tables, id, other) }

      beside.extend(painters.get(neighbor) else [])
    }
  }

  listed = Set.of(tables.neighbors_of(id))
  beside.keys().filter(other => listed.has(other) or not own.has_any(tables.work_in(other)))
}

spec fn are_painters(painters: Map<Text, List<Text>>, tables: Tables) -> Bool {
  every work: Text, id: Text {
    if is_under(painters, work, id) { tables.takes(id, work) }
  }
}

// Whether a panel that one operation is or includes is a neighbor of one that the other is or
// includes. Two that have a panel in common have to be neighbors themselves.
pub spec fn paints_beside(tables: Tables, a: Str, b: Str) -> Bool {
  has_common_panel = any panel: Text {
    tables.takes(a, panel) and tables.takes(b, panel) and is_panel(tables, panel)
  }

  if has_common_panel { tables.touch(a, b) } else { have_a_seam(tables, a, b) }
}

spec fn is_panel(tables: Tables, id: Str) -> Bool { tables.operation(id)?.trade == :paint }

spec fn have_a_seam(tables: Tables, a: Str, b: Str) -> Bool {
  any own: Text, other: Text {
    tables.takes(a, own) and tables.takes(b, other) and tables.touch(own, other)
  }
}

spec fn is_under(lists: Map<Text, List<Text>>, key: Str, id: Str) -> Bool {
  lists.get(key) is some(ids) and any each in ids { each == id }
}

// Returns the panel that takes the full time for this one's run of touching panels, or none if
// that's this panel. It's the first of the run in `panels`, so a run saves the same time whatever
// order its panels were found in.
pub fn painted_with(seams: Seams, panels: Map<Text, Task>, panel: Task) -> Text? {
  // Nothing is saved without an earlier panel, and a neighbor that's wet at the same time.
  claim if result is some(first) {
    any at, id in panels.keys() {
      id == first and not panels.keys()[..at + 1].has(panel.operation.id)
    }
  }

  claim if result is not none { panels.has(panel.operation.id) }
  claim if result is not none {
    any id, other in panels {
      id != panel.operation.id
        and is_under(seams, panel.operation.id, id)
        and are_wet_together(panel, other)
    }
  }

  run = graph.reachable([panel.operation.id], id => next_in_run(seams, panels, panel, id))

  // A run that goes anywhere goes first to a neighbor.
  spec reached = run.keys()
  prove reached[0] == panel.operation.id
  prove if reached.size > 1 {
    reached[1] != panel.operation.id
      and is_under(seams, panel.operation.id, reached[1])
      and panels.get(reached[1]) is some(next)
      and are_wet_together(panel, next)
  }

  for id, _ in panels {
    invariant not panels.keys()[..panels.size - _rest.size()].has(panel.operation.id)

    if id == panel.operation.id { break }
    if run.has(id) { return id }
  }

  none
}

// Returns the neighbors that carry `panel`'s run on from `id`. Each has to suit both of those, or
// the run could cross a seam where one side was dry before the other was found.
fn next_in_run(seams: Seams, panels: Map<Text, Task>, panel: Task, id: Str) -> List<Text> {
  claim every neighbor in result {
    is_under(seams, id, neighbor)
      and panels.get(neighbor) is some(next)
      and are_wet_together(panel, next)
  }

  last = panels.get(id) else return []
  touching = seams.get(id) else panic("each panel has a list of seams")
  touching.filter(neighbor => {
    panels.get(neighbor) is some(next)
      and can_be_painted_together(last, next)
      and can_be_painted_together(panel, next)
  })
}

// A panel that's added after its neighbor was painted needs its own masking and mixing.
fn can_be_painted_together(a: Task, b: Task) -> Bool {
  not a.was_finished_before(b) and not b.was_finished_before(a)
}

pub spec fn are_wet_together(a: Task, b: Task) -> Bool {
  a.done_by == b.done_by
    or (a.done_by is not some(first) or first > b.added_by)
      and (b.done_by is not some(second) or second > a.added_by)
}
