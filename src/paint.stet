// Finds the panels that take less time because they're painted with a neighbor.
import graph
import ./plan { Task }
import ./tables { Tables }

// Returns the panel that takes the full time for this one's run of touching panels, or none if
// that's this panel. It's the first of the run in `panels`, so a run saves the same time whatever
// order its panels were found in. `panels` has the billed paint operations, by id.
pub fn painted_with(tables: Tables, panels: Map<Text, Task>, panel: Task) -> Text? {
  // Nothing is saved without an earlier panel, and a neighbor that's wet at the same time.
  claim if result is some(first) {
    any at, id in panels.keys() {
      id == first and not panels.keys()[..at + 1].has(panel.operation.id)
    }
  }

  claim if result is not none { panels.has(panel.operation.id) }
  claim if result is not none {
    any id, other in panels {
      id != panel.operation.id
        and tables.touch(panel.operation.id, id)
        and are_wet_together(panel, other)
    }
  }

  run = graph.reachable([panel.operation.id], id => next_in_run(tables, panels, panel, id))

  // A run that goes anywhere goes first to a neighbor.
  spec reached = run.keys()
  prove reached[0] == panel.operation.id
  prove if reached.size > 1 {
    reached[1] != panel.operation.id
      and tables.touch(panel.operation.id, reached[1])
      and panels.get(reached[1]) is some(next)
      and are_wet_together(panel, next)
  }

  for id, _ in panels {
    invariant not panels.keys()[..panels.size - _rest.size()].has(panel.operation.id)

    if id == panel.operation.id { break }
    if run.has(id) { return id }
  }

  none
}

// Returns the neighbors that carry `panel`'s run on from `id`. Each has to suit both of those, or
// the run could cross a seam where one side was dry before the other was found.
fn next_in_run(tables: Tables, panels: Map<Text, Task>, panel: Task, id: Str) -> List<Text> {
  claim every neighbor in result {
    tables.touch(id, neighbor)
      and panels.get(neighbor) is some(next)
      and are_wet_together(panel, next)
  }

  last = panels.get(id) else return []
  tables.neighbors_of(id).filter(neighbor => {
    panels.get(neighbor) is some(next)
      and can_be_painted_together(last, next)
      and can_be_painted_together(panel, next)
  })
}

// A panel that's added after its neighbor was painted needs its own masking and mixing.
fn can_be_painted_together(a: Task, b: Task) -> Bool {
  not a.was_finished_before(b) and not b.was_finished_before(a)
}

pub spec fn are_wet_together(a: Task, b: Task) -> Bool {
  a.done_by == b.done_by
    or (a.done_by is not some(first) or first > b.added_by)
      and (b.done_by is not some(second) or second > a.added_by)
}
