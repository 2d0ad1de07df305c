// Finds the panels that take less time because they're painted with a neighbor.
import graph
import ./plan { Task }
import ./tables { Tables }

// Returns the panel that takes the full time for this one's run of touching panels, or none if
// that's this panel. It's the first of the run in `panels`, so a run saves the same time whatever
// order its panels were found in. `panels` has the billed paint operations, by id.
pub fn painted_with(tables: Tables, panels: Map<Text, Task>, panel: Task) -> Text? {
  run = graph.reachable([panel.operation.id], id => {
    tables.neighbors_of(id).filter(neighbor => {
      panels.get(neighbor) is some(other) and can_be_painted_together(panel, other)
    })
  })

  for id, _ in panels {
    if id == panel.operation.id { break }
    if run.has(id) { return id }
  }

  none
}

// A panel that's added after its neighbor was painted needs its own masking and mixing.
fn can_be_painted_together(a: Task, b: Task) -> Bool {
  not a.was_finished_before(b) and not b.was_finished_before(a)
}
