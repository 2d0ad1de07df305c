// Finds the panels that take less time because they're painted with a neighbor.
import graph
import ./plan { Task }
import ./tables { Tables }

// Returns the panel that takes the full time for this one's run of touching panels, or none if
// that's this panel. It's the first of the run in `panels`, so a run saves the same time whatever
// order its panels were found in. `panels` has the billed paint operations, by id.
pub fn painted_with(tables: Tables, panels: Map<Text, Task>, panel: Task) -> Text? {
  run = graph.reachable([panel.operation.id], id => next_in_run(tables, panels, panel, id))
  for id, _ in panels {
    if id == panel.operation.id { break }
    if run.has(id) { return id }
  }

  none
}

// Returns the neighbors that carry `panel`'s run on from `id`. Each has to suit both of those, or
// the run could cross a seam where one side was dry before the other was found.
fn next_in_run(tables: Tables, panels: Map<Text, Task>, panel: Task, id: Str) -> List<Text> {
  last = panels.get(id) else return []
  tables.neighbors_of(id).filter(neighbor => {
    panels.get(neighbor) is some(next)
      and can_be_painted_together(last, next)
      and can_be_painted_together(panel, next)
  })
}

// A panel that's added after its neighbor was painted needs its own masking and mixing.
fn can_be_painted_together(a: Task, b: Task) -> Bool {
  not a.was_finished_before(b) and not b.was_finished_before(a)
}
