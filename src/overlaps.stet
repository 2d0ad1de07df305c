// Finds the labor that an operation would repeat from the lines billed before it.
import ./plan { Task }
import ./tables { Tables }
import ./units { Hours }

// Time that's in `own`, a part of one line's work, and also in `earlier`, a part of an earlier
// line's. They're the same operation if both lines include it.
pub data Share { own: Text, earlier: Text, hours: Hours }

// The work that the lines so far are billed for.
pub type BilledWork {
  // For each operation, the billed operations that contain it. One that's billed contains itself.
  containers: Map<Text, List<Text>> = Map(),
}

pub fn BilledWork.new() -> BilledWork { BilledWork {} }

pub fn BilledWork.add(edit self, task: Task) {
  for id in contents(task) { @containers.get_or_insert(id, []).push(task.operation.id) }
}

// Returns the time that this task shares with the work so far, counting nothing twice.
pub fn BilledWork.shared_with(self, tables: Tables, task: Task) -> List<Share> {
  shares = @repeated_operations(tables, task) + @listed_overlaps(tables, task)
  var counted = List.filled(shares.size, true)
  for outer in shares {
    inside_own = tables.included_in(outer.own)
    inside_earlier = tables.included_in(outer.earlier)

    // What two assemblies share already counts whatever their parts share.
    for at, share in shares {
      if share != outer
          and (share.own == outer.own or inside_own.has(share.own))
          and (share.earlier == outer.earlier or inside_earlier.has(share.earlier)) {
        counted[at] = false
      }
    }
  }

  var largest = List<Share>()
  for at, share in shares {
    if counted[at] { largest.push(share) }
  }

  largest
}

// Returns the operations that both this task and an earlier line include. A line that the task
// itself includes doesn't count: that's finished work, which is billed on top of the task.
fn BilledWork.repeated_operations(self, tables: Tables, task: Task) -> List<Share> {
  var shares = List<Share>()
  for id in task.includes {
    containers = @containers.get(id) else continue
    if containers.all(container => task.includes.has(container)) { continue }
    operation = tables.operation(id) else panic("the tables list every included operation")
    shares.push(Share { own: id, earlier: id, hours: operation.hours })
  }

  shares
}

// An overlap is taken once, by the line that brings in the second of its operations.
fn BilledWork.listed_overlaps(self, tables: Tables, task: Task) -> List<Share> {
  var shares = List<Share>()
  for own in contents(task) {
    if @containers.has(own) { continue }
    for earlier, hours in tables.overlaps_of(own) {
      if @containers.has(earlier) and not task.includes.has(earlier) {
        shares.push(Share { own, earlier, hours })
      }
    }
  }

  shares
}

fn contents(task: Task) -> List<Text> { task.includes.keys() + [task.operation.id] }
