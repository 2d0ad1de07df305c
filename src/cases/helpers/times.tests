// Works out just the time of each operation, for cases that need no prices.
import /src/labor { Time, billed_times }
import /src/plan { Plan }
import /src/samples { front_end_tables }
import /src/tables { Listing, Tables }
import /src/units { Hours }

pub data Step { add: List<Text> = [], done: List<Text> = [], drop: List<Text> = [] }

pub fn times_after(tables: Tables, approved: List<Text>, steps: List<Step>) -> List<Time> {
  var current = Plan(tables, approved)
  for step in steps {
    current = current.revised(tables, step.add, step.done, step.drop)
  }

  billed_times(tables, current.tasks)
}

// Returns each line's hours, with the tables in src/samples.tests.
pub fn hours(approved: List<Text>, steps: List<Step> = []) -> List<Hours> {
  times_after(front_end_tables(), approved, steps).map(time => time.hours)
}

pub fn hours_with(listing: Listing, approved: List<Text>) -> List<Hours> {
  times_after(Tables(listing), approved, []).map(time => time.hours)
}
