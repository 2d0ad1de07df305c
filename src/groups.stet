// Groups the lines that share time, directly or through other lines, and adds up their hours.
import graph { UnionFind }
import ./units { Hours }

pub type Groups {
  numbers: Map<Text, Size> = Map(),  // of the lines, by id
  sets: UnionFind = UnionFind(),
  hundredths: List<i128> = [],  // the time that's billed for each group, under its root's number
}

pub fn Groups.new() -> Groups { Groups {} }

// Adds a line that shares time with `partners`, which makes one group of it and all of theirs.
// Returns the hundredths of an hour that are already billed for that group.
pub fn Groups.join(edit self, id: Str, partners: [Text]) -> i128 {
  number = @hundredths.size
  @numbers[id] = number
  @hundredths.push(0)

  var billed: i128 = 0
  for partner in partners {
    root = @root_of(partner)
    if @sets.union(root, number) { billed += @hundredths[root] }
  }

  root = @root_of(id)
  @hundredths[root] = billed
  billed
}

pub fn Groups.bill(edit self, id: Str, hours: Hours) {
  root = @root_of(id)
  @hundredths[root] += hours.units
}

fn Groups.root_of(edit self, id: Str) -> Size {
  @sets.find(@numbers.get(id) else panic("each line joins a group before it's asked about"))
}
