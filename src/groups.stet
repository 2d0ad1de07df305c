// Groups the lines that share time, directly or through other lines, and adds up their hours.
import graph { UnionFind }
import ./units { Hours, HoursSum, as_sum }

pub type Groups {
  numbers: Map<Text, Size> = Map(),  // of the lines, by id
  sets: UnionFind = UnionFind(),
  billed: List<HoursSum> = [],  // for each group, under its root's number
}

pub fn Groups.new() -> Groups { Groups {} }

// Adds a line that shares time with `partners`, which makes one group of it and all of theirs.
// Returns the time that's already billed for that group.
pub fn Groups.join(edit self, id: Str, partners: [Text]) -> HoursSum {
  number = @billed.size
  @numbers[id] = number
  @billed.push(0)

  var billed: HoursSum = 0
  for partner in partners {
    root = @root_of(partner)
    if @sets.union(root, number) { billed += @billed[root] }
  }

  root = @root_of(id)
  @billed[root] = billed
  billed
}

pub fn Groups.bill(edit self, id: Str, hours: Hours) {
  root = @root_of(id)
  @billed[root] += as_sum(hours)
}

fn Groups.root_of(edit self, id: Str) -> Size {
  @sets.find(@numbers.get(id) else panic("each line joins a group before it's asked about"))
}
