fn line(kind: Kind, id: Str, amount: Amount, betterment: Amount = 0) -> Line {
  Line { kind, id, description: id, amount, betterment }
}

fn changes(before: List<Line>, after: List<Line>) -> List<(Action, Text, Money)> {
  var first = Bill(), second = Bill()
  for each in before { first.add(each) }
  for each in after { second.add(each) }
  differences(first, second).map(each => (each.action, each.line.id, each.amount))
}

test "a difference lists only the lines that were added, changed or removed" {
  before = [line(:part, "a", 1), line(:part, "b", 2), line(:part, "c", 3)]
  after = [line(:part, "c", 3), line(:part, "b", 1.5), line(:operation, "a", 4)]
  expect changes(before, after) == [(:changed, "b", -0.5), (:added, "a", 4), (:removed, "a", -1)]
}

test "a second return of the same part is a new line" {
  first = line(:returned_part, "a", 5)
  expect changes([first], [first, line(:returned_part, "a", 7)]) == [(:added, "a", 7)]
}

test "a change in betterment alone is shown" {
  expect changes([line(:part, "a", 9)], [line(:part, "a", 9, 3)]) == [(:changed, "a", 0)]
}
