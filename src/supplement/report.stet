// A repair as text for people: the original estimate, and then each supplement.
import printf
import supplements { HoursChange, Line, Money, Reduction, Repair, Split, Supplement, TotalLoss }
import unicode { format_table }

pub fn text(repair: Repair) -> Text {
  var report = original_section(repair)
  for at, supplement in repair.supplements {
    report += "\n" + supplement_section(at + 1, supplement)
  }

  report
}

fn original_section(repair: Repair) -> Text {
  rows = repair.approved.lines.map(line => line_row("approved", line, line.hours, line.amount))
  "ORIGINAL ESTIMATE\n"
    + lines_table(rows)
    + splits_table([("Approved", repair.original.split)])
    + warning(repair.original.total_loss)
}

fn supplement_section(number: Int, supplement: Supplement) -> Text {
  description = printf.replace_control_chars(supplement.description)
  rows = supplement.lines.map(each => {
    line_row(each.action.name, each.line, each.hours, each.amount)
  })

  "SUPPLEMENT {number}{if description == "" { "" } else { ": " }}{description}\n"
    + lines_table(rows)
    + splits_table([("Supplement", supplement.split), ("To date", supplement.to_date.split)])
    + warning(supplement.to_date.total_loss)
}

fn lines_table(rows: List<List<Text>>) -> Text {
  if rows.is_empty() { return "No line has changed.\n\n" }
  heading: List<Text> = ["", "", "Hours", "Amount"]
  format_table([heading] + rows, [:left, :left, :right, :right]) + "\n"
}

fn line_row(action: Str, line: Line, hours: HoursChange, amount: Money) -> List<Text> {
  var notes = line.reductions.map(explanation)
  if line.minimum { notes.push("minimum charge") }
  if line.betterment > 0 { notes.push("betterment of {line.betterment}") }
  if line.agreed { notes.push("agreed") }
  if line.allowed is some(limit) {
    notes.push(if limit == 0 { "denied" } else { "allowed {limit}" })
  }

  [
    action,
    if line.kind is :part { "Part: {line.description}" } else { line.description },
    if line.kind is :operation { "{hours}" } else { "" },
    "{amount}",
    notes.join("; "),
  ]
}

fn explanation(reduction: Reduction) -> Text {
  why = match reduction.reason {
    :included_in(id) => "included in {id}"
    :repeats(id) => "{id} is already paid for"
    :overlaps(id) => "overlaps {id}"
    :painted_with(id) => "painted with {id}"
  }

  "{reduction.hours} h off, {why}"
}

fn splits_table(splits: List<(Text, Split)>) -> Text {
  heading: List<Text> = ["", "Total", "Insurer", "Owner", "Deductible", "Betterment", "Not covered"]
  var rows = [heading] + splits.map(((title, split)) => split_row(title, split))
  if splits.all(((_, split)) => split.not_covered == 0) {
    for edit row in rows { _ = row.pop() }
  }

  format_table(rows, [:left, :right, :right, :right, :right, :right, :right])
}

fn split_row(title: Str, split: Split) -> List<Text> {
  [
    title,
    "{split.total}",
    "{split.insurer}",
    "{split.owner}",
    "{split.deductible}",
    "{split.betterment}",
    "{split.not_covered}",
  ]
}

fn warning(total_loss: TotalLoss?) -> Text {
  why = match total_loss else return "" {
    :reaches_threshold => "the repair reaches the policy's share of the car's value"
    :reaches_value_less_salvage => "the repair and the salvage together reach the car's value"
  }

  "\nLIKELY TOTAL LOSS: {why}.\n"
}
