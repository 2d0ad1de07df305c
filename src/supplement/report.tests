import json { Json }
import supplements { AgreedOperation, Change }
import ../cases/helpers/jobs { edited, example, example_job, example_report }
import ./job

fn report_with(from: Str, to: Str) -> Text { text(job.run(edited(example_job, from, to))) }

test "the example's report" { expect text(job.run(example_job)) == example_report }

test "labor that an earlier line also includes is explained" {
  report = report_with(`"hours": 2.0 },`, `"hours": 2.0, "includes": ["lamp"] },`)
  expect report.contains("1.50   90.00  0.50 h off, lamp is already paid for\n")
}

test "a supplement with nothing in it says so" {
  report = report_with(`"changes": [`, `"changes": [{},`)
  expect report.contains("SUPPLEMENT 1\nNo line has changed.\n")
}

test "an original estimate can be a likely total loss too" {
  report = report_with(`"salvage_value": 600`, `"salvage_value": 3200`)
  expect report.contains("salvage together reach the car's value.\n\nSUPPLEMENT 1")
}

test "a description can't forge a line of the report" {
  report = report_with("Apron", `Apron\nTo date 0.00`)
  expect report.lines().count(line => line.starts_with("To date")) == 2
}

test "a line's notes end with the answer, and what's not covered gets a column" {
  var answered = example()
  answered.changes[0].agree = [AgreedOperation { id: "lamp", hours: 1, amount: 60 }]
  answered.changes[0].deny_operations = ["lamp", "fender"]
  report = answered.report()
  expect report.contains("-30.00  1.00 h off, included in support; agreed; denied\n")
  expect report.contains("""
                  Total  Insurer   Owner  Deductible  Betterment  Not covered
    Supplement  1295.61  1115.61  180.00        0.00       60.00       120.00
    To date     2155.51  1475.51  680.00      500.00       60.00       120.00
    """)
}

type Answer = distinct Change

Answer is Json

const readme: Str = embed "../../README.md"

// Returns the fenced blocks in a section of README.md, without the lines that open them.
fn blocks_under(heading: Str) -> List<Text> {
  (_, after) = readme.cut_text("\n## {heading}\n")
  (section, _) = (after else panic("README.md has that section")).cut_text("\n## ")
  var blocks = List<Text>()
  for at, piece in section.split_text("```").list() {
    if at % 2 == 1 {
      blocks.push(piece.cut('\n').1 else panic("a fence has its own line"))
    }
  }

  blocks
}

test "the first job in README.md prints what it shows" {
  blocks = blocks_under("A first job")
  expect text(job.run(blocks[0])) == blocks[2]
}

test "the answer in README.md prints what it shows" {
  blocks = blocks_under("The insurer's answer")
  answer = json.decode_strict<Answer>(blocks[0])
  expect example().then(answer.value).report() == example_report + "\n" + blocks[1]
}
