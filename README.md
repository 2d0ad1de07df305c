# Collision estimate supplements

Taking a car apart often reveals damage that the approved repair estimate missed. The body shop then
sends the insurer a *supplement*, which lists what has changed and what it costs. This library works
out those supplements, and comes with a small command that drives it. Both are written in Stet.

For each change, it prices the whole repair again. It takes off labor that would be billed twice,
cuts the paint time of neighboring panels, and charges for parts that have to go back. It then
splits the difference between the insurer and the owner, and flags a likely total loss.

## A first job

A *job* is a JSON file with the whole history of one repair. In this one, a bumper was approved, and
the shop then finds that the support behind it is bent. Save it as job.json.

```json
{
  "tables": {
    "operations": [
      { "id": "bumper", "description": "Replace bumper", "hours": 1.2 },
      { "id": "support", "description": "Replace support", "hours": 6.0, "includes": ["bumper"] }
    ]
  },
  "rates": {
    "body": 60, "frame": 80, "mechanical": 110, "paint": 65,
    "materials": 40, "tax_percent": 10, "restocking_percent": 15
  },
  "policy": { "deductible": 250, "vehicle_value": 4000, "total_loss_percent": 75 },
  "estimate": {
    "operations": [{ "id": "bumper", "hours": 1.2, "amount": 72.00 }],
    "total": 72.00
  },
  "changes": [
    {
      "description": "The support is bent behind the bumper",
      "add_operations": ["support"],
      "add_parts": [{ "id": "support", "description": "Support", "price": 500.00 }]
    }
  ]
}
```

Build the command in this project's folder, and run it on that file.

```sh
stet build src/supplement/main.stet -o out/supplement
out/supplement job.json
```

It prints the report below. The bumper's labor is credited, since replacing the support includes it,
and the owner pays the rest of the deductible.

```
ORIGINAL ESTIMATE
                           Hours  Amount
approved  Replace bumper    1.20   72.00
approved  Paint materials           0.00
approved  Tax                       0.00

          Total  Insurer  Owner  Deductible  Betterment
Approved  72.00     0.00  72.00       72.00        0.00

SUPPLEMENT 1: The support is bent behind the bumper
                          Hours  Amount
changed  Replace bumper   -1.20  -72.00  1.20 h off, included in support
added    Replace support   6.00  360.00
added    Part: Support           500.00
changed  Tax                      50.00

             Total  Insurer   Owner  Deductible  Betterment
Supplement  838.00   660.00  178.00      178.00        0.00
To date     910.00   660.00  250.00      250.00        0.00
```

The command saves nothing, so for the next supplement, add a change to the end of the job and run it
again. Leave the rest as it was, or the earlier supplements are repriced too.
[examples/front-end.json](examples/front-end.json) is a larger job with paint, an overlap and a
returned part, and [examples/front-end.txt](examples/front-end.txt) is its report.

With `--json`, the command prints its results as JSON. If you name no file, it reads standard input.
It exits with 1 if the job is refused, 2 if it can't be read, and 3 if the output is lost.

## A job's fields

A field is required unless it has a default here. No figure can be negative. Amounts and hours can
have two decimal places, and a percentage is from 0 to 100, with up to four. A job with a finer
figure or an unknown field is refused.

| In `tables` | Default | What it holds |
|-|-|-|
| `operations` | | Each operation's `id`, `description` and `hours`, and the two fields below |
| `trade`, in an operation | `"body"` | `"body"`, `"frame"`, `"mechanical"` or `"paint"` |
| `includes`, in an operation | `[]` | The ids of the operations whose time is already part of its own |
| `overlaps` | `[]` | Time that two operations share, as in `{ "between": ["a", "b"], "hours": 1.0 }` |
| `neighbors` | `[]` | Pairs of paint operations whose panels meet, as in `["a", "b"]` |
| `neighbor_saving` | 0.4 | The hours that are saved on a panel that's painted with a neighbor |

| In `rates` | Default | What it holds |
|-|-|-|
| `body`, `frame`, `mechanical`, `paint` | | Each trade's rate for an hour |
| `materials` | | The cost of materials for each hour of paint time |
| `tax_percent` | | The tax on parts and materials |
| `restocking_percent` | | The usual fee for returning an ordered part, as a share of its price |
| `minimum_charge` | 0 | The least that an operation costs, as described below |

| In `policy` | Default | What it holds |
|-|-|-|
| `deductible` | | What the owner pays first, once for the whole repair |
| `vehicle_value` | | The car's value before the collision |
| `salvage_value` | 0 | What the wreck is worth |
| `total_loss_percent` | | The share of the car's value at which a repair is a likely total loss |

| In `estimate` | Default | What it holds |
|-|-|-|
| `operations` | `[]` | Each approved operation's `id`, `hours` and `amount`, and the field below |
| `agreed`, in an operation | `false` | Whether those figures were negotiated, as described below |
| `parts` | `[]` | The approved parts |
| `materials`, `tax` | 0 | The amounts that were approved for those |
| `total` | | The approved total, which has to be the sum of the lines |

| In a part | Default | What it holds |
|-|-|-|
| `id`, `description`, `price` | | What it is and what it costs |
| `operation` | None | The operation that it's for. The part is dropped or denied along with that one |
| `betterment_percent` | 0 | The owner's share of a new part that replaces a worn one |
| `restocking_percent` | The usual fee | Its own return fee, which is 100 if it can't go back |

`changes` lists the changes, oldest first. It can be left out, and so can any field of a change.

| In a change | What it holds |
|-|-|
| `description` | The supplement's title |
| `done` | The ids of operations that were finished before this change |
| `ordered` | The ids of parts that were bought before it |
| `add_operations`, `drop_operations` | The ids of operations that are now needed, or no longer are |
| `add_parts`, `drop_parts` | New parts, and the ids of those that are no longer needed |
| `agree` | An `id`, `hours` and `amount` for each operation whose figures the insurer agrees |
| `deny_operations` | The ids of work that stays, but that the insurer won't pay for |
| `cover_operations` | The ids of operations whose denial is taken back |
| `allow_parts` | An `id` and a `price` to limit each part to. 0 denies it, and no price lifts the limit |

## Limits to know about

- **To be paid for finished work, report it in an earlier change than the one that reports its
  assembly done.** If one change is the first to report both, the included work is free.
- **Materials can't be agreed.** Only an operation can, so the first supplement corrects the
  materials to the paint hours and the rates.
- **A job can't say what an agreed figure already allows for.** If an overlap or a neighbor's saving
  is already out of an agreed line, and the line that it's shared with comes later, it comes off
  that one as well. To avoid that, list the agreed line second, or agree both.
- **A minimum charge can't start partway through a job.** Adding one reprices the supplements that
  were already sent, and the next one won't list the difference.
- **Limit a part before it goes back, since no answer reaches its fee.** An answer that names a
  returned part is refused, so give the limit in an earlier change.
- **Name the `operation` again when repricing a part, or it loses that operation's denial.** To
  reprice a part, drop it and add it back in one change.
- **To send a part back, give its replacement a new id.** A part that one change drops and adds back
  with the same id costs no return fee. It's listed as changed if its description, price or
  betterment differs.
- **The tables are checked for only some contradictions,** and where their times don't add up, a cut
  for shared labor is only bounded. The two sections on tables below give the details.

## Agreed lines

The original estimate stands as approved. The first supplement then corrects each of its operations
to the tables and the rates, even if it's finished. Mark a negotiated operation with
`"agreed": true`, and it keeps its approved hours and amount instead.

## The insurer's answer

A change carries the insurer's answer in `agree`, `deny_operations`, `cover_operations` and
`allow_parts`, which apply after its additions and drops. An operation in `agree` becomes an agreed
line with those figures. A denial takes in the operation's parts.

The *covered repair* is the estimate without the denied operations, and with each part at no more
than what's allowed. The owner pays whatever the whole repair costs beyond that, which each split
gives as `not_covered`. Each line in the results has `agreed`, and `allowed` if a limit applies.

Add this change to the end of examples/front-end.json.

```json
{
  "description": "The insurer's answer",
  "agree": [{ "id": "apron", "hours": 3.5, "amount": 280.00 }],
  "deny_operations": ["fender"],
  "allow_parts": [{ "id": "cover", "price": 220.00 }]
}
```

The report then has one more supplement.

```
SUPPLEMENT 3: The insurer's answer
                             Hours  Amount
changed  Repair fender        0.00    0.00  denied
changed  Replace apron        0.50   40.00  agreed
changed  Part: Bumper cover           0.00  allowed 220.00

              Total  Insurer   Owner  Deductible  Betterment  Not covered
Supplement    40.00  -188.25  228.25        0.00        0.00       228.25
To date     3095.83  2307.58  788.25      500.00       60.00       228.25

LIKELY TOTAL LOSS: the repair reaches the policy's share of the car's value.
```

## A minimum charge

Add `"minimum_charge": 40.00` to the rates, and an operation's line that would come to less is
raised to 40.00. The minimum is the same for every trade, and applies after cuts for overlaps and
neighboring panels, even if they leave no time. Only the amount rises, so paint materials still
follow the hours. It counts in the covered repair and in the total loss check.

The first supplement raises the original estimate's short lines. An operation that's included in
another stays free, and an agreed line keeps its agreed amount, however small. Parts and return fees
have no minimum.

The report notes "minimum charge" on a raised line. Each line in the results has `minimum`, which is
true only while it's raised.

## Tables that are refused

Tables are refused for any of these contradictions, even if the job uses none of those operations:

- An operation whose trade isn't paint includes one whose trade is. Paint may include other work.
- An operation is shorter than any one that it includes, or includes itself.
- An overlap is shorter than any one operation that both of its sides include.
- An overlap is longer than one of its sides, or one side is part of the other.
- An operation or an overlap is listed twice, an id isn't listed, or a neighbor isn't paint.

No other contradiction is looked for. Equal times are fine, and an assembly or an overlap that's
shorter than the sum of its parts counts as it's written.

## Tables whose times don't add up

An assembly or an overlap can be shorter than the sum of its parts, and an operation shorter than
the sum of its overlaps. Such times can't settle the exact cut for shared labor. So a line loses the
time that it has in common with the earlier lines, worked out as usual, but kept between two bounds:

- **At least its longest single share.** That's an operation that it and an earlier billed line both
  include, or an overlap. An overlap between parts doesn't count if one between their assemblies
  replaces it, and no overlap counts if finished work is billed on top of the line.
- **At most what the earlier lines have to give.** Each counts for no more than its own time in the
  tables, or the shares that are with it. Nor does the line lose more than is billed so far for all
  the lines that it shares time with, directly or through others. An agreed line counts here as if
  it weren't agreed.

If the two disagree, the first wins. Where the times add up, neither changes anything.

**The limit of this rule** is that it only bounds the cut. A line with several shares may still be
billed for some time twice, or lose too much, and the total can depend on which line came first. To
settle it, correct the tables or agree the line.

## The library

In your own project, run `stet add PATH shop/supplements`, where PATH is this project's folder. The
library's records have the same fields as a job, and supplements.stet lists them all. This program
prices the first job above.

```stet
import shop/supplements {
  ApprovedOperation, Change, Estimate, Listing, Operation, Part, Policy, Rates, Repair, Tables,
}

fn main() {
  listing = Listing {
    operations: [
      Operation { id: "bumper", description: "Replace bumper", hours: 1.2 },
      Operation { id: "support", description: "Replace support", hours: 6.0, includes: ["bumper"] },
    ],
  }

  rates = Rates {
    body: 60, frame: 80, mechanical: 110, paint: 65,
    materials: 40, tax_percent: 10, restocking_percent: 15,
  }

  policy = Policy { deductible: 250, vehicle_value: 4000, total_loss_percent: 75 }
  bumper = ApprovedOperation { id: "bumper", hours: 1.2, amount: 72.00 }
  estimate = Estimate { operations: [bumper], total: 72.00 }

  var repair = Repair(Tables(listing), rates, policy, estimate)
  supplement = repair.revise(Change {
    add_operations: ["support"],
    add_parts: [Part { id: "support", description: "Support", price: 500.00 }],
  })

  Console.print("insurer {supplement.split.insurer}, owner {supplement.split.owner}")
  Console.print("likely total loss: {supplement.to_date.total_loss is not none}")
}
```

`stet run` prints these two lines.

```
insurer 660.00, owner 178.00
likely total loss: false
```

`Tables`, `Repair` and `revise` each fail with a reason if what they're given is refused.

## What's proved

These hold for all tables, estimates and changes that the library accepts. The original estimate
stands as approved, so those on what work costs apply from the first supplement on.

- The original estimate plus its supplements equals the current total to the cent, and so does each
  payer's share. A supplement's lines add up to its total, and so do its two shares.
- The owner pays the deductible once, or less if less remains of the repair. Besides that, they pay
  only the betterment and what's not covered.
- The insurer pays the covered repair less its betterment and the deductible, or nothing if those
  come to more. It never pays more, and pays less only if the whole repair costs less than the
  covered one.
- An operation that's included in another is free, unless it was finished first. Work that was
  finished while it was included stays free for as long as something includes it.
- An agreed line that isn't free has exactly the hours and the amount that were last agreed.
- Any other operation that isn't free costs its hours at its trade's rate, or the minimum charge if
  that's more. Its hours are the tables' time less the cuts that its line lists. Each cut has a
  reason in the tables, and taken alone is no longer than they say.
- Each operation on the estimate has exactly one line, and finished work never loses its line.
- Parts, betterment, materials and tax are right to the cent. An ordered part that goes back costs
  one fee, and no other part costs any.
- A repair is flagged exactly when it reaches the threshold, or the car's value less its salvage.
- A refused change leaves the repair as it was, and no change rewrites an earlier supplement.
- The order in which a change lists its operations never changes a bill.

`stet prove --list-claims` lists these claims and the finer ones behind them. The main ones are in
src/rules.stet and src/repair.stet. They don't rule out a panic, and say nothing about a call that
ends in one.

## What's only tested

**How much time comes off for shared labor and neighboring panels is only tested.** It isn't proved
that every cut is taken in full, or that none is taken twice. So the amounts above are proved only
for the hours that are left after the cuts. The cuts are compared with cases that were worked by
hand, and with plain models on generated input. These are only tested too:

- Where times don't add up, a cut keeps within its two bounds, and operations that share labor are
  paid at least the hours of the longest.
- The order of `includes`, `overlaps` and `neighbors` changes no line's hours.
- An agreement changes no other operation's price. A denial, a limit or a minimum changes no cut in
  the whole repair, and a minimum of 0 leaves the report as it was.
- A supplement shows each change in hours, or in an amount that isn't labor, on the right line.
- Sound tables and estimates are accepted, and a refusal names what's wrong. Some of the reasons for
  refusing tables are only tested, such as an operation that includes itself, which would be free.
- A figure is refused as "too large" only if it doesn't fit. Ranges and overflow are checked as the
  program runs.
- Descriptions are right, and so is the reason that's given for a total loss.
- The command reads a job, passes it to the library, and prints the report or the JSON correctly.

[NOTES.md](NOTES.md) has the rules that must always hold, and the finer ones that this page leaves
out. [AGENTS.md](AGENTS.md) tells a programmer where things are.
