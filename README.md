# Collision estimate supplements

A library, written in Stet, that revises an approved repair estimate as hidden damage appears. For
each change it rebuilds the estimate, removes duplicated labor, cuts the paint time of neighboring
panels and charges for returned parts. It returns a supplement, split between insurer and owner, and
flags a likely total loss. [NOTES.md](NOTES.md) has the rules that it follows where the spec is
silent.

## The command

    stet build -o out/supplement
    out/supplement examples/front-end.json          # prints examples/front-end.txt
    out/supplement --json < examples/front-end.json

It saves nothing. A job holds the whole history of a repair, so for the next supplement, add a change
to the end and run it again. Leave the rest as it was, or the earlier supplements are repriced too.
It exits with 1 if the job is refused, 2 if it can't be read, and 3 if the output is lost.

[examples/front-end.json](examples/front-end.json) shows a job. Its parts are:

| Part | What it holds | Fields |
|-|-|-|
| `tables` | Labor times, what includes or overlaps what, and which panels touch | `Listing` in src/tables.stet |
| `rates` | Hourly rates, tax and the usual return fee | `Rates` in src/pricing.stet |
| `policy` | The deductible, the car's value and the total loss threshold | `Policy` in src/coverage.stet |
| `estimate` | The lines and the total, as they were approved | `Estimate` in src/repair.stet |
| `changes` | Work done, parts ordered and new findings, oldest first | `Change` in src/repair.stet |

## The library

Start from src/repair.stet. Given those same records:

```stet
var repair = Repair(Tables(listing), rates, policy, estimate)
supplement = repair.revise(Change { done: ["bumper"], add_operations: ["support"] })
insurer_pays = supplement.split.insurer
is_likely_total_loss = supplement.to_date.total_loss is not none
```

## What's proved

These hold for every estimate and change that the library accepts. The numbers are those of the rules
in NOTES.md.

1. After a change, an operation that's included in another costs nothing, unless it was finished
   first, and none is billed for more time than it's listed at. Reading those facts from the tables,
   and recording which change added or finished an operation, are only tested.
2. Over the original and all supplements, the deductible is charged exactly once, or as much of it as
   the repair reaches. The owner never pays more than that and the betterment.
3. The original plus its supplements equals the current total to the cent, and so does each share.
4. A supplement's lines add up to its total, and so do the insurer's and the owner's shares.
5. An operation that's reported done keeps its line through every later change.
6. A refused change leaves the repair as it was, and no change rewrites an earlier supplement.
7. A repair is flagged exactly when it reaches the threshold, or the car's value less its salvage.

## What's only tested

- How much time comes off for overlaps and neighboring panels, and the amounts of labor, materials,
  betterment, tax and return fees. They're compared with cases worked by hand, and with two plain
  models on generated input (src/model.tests and src/overlaps.tests).
- Which tables, estimates and changes are accepted.
- Reading a job, and printing the report and the JSON.

The range of each figure in a job, and overflow in a bill, are checked at run time, and refused.
