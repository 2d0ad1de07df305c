# Collision estimate supplements

A library, written in Stet, that revises an approved repair estimate as hidden damage appears. For
each change it rebuilds the estimate, removes duplicated labor, cuts the paint time of neighboring
panels and charges for returned parts. It returns a supplement, split between insurer and owner, and
flags a likely total loss. [NOTES.md](NOTES.md) has the rules that it follows where the spec is
silent.

## The command

    stet build src/supplement/main.stet -o out/supplement
    out/supplement examples/front-end.json          # prints examples/front-end.txt
    out/supplement --json < examples/front-end.json

It saves nothing. A job holds the whole history of a repair, so for the next supplement, add a change
to the end and run it again. Leave the rest as it was, or the earlier supplements are repriced too.
It exits with 1 if the job is refused, 2 if it can't be read, and 3 if the output is lost.

[examples/front-end.json](examples/front-end.json) shows a job. Its parts are:

| Part | What it holds | Fields |
|-|-|-|
| `tables` | Labor times, what includes or overlaps what, and which panels touch | `Listing` in src/tables.stet |
| `rates` | Hourly rates, tax and the usual return fee | `Rates` in src/pricing.stet |
| `policy` | The deductible, the car's value and the total loss threshold | `Policy` in src/coverage.stet |
| `estimate` | The lines and the total, as they were approved | `Estimate` in src/repair.stet |
| `changes` | Work done, parts ordered and new findings, oldest first | `Change` in src/repair.stet |

Mark a negotiated operation in the estimate with `"agreed": true`, and it keeps its approved hours
and amount. Without the mark, the first supplement corrects it to the tables and the rates.

A part that one change drops and adds back with the same id is listed as changed if its description,
price or betterment differs, and costs no return fee. To send a part back, give its replacement a
new id.

Tables are refused for any of these contradictions, even if the job uses none of those operations:

- An operation whose trade isn't paint includes one whose trade is. Paint may include other work.
- An operation is shorter than any one that it includes, or includes itself.
- An overlap is shorter than any one operation that both of its sides include.
- An overlap is longer than one of its sides, or one side is part of the other.
- An operation or an overlap is listed twice, an id isn't listed, or a neighbor isn't paint.

No other contradiction is looked for. Equal times are fine, and an assembly or an overlap that's
shorter than the sum of its parts counts as it's written.

## The library

Add it to a project with `stet add PATH shop/supplements`. supplements.stet lists its types, and
src/repair.stet is the place to start reading. Given those same records:

```stet
import shop/supplements { Change, Repair, Tables }

var repair = Repair(Tables(listing), rates, policy, estimate)
supplement = repair.revise(Change { done: ["bumper"], add_operations: ["support"] })
insurer_pays = supplement.split.insurer
is_likely_total_loss = supplement.to_date.total_loss is not none
```

## What's proved

These hold for every listing, estimate and change that the library accepts. The numbers are those of
the rules in NOTES.md. Rules 1, 5, 8, 10 and 11 are stated in src/rules.stet, in terms of the
shop's tables and the whole history of changes, and apply from the first supplement on.

1. An operation that's included in another, directly or through others, costs nothing, unless it was
   first reported done no later than the change that added the other, and not together with it.
2. Over the original and all supplements, the deductible is charged exactly once, or as much of it as
   the repair reaches. The owner never pays more than that and the betterment.
3. The original plus its supplements equals the current total to the cent, and so does each share.
4. A supplement's lines add up to its total, and so do the insurer's and the owner's shares.
5. Each operation that was approved or added, and not dropped since, has exactly one line, and no
   other has any. One that was ever reported done is among them.
6. A refused change leaves the repair as it was, and no method rewrites the approved estimate or an
   earlier supplement.
7. A repair is flagged exactly when it reaches the threshold, or the car's value less its salvage.
8. An operation that isn't agreed is paid all of the tables' time, unless one on the estimate
   includes it, has time in common with it or touches it. Those that were added after it was
   finished don't count. Otherwise, its hours and its listed cuts add up to the tables' time. Each
   cut for shared labor is for work on an earlier billed line, and is no longer than the tables say.
   There's at most one cut for paint, of at most the tables' saving, and it needs a neighbor that's
   painted along with it. An operation that was dropped and added again isn't agreed.
9. A part stays on the estimate until it or its operation is dropped. If it was ordered and isn't
   added back by that change, it then costs one fee, at its own percentage or else the usual one. No
   other part costs any, and a fee is never taken back.
10. An agreed line that was never dropped has exactly its approved hours and amount, unless it's
    free by rule 1. Its agreed hours are then what's listed as cut.
11. Two changes that differ only in the order of their added, done or dropped operations give the
    same bill and the same supplement, or are both refused.

These are proved too:

- The tables hold just the operations, overlaps, neighbors and saving that the shop listed.
- In tables that are accepted, only paint includes paint, no operation is shorter than one that it
  includes, and no overlap is shorter than one that both of its sides include, at any depth.
- A change leaves the earlier operations in their order. Its new ones follow in the tables' order,
  with those that it reports done first.
- The original estimate has the hours and amounts that were approved.
- After a change, labor that isn't agreed is each line's hours at its trade's rate, and parts,
  betterment, fees, materials and tax have the right amounts to the cent. There are no other lines.
- When two bills are compared for a supplement, each line of the new one is listed, unless the old
  one had it with the same description, hours, amount and betterment.
- A change is refused only if it names the wrong operations or parts, or with "too large".

## What's only tested

- That every cut for overlaps and neighboring panels is taken, at its full size, and that none for
  labor is taken twice. They're compared with cases worked by hand, and with plain models on generated
  input (src/overlaps.tests and src/paint.tests). In those tables, no assembly or overlap is shorter
  than its parts.
- That an agreement leaves every other operation's price as it would have been (src/model.tests).
- Which line of a supplement shows each change in hours and money. src/model.tests compares those,
  and who pays, with a model of whole repairs.
- That sound tables and estimates are accepted, the other reasons for refusing tables, and what a
  refusal names. Rule 8 relies on one of those, since an operation that included itself would be
  free.
- That "too large" is given only for an amount, or a sum of hours, that doesn't fit.
- Descriptions, and which of the two reasons is given for a total loss.
- Reading a job and passing it to the library, and printing the report and the JSON.

The range of each figure in a job, and overflow in a bill, are checked at run time, and refused. The
proofs don't rule out a panic, and say nothing about a call that ends in one.
