# Collision estimate supplements

A library, written in Stet, that revises an approved repair estimate as hidden damage appears. For
each change it rebuilds the estimate, removes duplicated labor, cuts the paint time of neighboring
panels and charges for returned parts. It returns a supplement, split between insurer and owner, and
flags a likely total loss. A change can also record the insurer's answer. [NOTES.md](NOTES.md) has
the rules that it follows where the spec is silent.

## The command

    stet build src/supplement/main.stet -o out/supplement
    out/supplement examples/front-end.json          # prints examples/front-end.txt
    out/supplement --json < examples/front-end.json

It saves nothing. A job holds the whole history of a repair, so for the next supplement, add a change
to the end and run it again. Leave the rest as it was, or the earlier supplements are repriced too.
It exits with 1 if the job is refused, 2 if it can't be read, and 3 if the output is lost.

[examples/front-end.json](examples/front-end.json) shows a job. Its parts are:

| Part | What it holds | Fields |
|-|-|-|
| `tables` | Labor times, what includes or overlaps what, and which panels touch | `Listing` in src/tables.stet |
| `rates` | Hourly rates, tax, the usual return fee and a minimum | `Rates` in src/pricing.stet |
| `policy` | The deductible, the car's value and the total loss threshold | `Policy` in src/coverage.stet |
| `estimate` | The lines and the total, as they were approved | `Estimate` in src/repair.stet |
| `changes` | Work done, parts ordered, findings and answers, oldest first | `Change` in src/repair.stet |

Mark a negotiated operation in the estimate with `"agreed": true`, and it keeps its approved hours
and amount. Without the mark, the first supplement corrects it to the tables and the rates.

A job can't say what an agreed figure already allows for. If an overlap or a neighbor's saving is
already out of an agreed line, and the line that it's shared with comes later, it comes off that one
as well. To avoid that, list the agreed line second, or agree both.

A part that one change drops and adds back with the same id is listed as changed if its description,
price or betterment differs, and costs no return fee. To send a part back, give its replacement a
new id.

Tables are refused for any of these contradictions, even if the job uses none of those operations:

- An operation whose trade isn't paint includes one whose trade is. Paint may include other work.
- An operation is shorter than any one that it includes, or includes itself.
- An overlap is shorter than any one operation that both of its sides include.
- An overlap is longer than one of its sides, or one side is part of the other.
- An operation or an overlap is listed twice, an id isn't listed, or a neighbor isn't paint.

No other contradiction is looked for. Equal times are fine, and an assembly or an overlap that's
shorter than the sum of its parts counts as it's written.

## Times that don't add up

An assembly or an overlap can be shorter than the sum of its parts, and an operation shorter than
the sum of its overlaps. Such times can't settle the exact cut for shared labor. So a line loses the
time that it has in common with the earlier lines, worked out as usual, but kept between two bounds:

- **At least its longest single share.** That's an operation that it and an earlier billed line both
  include, or an overlap. An overlap between parts doesn't count if one between their assemblies
  replaces it, and no overlap counts if finished work is billed on top of the line.
- **At most what the earlier lines have to give.** Each counts for no more than its own time in the
  tables, or the shares that are with it. Nor does the line lose more than is billed so far for all
  the lines that it shares time with, directly or through others. An agreed line counts here as if
  it weren't agreed.

If the two disagree, the first wins. Where the times add up, neither changes anything.

**The limit of this rule** is that it only bounds the cut. A line with several shares may still be
billed for some time twice, or lose too much, and the total can depend on which line came first. To
settle it, correct the tables or agree the line.

## A minimum charge

Add `"minimum_charge": 40.00` to the rates, and an operation's line that would come to less is
raised to 40.00. It's 0 if it's left out. It's the same for every trade, and applies after cuts for
overlaps and neighboring panels, even if they leave no time. Only the amount rises, so paint
materials still follow the hours. It counts in the covered repair and the total loss check.

The original estimate stands as approved, and the first supplement raises its short lines. An
operation that's included in another stays free, and an agreed line keeps its agreed amount, however
small. Parts and return fees have no minimum.

The report notes "minimum charge" on a raised line. Each line in the results has `minimum`, which is
true only if it was raised.

## The insurer's answer

A change carries the answer in four optional lists, which apply after its additions and drops:

| List | Each item | What it does |
|-|-|-|
| `agree` | `id`, `hours` and `amount` | Makes the operation an agreed line with these figures |
| `deny_operations` | An id | The work stays, but the insurer won't pay for it or its parts |
| `cover_operations` | An id | Takes back a denial |
| `allow_parts` | `id` and `price` | Limits a part. A price of 0 denies it, and none lifts the limit |

The *covered repair* is the estimate without the denied operations, and with each part at no more
than what's allowed. The owner pays whatever the whole repair costs beyond that, which each split
gives as `not_covered`. Each line in the results has `agreed`, and `allowed` if a limit applies.

Adding this change to the end of the example:

```json
{
  "description": "The insurer's answer",
  "agree": [{ "id": "apron", "hours": 3.5, "amount": 280.00 }],
  "deny_operations": ["fender"],
  "allow_parts": [{ "id": "cover", "price": 220.00 }]
}
```

prints one more supplement:

```
SUPPLEMENT 3: The insurer's answer
                             Hours  Amount
changed  Repair fender        0.00    0.00  denied
changed  Replace apron        0.50   40.00  agreed
changed  Part: Bumper cover           0.00  allowed 220.00

              Total  Insurer   Owner  Deductible  Betterment  Not covered
Supplement    40.00  -188.25  228.25        0.00        0.00       228.25
To date     3095.83  2307.58  788.25      500.00       60.00       228.25

LIKELY TOTAL LOSS: the repair reaches the policy's share of the car's value.
```

## The library

Add it to a project with `stet add PATH shop/supplements`. supplements.stet lists its types, and
src/repair.stet is the place to start reading. Given those same records:

```stet
import shop/supplements { Change, Repair, Tables }

var repair = Repair(Tables(listing), rates, policy, estimate)
supplement = repair.revise(Change { done: ["bumper"], add_operations: ["support"] })
insurer_pays = supplement.split.insurer
is_likely_total_loss = supplement.to_date.total_loss is not none
```

## What's proved

These hold for every listing, estimate and change that the library accepts. The numbers are those of
the rules in NOTES.md. The original estimate stands as approved, so the rules on what work costs
apply from the first supplement on.

**How much time comes off for overlaps and neighboring panels is only tested.** Each cut is proved
to have a reason and a limit (rule 8). It isn't proved that every cut is taken, or that a line's
cuts add up to no more than the time that it shares. The amounts below, for the whole repair and the
covered one, are proved for the hours that are left after the cuts.

1. An operation that's included in another, directly or through others, has no labor charge, unless
   it was finished first. That means it was reported done before or in the change that added the
   other. If one change is the first to report both done, the included one stays free. Work that was
   finished while it was included also stays free, so long as each change leaves some operation that
   includes it (rule 18). It's free in the covered repair too, if one of those isn't denied.
2. Over the original and all supplements, the deductible is charged exactly once. It's less only if
   less remains of the repair after betterment and what's not covered.
3. The original plus its supplements equals the current total to the cent, and so does each share.
   Each operation's amounts add up in the same way, to its current line.
4. A supplement's lines add up to its total, and so do the insurer's and the owner's shares.
5. Each operation that was approved or added, and not dropped since, has exactly one line, and no
   other has any. Finished work always keeps its line.
6. A refused change leaves the repair as it was, and no change rewrites the approved estimate or an
   earlier supplement. Editing a job's rates or tables does, since the command prices it all again.
7. A repair is flagged exactly when it reaches the threshold, or the car's value less its salvage.
8. An operation that isn't agreed is paid all of the tables' time, unless another on the estimate
   includes it, shares time with it or touches it. Work that's added after it was finished takes
   nothing off it, unless it's free by rule 1. Where time does come off:
   - The line's hours and its listed cuts add up to the tables' time.
   - Each cut for shared labor is for work on an earlier billed line. Taken alone, it's no longer
     than the tables say.
   - There's at most one cut for paint, of at most the tables' saving, and it needs a neighbor
     that's painted along with it. Two operations touch through any panels that they include, unless
     they have one in common.
9. A part stays on the estimate until it or its operation is dropped. If it was ordered, and that
   change doesn't add a part with the same id, it then costs one fee, at its own percentage or else
   the usual one. No other part costs any, and a fee is never taken back.
10. An agreed line has exactly the hours and amount that were last agreed, in the estimate or an
    answer. While it's free by rule 1, its agreed hours are listed as cut. Dropping it ends the
    agreement.
11. Reordering a change's added, done, dropped, agreed, denied or covered operations changes neither
    the bill nor the supplement, nor whether the change is refused.
12. Over the original and all supplements, the insurer pays the covered repair less its betterment
    and the deductible, or nothing if those come to more. It never pays more, and can pay less only
    if the whole repair costs less than the covered one. The covered repair is priced by the same
    code as the whole, from the operations that aren't denied and what's covered of each part and
    return fee.
13. The owner pays only that one deductible, the betterment and what's not covered. What's not
    covered is exactly what the whole repair costs beyond the covered one, and is zero unless a line
    shows a denial or a limit.
14. A raised line is paid exactly the minimum, over the original and all supplements. Only an
    operation is ever raised, and none is paid less than the minimum unless it's agreed or free by
    rule 1.
15. With a minimum of 0, no line is raised, so labor that isn't agreed is just its hours at its
    trade's rate.

Rules 1, 5, 8, 10 to 15 and 18 are stated in src/rules.stet, and the rest start in src/repair.stet.

These are proved too:

- The tables hold just the operations, overlaps, neighbors and saving that the shop listed.
- In tables that are accepted, only paint includes paint, no operation is shorter than one that it
  includes, and no overlap is shorter than one that both of its sides include, at any depth.
- A change leaves the earlier operations in their order. Its new ones follow in the tables' order,
  with those that it reports done first.
- The original estimate has the hours and amounts that were approved, and marks its agreed lines.
  None of its lines is raised.
- An operation's line is marked as agreed or denied exactly when the insurer's latest word says so
  and it hasn't been dropped since. A part's limit lasts until it's replaced or the part leaves the
  estimate, and its line shows that limit, or 0 while its operation is denied.
- Betterment is a percentage of what's covered of a part. A return fee is covered at its percentage
  of what was covered of the part before the change that sent it back.
- After a change, labor that isn't agreed or included is each line's hours at its trade's rate, or
  the minimum if that's more. Just those raised lines are marked. Parts, betterment, fees, materials
  and tax have the right amounts to the cent. There are no other lines.
- When two bills are compared for a supplement, every new line is listed, and so is every line whose
  description, hours, amount, betterment or marks have changed.
- A change is refused only if it or its answer names the wrong operations or parts, names one twice,
  or both denies and covers one. The one other refusal is "too large".

## What's only tested

- That every cut for overlaps and neighboring panels is taken, at its full size, and that none for
  labor is taken twice. They're compared with cases worked by hand, and with plain models on
  generated input (src/overlaps.tests and src/paint.tests). The times in those tables add up.
- The two bounds on a cut where the times don't add up, and rules 16 and 17: operations that share
  labor are paid at least the hours of the longest, and the order of the tables' lists changes no
  line's hours (src/uneven.tests, and src/paint.tests for neighbors).
- That an agreement leaves every other operation's price as it would have been (src/model.tests
  and src/uneven.tests).
- That a denial or a limit leaves every cut in the whole repair as it was (src/model.tests).
- That the minimum leaves every line's hours as they would have been (src/model.tests), and that a
  job without one prints the report that it did before there was such a setting.
- Which line of a supplement shows each change in hours, or in an amount that isn't labor.
  src/model.tests compares those, and who pays, with a model of whole repairs.
- That sound tables and estimates are accepted, the other reasons for refusing tables, and what a
  refusal names. Rule 8 relies on one of those, since an operation that included itself would be
  free.
- That "too large" is given only for an amount, or a sum of hours, that doesn't fit.
- Descriptions, and which of the two reasons is given for a total loss.
- Reading a job and passing it to the library, and printing the report and the JSON.

The range of each figure in a job, and overflow in a bill, are checked at run time, and refused. The
proofs don't rule out a panic, and say nothing about a call that ends in one.
