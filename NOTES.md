# Notes

## Rules that must always hold
1. An operation that's included in another is free, unless it was finished before the change that
   added the other. Finished work that's free stays free until a change leaves nothing that includes
   it.
2. The owner pays the deductible once, however many supplements there are.
3. The original estimate plus its supplements equals the current total to the cent, and so does
   each payer's share.
4. Every cent is paid by the insurer or by the owner, and a supplement's lines explain all of it.
5. Finished work is never taken off the estimate.
6. A change that's refused leaves the repair as it was, and an earlier supplement is never
   rewritten.
7. A repair that reaches the total loss threshold is always flagged.
8. An operation that isn't agreed, or free by rule 1, is paid the tables' time at its trade's rate,
   less only what it shares with other work. Nothing that's added after it was finished counts as
   such work. If that comes to less than the minimum charge, it's raised to it.
9. An ordered part that leaves the estimate costs its return fee once, and no other part does.
10. An agreed line is paid exactly its latest agreed hours and amount, unless it's dropped or free
    by rule 1.
11. The order in which a change lists its operations never changes a bill.
12. The insurer pays just what it would if the covered repair were the whole job, unless the whole
    repair costs less. It never pays more.
13. The owner pays only one deductible, the betterment and what's not covered.
14. A raised line is paid exactly the minimum charge, once, however many supplements follow.
15. Cuts for shared labor never bring the operations that share it, taken together, below the hours
    of the longest of them alone. An agreed line counts here as if it weren't agreed.
16. The order of `includes`, `overlaps` or `neighbors`, or of the two ids in a pair, never changes a
    line's hours or amount.

## Other rules

### Changes
- Approved lines keep their order, and each change's new operations follow the lines before them, in
  the order that the tables list them. Those that it also reports done go ahead of the rest.
- A change may report as done an operation that it adds. Reporting one again does nothing.
- One change can't drop an operation and add it back.
- An answer can name anything that's on the estimate after its change, finished or not.
- A change is refused if it names the wrong operation or part, has an id twice in one list of its
  answer, or both denies and covers an operation. The message names the id. A job with any refused
  change prints no supplements.

### Finished work
- Work is finished before a change's additions and drops, and along with all else that the change
  reports done. So it was included when it was finished if it's part of an operation that was on the
  estimate before that change, even one that's dropped, or that's reported done with it. If not,
  it stays billed, and an operation that's added later and includes it is billed in full on top.
- Under rule 1, any operation that includes the work keeps it free, even a denied one. The covered
  repair counts the work while only denied operations include it, and has it free again once a
  covered one does. Once nothing includes it, it's billed like any other finished work from then on.
- Work that was part of a finished operation isn't paid again if it's done again. A support that
  includes the lamp loses the lamp's time to a finished fender that includes it too. It loses
  nothing to a finished lamp.

### Shared labor
- Shared time comes off the later line, at that line's rate, and never below zero. So findings in
  two trades can still cost more or less if they come in separate changes.
- An operation that two billed operations both include is paid for once.
- An overlap also applies to any operation that includes one of its sides. One that's listed for two
  assemblies replaces whatever their parts share, and if some of that has already come off, only the
  rest does.
- When three operations all overlap, each pair shares different time, so the third line loses both
  of its overlaps. To say that it's the same, list that work as an operation that all three include.
- The order of a list in the tables can change how a line's cut is split among its notes.

### Paint
- Two paint operations that are billed on their own lines *touch* if a panel that one is or
  includes, at any depth, is a neighbor of a panel that the other is or includes. Two that have a
  panel in common touch only if they're listed as neighbors themselves. Work that isn't paint is no
  panel.
- In a run of operations that touch, the first on the estimate takes its full time, and each other
  takes the saving once. One saves nothing beside another that was painted before it was added, and
  no run passes between those two. That goes by when the billed operations were added and finished,
  and not the panels inside them.

### Parts
- A part stays on the estimate when its operation becomes included in another.
- A part can go back for the usual fee even after its operation is finished.
- A part that leaves and is added back by the same change keeps its own limit, and can move to
  another operation.

### Agreed lines and the minimum charge
- An agreed line takes no cut for shared labor or a neighboring panel. Every other operation is
  priced as if it weren't agreed, so a job is refused if the cuts that it would then take are too
  large to work out. Agreed paint hours earn materials.
- While an agreed line is free, its agreed hours are shown as cut. The agreed figures come back if
  the operation that includes it is dropped.
- The minimum is compared with a line's amount as it's rounded to the cent, and one that comes to
  exactly the minimum isn't raised. A denied line can be, and so can one that's billed because it
  was finished before it was included.

### Denials and limits
- An answer lasts until it's replaced or its line leaves the estimate. An operation that's dropped
  and added again follows the tables, and isn't denied.
- Denying an operation again does nothing, and nor does covering one that isn't denied. A line can
  be both agreed and denied.
- While its operation is denied, a part is allowed 0. Its own limit applies again once that's
  covered.
- Denials and limits change no line's hours or amount. The covered repair is priced by all the usual
  rules, with materials and tax, so work that's free or cut only because of a denied operation
  counts in it uncut.
- A return fee counts in the covered repair as the same percentage of what was covered of the part
  just before the change that sent it back.
- What's not covered is never less than zero. So denying work that's included in a covered operation
  costs the owner only its parts.
- While the covered repair costs more than the whole, a lower limit on a part may raise the
  insurer's share, since the part's betterment falls. It still pays no more than rule 12 allows.

### Amounts
- Each line is rounded to the cent, with a half going up. Tax is worked out once, on the sum of the
  parts and materials.
- Betterment is a percentage of what's covered of a part's price, without the tax.
- The deductible comes only out of what remains after betterment and what's not covered.
- A supplement can be a credit. If the repair shrinks below the deductible, the owner gets the
  difference back.
- The total loss check counts the whole repair, including betterment, what's not covered and work
  that's already done. It's a flag, and stops nothing.
- An amount that doesn't fit in 64 bits of cents is refused, in the covered repair too.

### The results
- A supplement lists a line as changed only if its description, hours, amount, betterment,
  `minimum`, `agreed` or `allowed` changed. So a line whose description or mark alone changed is
  listed for 0.00.
- A line has `allowed` even if its limit is above its price. That's 0 for a denied operation, what's
  allowed for a part, and the covered amount for a limited part's return fee.
- The report notes "minimum charge" straight after a line's cuts. It notes "agreed" after the other
  notes, in the original estimate too, and then "denied" if the line is allowed 0, or else "allowed
  220.00".
- A supplement has a last column, "Not covered", only if that isn't zero for it or to date.
