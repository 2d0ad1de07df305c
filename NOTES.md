# Notes

## Rules that must always hold
1. An operation that's included in another is never billed separately, unless it was finished
   before the change.
2. The owner pays the deductible once, however many supplements there are.
3. The original estimate plus its supplements equals the current total to the cent, and so does
   each payer's share.
4. Every cent is paid by the insurer or by the owner, and a supplement's lines explain all of it.
5. Finished work is never taken off the estimate.
6. A change that's refused leaves the repair as it was, and an earlier supplement is never
   rewritten.
7. A repair that reaches the total loss threshold is always flagged.
8. An operation that isn't agreed is paid the tables' time at its trade's rate, less only what it
   shares with other work. Nothing that's added after it was finished counts as such work, unless
   it's free by rule 18. If that comes to less than the minimum charge, it's raised to it, unless
   it's free by rule 1 or 18.
9. An ordered part that leaves the estimate costs its return fee once, and no other part does.
10. An agreed line is paid exactly its latest agreed hours and amount, unless it's dropped or
    included in another operation.
11. The order in which a change lists its operations never changes a bill.
12. The insurer pays just what it would if the covered repair were the whole job, unless the whole
    repair costs less. It never pays more.
13. The owner pays only one deductible, the betterment and what's not covered.
14. A raised line is paid exactly the minimum charge, once, however many supplements follow.
15. A job with no minimum charge, or one of 0, has the figures and the report that the other rules
    give it.
16. Cuts for shared labor never bring the operations that share it, taken together, below the hours
    of the longest of them alone. An agreed line counts here as if it weren't agreed.
17. The order of `includes`, `overlaps` or `neighbors`, or of the two ids in a pair, never changes a
    line's hours or amount.
18. Finished work that's free stays free until a change leaves nothing that includes it.

## Other rules
- The estimate stands as approved until the first supplement. That corrects each operation that
  isn't agreed to the tables, the rates and the minimum charge, even if it's finished.
- The minimum charge is the same for every trade. It applies after the cuts for shared labor and
  neighboring panels, even if they leave no time, to the amount as it's rounded to the cent.
- The minimum never raises an included line or an agreed one, since rules 1 and 10 come first. It
  does raise a denied line, and one that's billed because it was finished before it was included.
- Only a raised line's amount rises. Its hours and cuts stay, and materials follow the hours. Parts
  and return fees have no minimum.
- A line has `minimum` true only while it's raised, so not if it comes to exactly the minimum.
- An agreed line takes no cut for shared labor or a neighboring panel. Every other operation is
  priced as if it weren't agreed, so a job is refused if the cuts that it would then take are too
  large to work out. Agreed paint hours earn materials.
- While an agreed line is included in another operation, it's free, and its agreed hours are shown
  as cut. The agreed figures come back if that operation is dropped.
- An insurer's answer applies after its change's additions and drops, to anything that's then on the
  estimate, finished or not. A change is refused if its answer names anything else, has an id twice
  in one list, or both denies and covers an operation. The message names the id.
- An answer lasts until it's replaced or its line leaves the estimate. An operation that's dropped
  and added again follows the tables, and isn't denied. A part that leaves and is added back by the
  same change keeps its own limit.
- Denying an operation again does nothing, and nor does covering one that isn't denied. A line can
  be both agreed and denied.
- While its operation is denied, a part is allowed 0. Its own limit applies again once that's
  covered.
- Denials and limits change no line's hours or amount.
- The covered repair is today's estimate without the denied operations, and with each part at the
  lesser of its price and what's allowed. It's priced by all the usual rules, with the minimum
  charge, materials and tax, so work that's free or cut only because of a denied operation counts in
  it uncut.
- A return fee counts in the covered repair as the same percentage of what was covered of the part
  just before the change that sent it back. No later answer changes that.
- What's not covered is the whole repair less the covered repair, or zero if the covered one would
  cost more. So denying work that's included in a covered operation costs the owner only its parts.
- While the covered repair costs more than the whole, a lower limit on a part may raise the
  insurer's share, since the part's betterment falls. It still pays no more than rule 12 allows.
- "Finished before the change" means before the one that added the including operation. Both are
  then billed in full. Work that's finished while it's already included stays included.
- Such work stays free so long as each change leaves some operation that includes it, whichever one
  that is, and in the covered repair too. Once a change leaves none, it's billed, and is like any
  other finished work from then on.
- A denial doesn't end finished work's time as free, since denied work stays on the estimate. The
  covered repair counts the finished work while only denied operations include it, and has it free
  again once a covered one does.
- Work that a change reports as done was finished while included if an operation that the same
  change drops includes it.
- Work that was part of a finished operation isn't paid again if it's done again. A support that
  includes the lamp loses the lamp's time to a finished fender that includes it too. It loses
  nothing to a finished lamp.
- Operations that one change reports as done count as done together, so one that's included in
  another of them isn't billed, even if that change also adds the other.
- A change may report as done an operation that it adds. Reporting one again does nothing.
- One change can't drop an operation and add it back.
- Approved lines keep their order, and each change's new operations follow the lines before them, in
  the order that the tables list them. Those that it also reports done go ahead of the rest.
- Shared time comes off the later line, at that line's rate, and never below zero. So findings in
  two trades can still cost more or less if they come in separate changes.
- An overlap also applies to any operation that includes one of its sides.
- An operation that two billed operations both include is paid for once.
- An overlap that's listed for two assemblies replaces whatever their parts share. If some of that
  has already come off, only the rest does.
- When three operations all overlap, each pair shares different time, so the third line loses both
  of its overlaps. To say that it's the same, list that work as an operation that all three include.
- The order of a list in the tables can change how a line's cut is split among its notes.
- In a run of touching panels, the first on the estimate takes its full paint time, and each other
  takes the saving once. A panel saves nothing beside one that was painted before it was added,
  and no run passes between those two.
- Only paint operations that are billed on their own line are in a run. Two of them touch if a panel
  that one is or includes, at any depth, is a neighbor of a panel that the other is or includes. Two
  that have a panel in common touch only if they're listed as neighbors themselves. Work that isn't
  paint is no panel.
- A run goes by when its billed operations were added and finished, and not the panels inside them.
- A part that leaves the estimate and is added back by the same change costs no fee. That's how to
  give it a new price, or move it to another operation.
- A part stays on the estimate when its operation becomes included in another.
- A part can go back for the usual fee even after its operation is finished.
- A supplement lists a line as changed only if its description, hours, amount, betterment,
  `minimum`, `agreed` or `allowed` changed. So a line whose description or mark alone changed is
  listed for 0.00.
- A line has `allowed` wherever a limit applies, even one above its price. That's 0 for a denied
  operation, what's allowed for a part, and the covered amount for a limited part's return fee.
- The report notes "minimum charge" straight after a raised line's cuts.
- The report notes "agreed" after a line's other notes, in the original estimate too, and then
  "denied" if it's allowed 0, or else "allowed 220.00". A supplement has a last column, "Not
  covered", only if that isn't zero for it or to date.
- Each line is rounded to the cent, with a half going up. Tax is worked out once, on the sum of the
  parts and materials. Labor and return fees aren't taxed, and betterment leaves out the tax.
- An approved estimate whose total isn't the sum of its lines is refused.
- Betterment is a percentage, which the shop may set on a part, of what's covered of its price.
- The deductible comes only out of what remains after betterment and what's not covered.
- A supplement can be a credit. If the repair shrinks below the deductible, the owner gets the
  difference back.
- A total loss is likely when the whole repair reaches a given percentage of the car's value, or the
  repair and the salvage together reach that value. It's a flag, and stops nothing.
- The total loss check counts the whole repair, including betterment, what's not covered, minimum
  charges and work that's already done.
- An amount that doesn't fit in 64 bits of cents is refused, in the covered repair too, and so is a
  fraction of a cent. Hours can have two decimal places, and a percentage four. Any finer figure is
  refused.
- A job with an unknown field is refused, and one with any refused change prints no supplements.
