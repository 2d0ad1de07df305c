# Notes

## Open questions about the spec
1. **When a finished operation is later included in a new one, is the new one cut?** It isn't. Both
   are billed in full, or the spec's exception would make no difference to the total.
2. **Which change does "finished before the change" mean?** The one that added the including
   operation. Work that's finished while it's already included stays included.
3. **What if the approved estimate disagrees with the tables?** It stands as approved, and the first
   supplement corrects it, line by line. So a negotiated time has to go in the tables to last.
4. **What does the owner pay besides the deductible?** Only betterment, which is a percentage that
   the shop may set on a part. Return fees count as part of the insured repair.
5. **When is a total loss likely?** When the whole repair reaches a given percentage of the car's
   value, or the repair and the salvage together reach that value. It's a flag, and stops nothing.

## Rules that must always hold
1. An operation that's included in another is never billed separately, unless it was finished
   before the change.
2. The owner pays the deductible once, however many supplements there are.
3. The original estimate plus its supplements equals the current total to the cent, and so does
   each payer's share.
4. Every cent is paid by the insurer or by the owner, and a supplement's lines explain all of it.
5. Finished work is never taken off the estimate.
6. A change that's refused leaves the repair as it was, and an earlier supplement is never rewritten.
7. A repair that reaches the total loss threshold is always flagged.
8. An operation is paid the tables' time at its trade's rate, less only what it shares with other
   work. Nothing that's added after it was finished counts as such work.
9. An ordered part that leaves the estimate costs its return fee once, and no other part does.

## Other rules
- Operations that one change reports as done count as done together, so one that's included in
  another of them isn't billed, even if that change also adds the other.
- A change may report as done an operation that it adds. Reporting one again does nothing.
- One change can't drop an operation and add it back.
- Shared time comes off the line that was added later, at that line's rate, and never below zero.
- An overlap also applies to any operation that includes one of its sides.
- An operation that two billed operations both include is paid for once.
- An overlap that's listed for two assemblies replaces whatever their parts share.
- In a run of touching panels, the first on the estimate takes its full paint time, and each other
  takes the saving once. A panel saves nothing beside one that was painted before it was added,
  and no run passes between those two.
- Only paint operations that are billed on their own line count as neighbors.
- A part that leaves the estimate and is added back by the same change costs no fee. That's how to
  give it a new price, or move it to another operation.
- A part stays on the estimate when its operation becomes included in another.
- Each line is rounded to the cent, with a half going up. Tax is worked out once, on the sum of the
  parts and materials. Labor and return fees aren't taxed, and betterment leaves out the tax.
- An approved estimate whose total isn't the sum of its lines is refused.
- A supplement can be a credit. If the repair shrinks below the deductible, the owner gets the
  difference back.
- The total loss check counts the whole repair, including betterment and work that's already done.
- An amount that doesn't fit in 64 bits of cents is refused, and so is a fraction of a cent.
- A job with an unknown field is refused, and one with any refused change prints no supplements.
