# Reviews

Each review says what the program did at its commit. The two bugs below have since been fixed, and
so have the first review's case 2 and the second's case 6. README.md gives the second's case 1 as a
limit.

## 2027-01-09, after the minimum charge (2a6bce1)

One bug was found. Everything below was seen in the built command.

### Bug: a line loses more shared time than the other line takes

Where an assembly is shorter than the sum of its parts, two operations can be billed for less than
one of them alone. The shop is underpaid, with no warning.

```json
{
  "tables": { "operations": [
    { "id": "lamp", "description": "Lamp", "hours": 1.0 },
    { "id": "grille", "description": "Grille", "hours": 1.0 },
    { "id": "bumper", "description": "Bumper", "hours": 1.2, "includes": ["lamp", "grille"] },
    { "id": "support", "description": "Support", "hours": 5.0, "includes": ["lamp", "grille"] }
  ] },
  "rates": { "body": 60, "frame": 80, "mechanical": 110, "paint": 65,
    "materials": 40, "tax_percent": 0, "restocking_percent": 15 },
  "policy": { "deductible": 0, "vehicle_value": 4000, "total_loss_percent": 75 },
  "estimate": { "operations": [{ "id": "bumper", "hours": 1.2, "amount": 72 }], "total": 72 },
  "changes": [{ "add_operations": ["support"] }, { "drop_operations": ["bumper"] }]
}
```

**The right answer** after the first change is at least 5.0 hours and 300.00 to date, which is what
the support costs alone. README.md accepts such tables, and says that the assembly "counts as it's
written". So the bumper is 1.2 hours, and the support can't share more than that with it. Rule 8 in
NOTES.md takes off only what's shared.

**The program** takes 2.0 hours off the support ("1.00 h off, lamp is already paid for; 1.00 h off,
grille is already paid for"), for 4.2 hours and 252.00 to date. The second change only drops the
bumper, and *raises* the bill by 48.00. With the support approved and the bumper found later, the
same work in the same trade costs 300.00. Reporting the bumper done makes no difference.

Listed overlaps do it too. A 5.0 h operation includes two 1.0 h parts, and each of those overlaps an
earlier 1.0 h line by 0.8 h. It loses 1.6 hours to that line, and the two come to 4.4.

### For the owner to decide

Each follows a written rule, but could hurt a user. Each uses examples/front-end.json, and only the
first keeps its changes.

1. **Adding a minimum to a job in progress reprices supplements that were already sent.** With a
   minimum of 110.00, supplement 1 goes from 1295.61 to 1339.61. A new supplement wouldn't list the
   44.00, so a shop that sends only that one never bills it. README.md warns against editing a job,
   but there's no way to start a minimum partway.
2. **Finished work that was free is billed if its assembly is dropped for a larger one.** Add grille,
   report it done, and then add support and drop bumper. The grille is billed 18.00 on top of the
   support, but stays free if the bumper isn't dropped. Rule 1 allows that, yet NOTES.md says that
   such work "stays free when the operation that included it gives way to a larger one".
3. **With a minimum, the insurer can pay for work that it denied.** Add support with a 100.00 part,
   and then deny it. The owner takes on 366.25 with no minimum, 168.25 with one of 150.00, and nothing
   with one of 250.00, though the line and its part are noted "denied". That's rule 12: bumper and
   lamp count in the covered repair, each at the minimum.
4. **An agreed line isn't raised to the minimum.** With a minimum of 40.00, lamp agreed at 30.00
   stays at 30.00. That's rule 10, but the ticket on the minimum gives no exception.
5. **An ordered part that's replaced under the same id costs no return fee.** Order cover, and then
   drop it and add a different cover at 200.00. The 48.00 fee isn't charged, as README.md says.
6. **A return fee of 0.00 is noted "denied" when its part only had a limit.** Set the usual fee to
   0%, allow 220.00 for cover, and then order and drop it. No figure is wrong.

### Also tried, with nothing wrong

- The ticket's seven cases, and the minimum with agreed, denied, included and finished work.
- 4,000 random jobs, with nested tables, overlaps, neighbors, drops, answers and minimums. None
  panicked. Each labor amount and mark matched a separate calculation, the minimum changed no hours,
  and the report matched the JSON. In 68 of those tables, all of the operations together came to
  less than the longest alone, as in the bug above.
- Odd numbers (exponents, strings, too fine, too large), repeated and misspelled fields, pairs of
  the wrong length, and control characters in descriptions.
- A file that's cut short, doubled, empty, not UTF-8 or reached through a link, the command's own
  output as its input, and a full disk.
- Ten changes on large tables: three assemblies that share 1,000 parts (1.3 s), 200 levels (0.2 s),
  100 operations that all overlap (2 s), and 300 panels that all touch (9 s).

## 2027-01-09, a second look (c433ba5)

One more bug was found, and the one above is still there. They show up in similar tables, but err in
opposite directions, so check a fix against both.

### Bug: shared time is billed twice, depending on the order of a list in the tables

The insurer or the owner is overcharged, with no warning.

```json
{
  "tables": { "operations": [
    { "id": "lamp", "description": "Lamp", "hours": 1.0 },
    { "id": "grille", "description": "Grille", "hours": 1.0 },
    { "id": "bumper", "description": "Bumper", "hours": 1.2, "includes": ["lamp", "grille"] },
    { "id": "support", "description": "Support", "hours": 5.0, "includes": ["lamp", "grille"] },
    { "id": "left", "description": "Left rail", "hours": 9.0, "includes": ["bumper", "support"] },
    { "id": "right", "description": "Right rail", "hours": 9.0, "includes": ["bumper", "support"] }
  ] },
  "rates": { "body": 60, "frame": 80, "mechanical": 110, "paint": 65,
    "materials": 40, "tax_percent": 0, "restocking_percent": 15 },
  "policy": { "deductible": 0, "vehicle_value": 4000, "total_loss_percent": 75 },
  "estimate": { "operations": [{ "id": "left", "hours": 9.0, "amount": 540 }], "total": 540 },
  "changes": [{ "add_operations": ["right"] }]
}
```

**The right answer** is a supplement of at most 4.0 hours and 240.00. Both rails include the 5.0 h
support, and NOTES.md says that "an operation that two billed operations both include is paid for
once". README.md accepts these tables.

**The program** bills 4.8 hours and 288.00 ("1.20 h off, bumper is already paid for; 3.00 h off,
support is already paid for"). Write the right rail's `includes` as `["support", "bumper"]`, which
means the same, and it bills 240.00.

Listed overlaps do it too, with no short assembly. A bumper and a fender, of 2.0 h each, both include
a 0.5 h lamp, and are on the estimate. A 4.0 h apron, in the same trade, is found later. It overlaps
the lamp by 0.5 h, the bumper by 0.2 h and the fender by 0.6 h, listed in that order. It should lose
at least the fender's 0.6 h, but loses 0.3 h and is billed 222.00. With `overlaps` reversed, it's
204.00.

### For the owner to decide

Each follows a written rule, but could hurt a user. All but the last use examples/front-end.json
without its changes.

1. **An overlap that's already out of an agreed line can come off again.** Approve only apron, agreed
   at 3.0 h (its 4.0 less the overlap), and then support at 6.0 h. An empty change takes the same hour
   off the support, for -60.00. Paint-fender agreed at 1.6 h, ahead of paint-hood, likewise costs the
   shop 43.32. An agreed line that already has its cut has to be listed second, and nothing says so.
2. **Finished work goes unpaid if the shop reports it along with the assembly.** Add support, with
   `"done": ["bumper", "support"]`. The approved bumper's 72.00 is taken back, even if it was finished
   before the damage was found. Reporting the support done one change later keeps it.
3. **Negotiated materials can't be kept.** Approve materials at 90.00 and tax at 40.43, with every
   operation agreed. An empty change bills 32.47 more. Only an operation can be marked as agreed.
4. **The insurer can't refuse a return fee, and pays the owner's betterment in it.** Order a 150.00
   battery with 40% betterment and a fee of 100%. The insurer pays 102.38 if it's fitted, and 150.00
   if it's dropped. An answer that then names the part is refused.
5. **Repricing a denied part can lift its denial.** Deny bumper. Then drop cover and add it back at
   330.00, leaving out `operation`. The insurer pays 298.73 more, and the line has no note.
6. **A panel loses its saving when its neighbor's paint becomes included.** Add paint-fender, and then
   a 3.5 h paint operation that includes paint-hood. The fender goes back up by 0.4 h, though the hood
   is still painted. Overlaps carry over to an assembly, but neighbors don't.
7. **The order of earlier findings can change a run's saving.** Four 2.0 h panels touch in a row, A to
   D. Add A, D and B in three changes, and then add C and report A done. That's 714.00 at the example's
   rates, without tax. Find D before A, and it's 756.00.

### Also tried, with nothing wrong

- 20,000 random jobs, with tables built from a known answer, against a separate model that works out
  the cuts too. They mixed trades, paint, finished and dropped work, parts, returns, answers and
  minimums. Every total, insurer's share, betterment and amount not covered matched to the cent.
- The library from another project: a trial change on a copy, going on after refused changes,
  catching its errors, a supplement through JSON and back, and 20,000 changes to one repair.
- Each value in a full job left out, or replaced by null, a wrong type, or a negative or huge number
  (2,368 jobs). None panicked, and no negative figure was accepted.
- Ids that are empty or have control, wide or text-direction characters, in reports and refusals.
- A byte order mark, CRLF, UTF-16, a pipe, a folder and odd file names.
- 100 changes, some with denials, on 6,200 operations in three levels with 3,000 overlaps (3 s).
