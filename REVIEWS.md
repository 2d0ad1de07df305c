# Reviews

## 2027-01-09, after the minimum charge (2a6bce1)

One bug was found. Everything below was seen in the built command.

### Bug: a line loses more shared time than the other line takes

Where an assembly is shorter than the sum of its parts, two operations can be billed for less than
one of them alone. The shop is underpaid, with no warning.

```json
{
  "tables": { "operations": [
    { "id": "lamp", "description": "Lamp", "hours": 1.0 },
    { "id": "grille", "description": "Grille", "hours": 1.0 },
    { "id": "bumper", "description": "Bumper", "hours": 1.2, "includes": ["lamp", "grille"] },
    { "id": "support", "description": "Support", "hours": 5.0, "includes": ["lamp", "grille"] }
  ] },
  "rates": { "body": 60, "frame": 80, "mechanical": 110, "paint": 65,
    "materials": 40, "tax_percent": 0, "restocking_percent": 15 },
  "policy": { "deductible": 0, "vehicle_value": 4000, "total_loss_percent": 75 },
  "estimate": { "operations": [{ "id": "bumper", "hours": 1.2, "amount": 72 }], "total": 72 },
  "changes": [{ "add_operations": ["support"] }, { "drop_operations": ["bumper"] }]
}
```

**The right answer** after the first change is at least 5.0 hours and 300.00 to date, which is what
the support costs alone. README.md accepts such tables, and says that the assembly "counts as it's
written". So the bumper is 1.2 hours, and the support can't share more than that with it. Rule 8 in
NOTES.md takes off only what's shared.

**The program** takes 2.0 hours off the support ("1.00 h off, lamp is already paid for; 1.00 h off,
grille is already paid for"), for 4.2 hours and 252.00 to date. The second change only drops the
bumper, and *raises* the bill by 48.00. With the support approved and the bumper found later, the
same work in the same trade costs 300.00. Reporting the bumper done makes no difference.

Listed overlaps do it too. A 5.0 h operation includes two 1.0 h parts, and each of those overlaps an
earlier 1.0 h line by 0.8 h. It loses 1.6 hours to that line, and the two come to 4.4.

### For the owner to decide

Each follows a written rule, but could hurt a user. Each uses examples/front-end.json, and only the
first keeps its changes.

1. **Adding a minimum to a job in progress reprices supplements that were already sent.** With a
   minimum of 110.00, supplement 1 goes from 1295.61 to 1339.61. A new supplement wouldn't list the
   44.00, so a shop that sends only that one never bills it. README.md warns against editing a job,
   but there's no way to start a minimum partway.
2. **Finished work that was free is billed if its assembly is dropped for a larger one.** Add grille,
   report it done, and then add support and drop bumper. The grille is billed 18.00 on top of the
   support, but stays free if the bumper isn't dropped. Rule 1 allows that, yet NOTES.md says that
   such work "stays free when the operation that included it gives way to a larger one".
3. **With a minimum, the insurer can pay for work that it denied.** Add support with a 100.00 part,
   and then deny it. The owner takes on 366.25 with no minimum, 168.25 with one of 150.00, and nothing
   with one of 250.00, though the line and its part are noted "denied". That's rule 12: bumper and
   lamp count in the covered repair, each at the minimum.
4. **An agreed line isn't raised to the minimum.** With a minimum of 40.00, lamp agreed at 30.00
   stays at 30.00. That's rule 10, but the ticket on the minimum gives no exception.
5. **An ordered part that's replaced under the same id costs no return fee.** Order cover, and then
   drop it and add a different cover at 200.00. The 48.00 fee isn't charged, as README.md says.
6. **A return fee of 0.00 is noted "denied" when its part only had a limit.** Set the usual fee to
   0%, allow 220.00 for cover, and then order and drop it. No figure is wrong.

### Also tried, with nothing wrong

- The ticket's seven cases, and the minimum with agreed, denied, included and finished work.
- 4,000 random jobs, with nested tables, overlaps, neighbors, drops, answers and minimums. None
  panicked. Each labor amount and mark matched a separate calculation, the minimum changed no hours,
  and the report matched the JSON. In 68 of those tables, all of the operations together came to
  less than the longest alone, as in the bug above.
- Odd numbers (exponents, strings, too fine, too large), repeated and misspelled fields, pairs of
  the wrong length, and control characters in descriptions.
- A file that's cut short, doubled, empty, not UTF-8 or reached through a link, the command's own
  output as its input, and a full disk.
- Ten changes on large tables: three assemblies that share 1,000 parts (1.3 s), 200 levels (0.2 s),
  100 operations that all overlap (2 s), and 300 panels that all touch (9 s).
