ORIGINAL ESTIMATE
                                     Hours  Amount
approved  Replace front bumper        1.20   72.00
approved  Remove and refit headlamp   0.50   30.00
approved  Paint hood                  3.00  195.00
approved  Part: Bumper cover                320.00
approved  Part: Support bracket              80.00
approved  Paint materials                   120.00
approved  Tax                                42.90

           Total  Insurer   Owner  Deductible  Betterment
Approved  859.90   359.90  500.00      500.00        0.00

SUPPLEMENT 1: Radiator support is bent behind the bumper
                                      Hours  Amount
changed  Remove and refit headlamp    -0.50  -30.00  0.50 h off, included in support
added    Replace radiator support      6.00  360.00
added    Repair fender                 2.00  120.00
added    Paint fender                  1.60  104.00  0.40 h off, painted with paint-hood
added    Part: Radiator support              540.00
added    Part: Battery                       150.00  betterment of 60.00
added    Return fee: Support bracket          12.00
changed  Paint materials                      64.00
changed  Tax                                  55.61
removed  Part: Support bracket               -80.00

              Total  Insurer   Owner  Deductible  Betterment
Supplement  1295.61  1235.61   60.00        0.00       60.00
To date     2155.51  1595.51  560.00      500.00       60.00

SUPPLEMENT 2: Apron is buckled
                        Hours  Amount
added    Replace apron   3.00  240.00  1.00 h off, overlaps support
added    Part: Apron           610.00
changed  Tax                    50.32

              Total  Insurer   Owner  Deductible  Betterment
Supplement   900.32   900.32    0.00        0.00        0.00
To date     3055.83  2495.83  560.00      500.00       60.00

LIKELY TOTAL LOSS: the repair reaches the policy's share of the car's value.
