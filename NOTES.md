# Notes

## Open questions
- SPEC.md gives no figures. The instrument's sizes and every limit of the method are invented, and a
  lab would want to check them against its own procedure.
- The steepest point lies somewhere inside one dose. The middle of that dose is reported, rounded
  down to a whole step. Should it be interpolated from the doses on either side instead?
- Every fault ends the test with no result, even one that comes after the jump. That's the safer
  reading, but it throws away a curve that a person might have accepted.

## Rules that must always hold
1. The reported volume counts exactly the steps that pushed liquid into my sample, and no slack or
   refill.
2. The plunger never moves while the valve is turning.
3. My sample is never sucked back into the syringe, and the beaker never overflows.
4. A probe that fails calibration, or that never settles, gives me no result.
5. The result is the steepest point of the printed curve, and a curve with no clear jump has none.
6. Doses shrink as the curve steepens, so a test is short and still doesn't overshoot.
