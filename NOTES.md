# Notes

## Open questions
- SPEC.md gives no figures. The instrument's sizes and every limit of the method are invented, and a
  lab would want to check them against its own procedure.
- The steepest point lies somewhere inside one dose. It's interpolated from the doses on either side,
  and rounded down to a whole step. Should it be a volume at which a reading was taken instead?
- Every fault ends the test with no result, even one that comes after the jump. That's the safer
  reading, but it throws away a curve that a person might have accepted. So 9.9 mmol of
  hydrochloric acid jumps at 99 mL and has no result, since the beaker fills before pH 11.
- Should a jump have a least height? Today it's only compared with the other doses, so a rise of
  0.004 pH on a flat curve counts, and so would a probe that lurched during a small dose. No setting
  of the simulation has been found to do either.
- Should there be a least volume for a result? A jump within the first few doses can be 0.002 mL
  out, so 0.00095 mmol of hydrochloric acid reads 21% low, with no warning.
- Should a probe that stops responding end the test early? Today it gets the whole 100 mL poured.
- Should each refill check the count? The motor is taken at its word, so steps that it lost without
  stalling would be reported as delivered. The pulls back to the full mark would show them.
- Can the command start while the valve is still turning, as after a killed run? It assumes not, and
  would send the valve on its way without waiting for it to come to rest.
- Must a probe with a lag of over 8 s be usable? It would need more than a minute to settle.

## Rules that must always hold
1. The reported volume counts exactly the steps that pushed liquid into my sample, and no slack or
   refill.
2. The plunger never moves while the valve is turning.
3. My sample is never sucked back into the syringe, and the beaker never overflows.
4. A probe that fails calibration, or that never settles, gives me no result.
5. The result is the steepest point of the printed curve, and a curve with no clear jump has none.
6. Doses shrink as the curve steepens, so a test is short and still doesn't overshoot.
7. The plunger is never driven past either end of the syringe.
8. The printed curve has every reading of my sample, in order, and each was taken in my sample.

## Other rules
- A jump is clear if its dose raised the pH, was at most 0.05 mL, and has a dose that's under half as
  steep somewhere on each side. So plain water and boric acid give no result.
- Of several equally steep doses, the first is the jump. An acid with several protons has one end
  point, at its steepest jump.
- The first dose is the smallest. A fall in pH shrinks the next dose as much as a rise does.
- The last dose is cut short to fit the beaker's 100 mL. A reading that's still below pH 11 then is a
  fault, even if the jump has passed. It names both causes: too much acid, or a probe that's stuck.
- Gears with more than 200 steps of slack are a fault. So is a valve that takes 3 s to turn, a plunger
  that isn't full after two strokes' worth of pulling, and a sample that reads outside pH 0 to 14.
- The valve is looked at every 20 ms, so the last look that can find it in place is at 2.98 s.
- A probe whose lag is over about 8 s is still creeping after its minute, so it never settles.
- The first fault ends the test, and nothing is retried. The readings so far and the totals are still
  printed, on standard output. The total includes a dose that the fault cut short.
- The fills and their slack include the first fill, and leave out one that a fault interrupted.
- The probe's slope and offset are printed rounded away from the ideal.
- The same options always give the same report.
