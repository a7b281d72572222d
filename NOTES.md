# Notes

## Rules that must always hold
1. The reported volume counts exactly the steps that pushed liquid into my sample, including a
   pre-dose's, and no slack or refill.
2. I never get a result unless the plunger's return has confirmed the count of every syringe that
   went into my sample. If the motor loses steps, the table and the total show them as they were
   counted.
3. The plunger never moves while the valve is turning, and is never driven past either end of the
   syringe.
4. My sample is never sucked back into the syringe, and the beaker never overflows.
5. A probe that fails calibration, or that never settles, gives me no result.
6. A probe that's working is never called dead, however much acid there is.
7. Doses shrink as the curve steepens, so a test is short and still doesn't overshoot. Only a
   pre-dose has a size that I choose.
8. The printed curve has every reading of my sample, in order, and each was taken in my sample.
9. The result is the steepest point of the printed curve, and a curve with no clear jump has none.
10. I never get a result under 0.1 mL.
11. I never get a result if the pre-dose passed the end point, or if my sample read pH 9 or more
    just after it.
12. With the usual probe, a pre-dose that stops at least 0.1 mL short doesn't cost me my result.
13. Every rule of a single test holds for each portion of a series, and between portions.
14. I never get an assay unless every portion that I listed has a result of its own.
15. I never get a verdict unless every portion weighed at least 20 mg.
16. I never get PASS unless every printed assay is within the limits, however good the mean.

## Other rules
- A jump is clear if its dose raised the pH, was at most 0.05 mL, and has a dose that's under half as
  steep somewhere on each side. So plain water and boric acid give no result. It needs no least
  height.
- After a pre-dose, a clear jump also needs a dose between the two that would be no steeper than the
  jump even if it had risen 0.02 pH more. If there's only one dose between them, that 0.02 is also
  taken from the jump.
- Whatever the reason that a curve has no clear jump, the fault names the pre-dose if one was poured.
- The interpolated end point is rounded down to a whole step.
- Of several equally steep doses, the first is the jump. An acid with several protons has one end
  point, at its steepest jump.
- Without a pre-dose, the first dose is the smallest. A fall in pH shrinks the next dose as much as a rise does.
- The last dose is cut short to fit the beaker's 100 mL. A reading that's still below pH 11 then is a
  fault, even if the jump has passed. It names both causes: too much acid, or a probe that's stuck.
- A probe that has stopped responding is the fault even if that reading also finds the beaker full.
- A sample that starts at pH 11 gets no fill and no pre-dose, so it has no last check, and its
  fault doesn't name the pre-dose.
- A probe that has stopped responding isn't noticed until the whole pre-dose is in.
- Gears with more than 200 steps of slack are a fault. So is a valve that takes 3 s to turn, a plunger
  that isn't full after two strokes' worth of pulling, and a sample that reads outside pH 0 to 14.
- The valve is looked at every 20 ms, so the last look that can find it in place is at 2.98 s.
- A probe whose lag is over about 8 s is still creeping after its minute, so it never settles. It
  needn't be usable.
- The first fault ends the test and voids its result, even after the jump, and nothing is retried.
  The readings so far and the totals are still printed, on standard output. The total includes a
  dose that the fault cut short.
- The fills and their slack include the first fill, and leave out one that a fault interrupted.
- The probe's slope and offset are printed rounded away from the ideal.
- The same options always give the same report.
- A weight, a factor, a blank, a limit or a pre-dose is written in digits, with no sign or exponent.
  A trailing zero counts as a decimal, so 80.120 mg is a wrong option.
- Giving `--weights` twice is a wrong option, since keeping only the last list would drop portions.
  Any other option that's repeated takes its last value.
- The blank isn't rounded to a step. An end point that's exactly 0.1 mL beyond it is enough.
- A portion whose end point is itself under 0.1 mL has a fault, so the series says that it has no
  result, whatever the blank.
- Changing the beaker takes no time.
- The Limits line names the RSD's limit even for one portion, which has no RSD to judge.
