# Notes

## Rules that must always hold
1. The reported volume counts exactly the steps that pushed liquid into my sample, including a
   pre-dose's, and no slack or refill.
2. I never get a result unless the plunger's return has confirmed the count of every syringe that
   went into my sample. If the motor loses steps, the table and the total show them as they were
   counted.
3. The plunger never moves while the valve is turning, and is never driven past either end of the
   syringe.
4. My sample is never sucked back into the syringe, and the beaker never overflows.
5. A probe that fails calibration, or that never settles, gives me no result.
6. A probe that's working is never called dead, however much acid there is.
7. Doses shrink as the curve steepens, so a test is short and still doesn't overshoot. Only a
   pre-dose has a size that I choose.
8. The printed curve has every reading of my sample, in order, and each was taken in my sample.
9. The result is the steepest point of the printed curve, and a curve with no clear jump has none.
10. I never get a result under 0.1 mL.
11. I never get a result if the pre-dose passed the end point, or if my sample read pH 9 or more
    just after it.
12. With the usual probe, a pre-dose that stops at least 0.1 mL short doesn't cost me my result.
13. Every rule of a single test holds for each portion of a series, and between portions.
14. I never get an assay unless every portion that I listed has a result of its own.
15. I never get a verdict unless every portion weighed at least 20 mg.
16. I never get PASS unless every printed assay is within the limits, however good the mean.

## Other rules

### The syringe
- A fill can come partway through a dose. It pushes until the plunger leaves its full mark, so the
  sample gets at most 9,999 steps from it.
- Every fill but the first checks the count on reaching the mark: its pulls, less the last fill's
  slack, must equal the steps that the plunger should have moved. The fault gives the difference.
- The last check does the same, and stops at the mark. It takes time, but isn't a fill. A test that
  has already met a fault makes none, and its own fault comes before any of the curve's.
- Gears with more than 200 steps of slack are a fault. So is a valve that takes 3 s to turn, and a
  plunger that isn't full after two strokes' worth of pulling.
- The valve is looked at every 20 ms, so the last look that can find it in place is at 2.98 s.

### The probe
- A settled reading is the mean of 30 in a row, taken 0.1 s apart. They're all within 0.5 mV of each
  other, and the means of the first 15 and the last 15 are within 0.08 mV. The probe gets 20 tries.
- A pH is on the line through the two buffers, rounded down to a thousandth. A sample that reads
  outside pH 0 to 14 is a fault.
- To see whether the probe has stopped responding, a reading below pH 11 is compared with the latest
  one that's at least 5 mL back. That's the fault even if the beaker is also full.

### Doses
- The first dose, after any pre-dose, is 0.005 mL. Each later one is as large as three limits allow:
  1 mL, twice the last dose, and 0.1 pH at the last dose's slope, whether that rose or fell.
- The last dose is cut short to fit the beaker. A reading that's still below pH 11 then is a fault,
  which names both causes: too much acid, or a probe that's stuck.
- A pre-dose follows the sample's first reading. It has no reading until it's all in, so it's one
  row of the table and one point of the plot.
- A sample that starts at pH 11 gets no fill and no pre-dose, so it has no last check.

### The jump
- A jump is clear if its dose raised the pH, was at most 0.05 mL, and has a dose that's under half
  as steep somewhere on each side. So plain water gives no result. It needs no least height.
- After a pre-dose, a clear jump also needs a dose between the two that would be no steeper than the
  jump even if it had risen 0.02 pH more. If there's only one dose between them, that 0.02 is also
  taken from the jump.
- A test whose pre-dose went too far still runs to pH 11 and makes its last check. Whatever the
  reason that a curve has no clear jump, the fault names the pre-dose just when one was poured.
- Of several equally steep doses, the first is the jump. An acid with several protons has one end
  point, at its steepest jump.
- The end point is interpolated from the doses beside the jump, and rounded down to a whole step.

### The report
- The first fault ends the test and voids its result, even after the jump, and nothing is retried.
  The readings so far and the totals are still printed, on standard output. The total includes a
  dose that the fault cut short.
- The fills and their slack include the first fill, and leave out one that a fault interrupted.
- The probe's slope and offset are printed to a tenth, rounded away from the ideal.

### A series
- Each portion has its own totals and time, and changing the beaker takes none. The instrument
  carries on as it was left, and `--break-at` counts from the start of the series.
- The blank isn't rounded to a step. An end point that's exactly 0.1 mL beyond it is enough.
- A portion whose end point is itself under 0.1 mL has a fault, so the series says that it has no
  result, whatever the blank.
- The mean and the RSD come from the unrounded assays, and every figure is rounded half up. The RSD
  gets two decimals. The assays and the mean get as many as the limits have, or two without limits.
- One portion has no mean or RSD, but the Limits line still names the RSD's limit.
- FAIL names the first assay that's outside the limits, or else an RSD that's too high.

### Options
- A weight, a factor, a blank, a limit or a pre-dose is written in digits, with no sign or exponent.
  A trailing zero counts as a decimal, so 80.120 mg is a wrong option.
- A pre-dose can have up to three decimals.
