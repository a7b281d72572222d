# Reviews

## 2027-01-07, at de047ed

### Bug: a pre-dose past the end point can get a result, and pass a weak batch
    tmp/main --acid citric --weights 193.47 --purity 99.3 --limits 99.5,100.5 --predose 30.06 \
      --probe-lag 6.6s --probe-noise 0.13 --seed 5035

- **The right answer** is no result, no assay and exit code 1. The portion takes 30.00 mL, so the
  pre-dose is 0.06 mL past its end point. Rule 16 in NOTES.md rules out a result, and README.md
  promised none "even with a slow and noisy probe".
- **The program** prints `Faults: none`, an end point of 30.0705 mL, an assay of 99.5% and
  `Verdict: PASS`, and exits with 0. Without `--predose`, the same probe and seed give 30.0005 mL,
  99.3% and FAIL.

A single test does it too. These take 30.0 and 74.7 mL, and report 30.0705 and 74.7205 mL:

    tmp/main --acid citric --millimoles 1 --predose 30.06 \
      --probe-lag 6.6s --probe-noise 0.13 --seed 5035
    tmp/main --acid citric --millimoles 2.49 --predose 74.71 \
      --probe-lag 7.8s --probe-noise 0.12 --seed 4626

It's rare. None of about 100,000 random overshoots with poor probes did it, and I found it by varying
the nearest misses. That gave about 200 cases with six seeds. All were citric acid with a slow and
noisy probe that passed calibration, and were 0.001 to 0.06 mL past the end point. I never saw it
with the usual probe.

### Known gaps, for the owner to decide
- **A tiny portion can pass a weak batch, with the usual probe.** `--acid hydrochloric --weights 1.14
  --purity 98.5 --limits 99.0,101.0` gives 99.0% and PASS. Its end point is under 0.002 mL out, but
  that's 0.5% of 0.31 mL. Should a verdict need more than 0.1 mL beyond the blank?
- **A slow probe that's just outside its limits can pass calibration.** `--probe-slope 105.3
  --probe-lag 8s --probe-noise 0.1 --seed 89` shows 105.0%, and gets a result. That result is right.
- **A good curve is thrown away if the beaker fills before pH 11.** `--acid tartaric --millimoles
  4.93` has its jump at 98.6 mL, and no result. That starts at about 98.5 mL.
- **A probe that's already frozen gets the whole pre-dose.** `--millimoles 9.5 --predose 90 --break
  freeze --break-at 35s` pours 90 mL before it reports the fault.
- **A second `--limits` replaces the first without a warning.** `--weights 75 --purity 95 --limits
  99.5,100.5 --limits 90,110` passes. The report does show the limits that were used.
- **A motor that lost as many pulls as pushes would pass the count's check.** No option simulates
  that, so I couldn't try it.

### What I tried
About 790,000 runs of the built program. None panicked or hung, and I found no other bug.
- Each acid, from a trace to a full beaker, with and without a pre-dose. Results were within 0.007 mL
  with the usual probe, and 0.02 mL with poor ones, apart from the bug.
- Pre-doses on each side of the end point. One that stopped 0.1 mL short was never refused for it.
- Boric acid, with pre-doses and blanks. It got no result without a blank, and never an assay.
- Up to 500 mmol with poor probes. None was called dead, though one moved only 0.008 pH in 5 mL.
- Each breakdown at random times, in a test and in a series. None gave a wrong result.
- 15,000 series, against a separate model of the assays, mean, RSD and verdict in exact fractions.
- Odd, huge, empty and repeated option values, and an output that's full or closed.

## 2027-01-07, second review, at 1fa9e82

Both bugs need a pre-dose, and a slow and noisy probe that passes calibration. Every case had a lag
of over 5 s and noise of over 0.08 mV. Even with such a probe, they're a few runs in a million.

### Bug: the overshoot above isn't just citric acid's, and can pass a batch that's 5% under its limit
    tmp/main --acid lactic --weights 45 --purity 93 --limits 98.0,102.0 --predose 4.89 \
      --probe-lag 6.3s --probe-noise 0.13 --seed 6526

- **The right answer** is no result, no assay and exit code 1, by rule 16. A pure portion would take
  5.00 mL, so this pre-dose follows README.md's advice. But the weak one takes 4.65 mL.
- **The program** prints `Faults: none`, an end point of 4.9175 mL, an assay of 98.4% and
  `Verdict: PASS`, and exits with 0. Without `--predose`, it gives 4.6465 mL, 93.0% and FAIL.

It's the first review's bug, but far wider than 0.06 mL, so a fix for those cases may not be enough.
I saw it in over 200 runs, with each acid that has a jump, and up to 0.49 mL past the end point.
These take 12.5, 10, 20 and 80 mL, and report 12.6365, 10.2595, 20.4625 and 80.5525 mL:

    tmp/main --predose 12.625 --probe-lag 6.5s --probe-noise 0.128 --seed 68
    tmp/main --acid hydrochloric --millimoles 1 --predose 10.231 \
      --probe-lag 5.2s --probe-noise 0.137 --seed 2676
    tmp/main --acid tartaric --millimoles 1 --predose 20.399 \
      --probe-lag 7.3s --probe-noise 0.125 --seed 6773
    tmp/main --acid lactic --millimoles 8 --predose 80.491 \
      --probe-lag 6.6s --probe-noise 0.133 --seed 1329

### Bug: a pre-dose that stops well short can give boric acid a result, and a false assay
    tmp/main --acid boric --weights 18.55 --limits 99.0,101.0 --predose 2.694 \
      --probe-lag 8s --probe-noise 0.121 --seed 3758

- **The right answer** is "the curve has no clear jump", no assay and exit code 1, which is what it
  gives without `--predose`. NOTES.md says that boric acid gives no result, and README.md says so
  for a pre-dose too. The portion is pure and takes 3.00 mL, so nothing was overshot.
- **The program** prints `Faults: none`, an end point of 2.7595 mL, an assay of 92.0% and
  `Verdict: FAIL`, and exits with 4. So it rejects a good batch on a figure that it can't measure.

A single test does it too, as in 29 runs with 19 seeds. This takes 3 mL, and reports 2.8660 mL:

    tmp/main --acid boric --millimoles 0.3 --predose 2.801 \
      --probe-lag 7.6s --probe-noise 0.084 --seed 1478

### Two of README.md's records are beaten, though neither is a bug
- Citric acid can be 0.034 mL out, not just 0.02, after a pre-dose that stops 0.2 mL short. That's
  0.04% of the result. `--acid citric --millimoles 2.9 --predose 86.802 --probe-lag 7.3s
  --probe-noise 0.125 --seed 5963` gives 87.0340 mL.
- A working probe can move just 0.007 pH in 5 mL, not 0.008. It's called dead under 0.005. `--acid
  tartaric --millimoles 500 --predose 88.7 --probe-lag 8.1s --probe-noise 0.113 --seed 1250` does it.

### What I tried
About 130,000 runs of the built program, and none panicked or hung. To find rare inputs, I also ran
about 200 million through a scratch model of the probe, with the program's own noise for 8,000 seeds.
Every case above was then seen in the built program.
- 10,000 tests and series without `--predose`, against the build from before that ticket. Every
  report and exit code was the same.
- 40,000 reports, with each plot checked against its table, the fills and slack against the total,
  and each portion against its weight. They had pre-doses that end at a refill, and probes and gears
  at their limits. Half had a breakdown, aimed at the last check or the next portion's calibration.
- Poor probes in the flattest curves, with and without a pre-dose. None was called dead.
- Poor probes without a pre-dose, in the model. None was 0.015 mL out, or gave boric acid a result.
- Ways around the check on a second `--weights`, which all failed, and decimal commas.
  `--weights 80,12` is two portions, as its report shows.
