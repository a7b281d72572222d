# Reviews

## 2027-01-07, at de047ed

### Bug: a pre-dose past the end point can get a result, and pass a weak batch
    tmp/main --acid citric --weights 193.47 --purity 99.3 --limits 99.5,100.5 --predose 30.06 \
      --probe-lag 6.6s --probe-noise 0.13 --seed 5035

- **The right answer** is no result, no assay and exit code 1. The portion takes 30.00 mL, so the
  pre-dose is 0.06 mL past its end point. Rule 16 in NOTES.md rules out a result, and README.md
  promised none "even with a slow and noisy probe".
- **The program** prints `Faults: none`, an end point of 30.0705 mL, an assay of 99.5% and
  `Verdict: PASS`, and exits with 0. Without `--predose`, the same probe and seed give 30.0005 mL,
  99.3% and FAIL.

A single test does it too. These take 30.0 and 74.7 mL, and report 30.0705 and 74.7205 mL:

    tmp/main --acid citric --millimoles 1 --predose 30.06 \
      --probe-lag 6.6s --probe-noise 0.13 --seed 5035
    tmp/main --acid citric --millimoles 2.49 --predose 74.71 \
      --probe-lag 7.8s --probe-noise 0.12 --seed 4626

It's rare. None of about 100,000 random overshoots with poor probes did it, and I found it by varying
the nearest misses. That gave about 200 cases with six seeds. All were citric acid with a slow and
noisy probe that passed calibration, and were 0.001 to 0.06 mL past the end point. I never saw it
with the usual probe.

### Known gaps, for the owner to decide
- **A tiny portion can pass a weak batch, with the usual probe.** `--acid hydrochloric --weights 1.14
  --purity 98.5 --limits 99.0,101.0` gives 99.0% and PASS. Its end point is under 0.002 mL out, but
  that's 0.5% of 0.31 mL. Should a verdict need more than 0.1 mL beyond the blank?
- **A slow probe that's just outside its limits can pass calibration.** `--probe-slope 105.3
  --probe-lag 8s --probe-noise 0.1 --seed 89` shows 105.0%, and gets a result. That result is right.
- **A good curve is thrown away if the beaker fills before pH 11.** `--acid tartaric --millimoles
  4.93` has its jump at 98.6 mL, and no result. That starts at about 98.5 mL.
- **A probe that's already frozen gets the whole pre-dose.** `--millimoles 9.5 --predose 90 --break
  freeze --break-at 35s` pours 90 mL before it reports the fault.
- **A second `--limits` replaces the first without a warning.** `--weights 75 --purity 95 --limits
  99.5,100.5 --limits 90,110` passes. The report does show the limits that were used.
- **A motor that lost as many pulls as pushes would pass the count's check.** No option simulates
  that, so I couldn't try it.

### What I tried
About 790,000 runs of the built program. None panicked or hung, and I found no other bug.
- Each acid, from a trace to a full beaker, with and without a pre-dose. Results were within 0.007 mL
  with the usual probe, and 0.02 mL with poor ones, apart from the bug.
- Pre-doses on each side of the end point. One that stopped 0.1 mL short was never refused for it.
- Boric acid, with pre-doses and blanks. It got no result without a blank, and never an assay.
- Up to 500 mmol with poor probes. None was called dead, though one moved only 0.008 pH in 5 mL.
- Each breakdown at random times, in a test and in a series. None gave a wrong result.
- 15,000 series, against a separate model of the assays, mean, RSD and verdict in exact fractions.
- Odd, huge, empty and repeated option values, and an output that's full or closed.
