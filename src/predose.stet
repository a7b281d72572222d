// The titrant that an analyst has poured in one go, to skip the flat start of a test.

// It's 0.1 mL to 90 mL.
pub data Predose { steps: Int where 200 <= it <= 180_000 }
