// Every weight is in whole kilograms, so the books add up exactly.

// An amount that's kept in the books, which may be a total.
pub type Kg = Size

// One weight that someone enters. No scale or row comes near a thousand tonnes.
pub type Weight = Int where 0 <= it <= 1_000_000
pub type Portion = Weight where it > 0
