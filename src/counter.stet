// The hardware counter behind a clock.

pub type Hertz = Int where 1 <= it <= 10_000_000_000
pub type Width = Int where 1 <= it <= 64

// `hertz` is the rate on the data sheet. The counter goes back to 0 after 2^bits ticks.
pub data Counter { hertz: Hertz, bits: Width }
