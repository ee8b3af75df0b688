// Clocks are related in nanoseconds, so that a chain loses nothing by passing through a coarse one.

pub const second = 1_000_000_000

// A time on one clock, since the server first saw it running. This allows 73 years each way.
pub type Nanos = Int where -(1 << 61) <= it <= 1 << 61

// Rates are in parts per trillion, which is a nanosecond in a quarter of an hour.
pub const trillion = 1_000_000_000_000
pub const ppm = 1_000_000

// How far a crystal may be from the rate that it was declared with.
pub const max_rate_error = 1000 * ppm

// The longest that a reading is expected to take from its device to the server, in nanoseconds.
pub type MaxDelay = Int where second / 1000 <= it <= 60 * second

// How late a tool says that a pair's promptest samples are, in nanoseconds.
pub type StatedDelay = Int where 1 <= it <= 60 * second
