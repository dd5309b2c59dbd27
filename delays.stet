// The fixed times by which the downstream capture stamps some channels' messages late.

import ./capture { Channel }

pub const longest_delay_ns = 1_000_000_000

pub type Delay = Int where 0 <= it <= longest_delay_ns

// A channel that isn't in the table has no delay.
pub type Delays = Map<Channel, Delay>

// A time difference less its channel's delay. It can be below the smallest Int in a capture whose
// figures all fit, such as one where that pair is a stray.
pub type NetDifference = i128
  where i128(Int.min_value()) - longest_delay_ns <= it <= Int.max_value()
