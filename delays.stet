// The fixed times by which the downstream capture stamps some channels' messages late.

import ./capture { Channel }

pub const longest_delay_ns = 1_000_000_000

pub type Delay = Int where 0 <= it <= longest_delay_ns

// A channel that isn't in the table has no delay.
pub type Delays = Map<Channel, Delay>
