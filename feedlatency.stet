// Matches the messages of a feed that was captured at two points, and reports how long they took
// in between.

pub module

import ./percentiles

pub type Latencies = percentiles.Latencies
pub type Percent = percentiles.Percent
