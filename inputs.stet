// What a report is built from.

import ./differences { Captures }
import ./drift { DriftLimit }
import ./matching { DuplicatePolicy }
import ./runs { StretchLength }

// How many nanoseconds a match's net difference may be below the typical one.
pub type StrayLimit = Int where 0 <= it

// README.md says how to choose these.
pub data DriftCorrection { stretch_ns: StretchLength, limit_ppb: DriftLimit }

// The arguments of `compare`, with the keys that its extractor gave in place of the extractor.
pub data Inputs<K> {
  captures: Captures,
  // Each message's key, or none if it has no id.
  upstream_keys: [K?],
  downstream_keys: [K?],
  policy: DuplicatePolicy,
  stray_limit_ns: StrayLimit?,
  drift_correction: DriftCorrection?,
}
