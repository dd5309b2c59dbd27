# Notes
README.md defines the terms that are used here.

## Open questions
There are none.

## Rules that must always hold
1. No message is in more than one pair, and a pair always joins two messages with equal keys.
2. No reported latency is negative. Each is its pair's net difference less the one offset, or with drift correction, less its slide and its stretch's offset. That offset is the largest that leaves none of its pairs' latencies negative.
3. A channel's percentiles come from its own corrected latencies, and each lies between the smallest and the largest of them.
4. Extracting keys never alters the captures or the table of sequence fields.
5. A message is reported as missed exactly when the other side never saw its key.
6. Every key that one side saw more than once is warned about, and no other is. Every key that's left unpaired, though both sides saw it, is counted once, and no other is.
7. Every candidate is either a pair or a listed stray, never both. It's a stray exactly when the caller gave a stray limit, and it's more than that below the typical difference. So with drift correction, a stray is always more than the stray limit faster than every pair of the previous stretch with pairs.
8. A stray's timestamps are in no reported figure: not an offset, a latency, a channel's count or percentiles, or a stretch's time, count, drift or jump.
9. Within a stretch, the amounts taken off two pairs, apart from their delays, differ by at most the drift limit times the time between them, rounded up.
10. Every stretch that jumps or is at its limit is marked as such, and no other is.
11. A delay never changes which messages are candidates, missed or repeated.

## Other rules
- If two copies of a key have the same timestamp, the one that's first in its capture is the earliest.
- A key that the other side missed is listed once, by its earliest copy, however often it was repeated.
- If a key is left unpaired because one side repeated it, the other side's single copy is in no list.
- A message from before one capture began, or after it ended, counts as missed like any other.
- Strays are picked once, and the median isn't taken again.
- A stretch includes its start but not its end, and negative times are cut in the same way.
- A delay that brings a latency to exactly 0 can change its stretch's drift, since slides are rounded and the line isn't.
- A percentage is from 0 to 100, with up to four decimal places. The 0th percentile is the smallest latency.
- The summary lists channels in order of number. Its counts have commas, as in `over 3,600 stretches`, and its other numbers don't.
- The summary gives both of upstream's warnings before downstream's, and leaves out any warning whose count is 0.
