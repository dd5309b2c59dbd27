# Notes

## Open questions
There are none.

## Rules that must always hold
1. No message is in more than one pair.
2. A pair always joins two messages with equal keys.
3. No reported latency is negative, and each is its pair's *net difference* less the one offset. That's its time difference less its channel's delay. With drift correction, a latency is the net difference less the pair's slide and its stretch's offset, and each stretch has a latency of 0.
4. A channel's percentiles come from its own corrected latencies, and each lies between the smallest and the largest of them.
5. Extracting keys never alters the captures or the table of sequence fields.
6. A message is reported as missed exactly when the other side never saw its key.
7. Every key that one side saw more than once is warned about, and no other is.
8. Every candidate is either a pair or a listed stray, never both. The *candidates* are the pairs that would be made with no stray limit. One is a *stray* exactly when the caller gave a limit, and its net difference is more than that below the median of all the candidates' net differences, over all channels. Of two middle values, the median is the lower. With drift correction, the lowest of these takes its place, skipping any that doesn't exist: the median of the candidates in its own stretch, the median of those in the stretch that begins where that ends, and the smallest net difference among the pairs of the previous stretch with pairs, however far back that is.
9. A stray's timestamps are in no reported figure: not an offset, a latency, a channel's count or percentiles, or a stretch's time, count, drift or jump.
10. Without drift correction, there are no stretches, and one offset covers the whole capture.
11. Within a stretch, the amounts taken off two pairs, apart from their delays, differ by at most the drift limit times the time between them, rounded up.
12. Every jump is reported. A stretch *jumps* exactly when its offset differs from that of the previous stretch with pairs by more than the drift limit times the time from the earlier one's start to this one's end.
13. A delay never changes which messages are candidates, missed or repeated.
14. With no delays, or only delays of 0, the report is the one that leaving out the table gives.
15. With drift correction, a candidate is never a stray unless it's more than the stray limit faster than every pair of the previous stretch with pairs.
16. Every stretch that's *at its limit* is marked, and no other is. One is at its limit if the drift limit isn't 0, and its drift equals that limit, up or down.
17. Every key that both sides saw, but that was left unpaired for being repeated, is counted, and no other is. Each counts once, whichever sides repeated it.

## Other rules
- The earliest copy of a repeated key is paired by default.
- A sequence number that wraps or restarts is a repeat, and README.md has to say so.
- A *delay* is from 0 to 1,000,000,000 ns, and is 0 for a channel that isn't in the table. An entry for a channel with no candidates changes nothing in the report.
- A delay that brings a latency to exactly 0 can change its stretch's drift, since slides are rounded and the line isn't.
- An offset is the largest that leaves none of its pairs' latencies negative. With drift correction, the report's own is the first stretch's.
- Drift correction takes a stretch length, from 1 ns to a day, and a drift limit, from 0 to 1,000,000 ppb.
- Upstream time is cut into stretches at every multiple of the length, negative ones too. A stretch includes its start but not its end. Pairing, misses, repeated keys and percentiles go by the whole captures.
- A stretch's *drift* is the slope of the line that passes above none of its pairs' net differences, and is highest halfway between the earliest and the latest. It's a whole number of ppb within the limit, and a tie goes to the one nearest 0.
- A pair's *slide* is the drift times the time since its stretch's earliest pair, rounded toward minus infinity.
- Only a time difference, an offset or a latency that doesn't fit in an Int is refused. Everything else gets the exact answer, even if a net difference doesn't fit.
- If there are stretches, the summary's second line gives the range of their drifts. Counts have commas, as in `over 3,600 stretches`, and drifts don't.
- The summary's warnings are in this order: those about each side, keys left unpaired, drift at its limit, jumps and strays. One whose count is 0 is left out.
- In the summary, the line of a channel whose delay isn't 0 ends like `max 1000 ns (750 ns of delay taken off)`, with no commas in the number.
- A stray limit is in nanoseconds, from 0 to the largest Int, and each gives the exact answer.
- Strays are picked once, and the median isn't taken again. No other copy of a stray's key is paired in its place.
- A candidate whose own time difference overflows is refused, with a limit or without, and whatever its delay. A stray can't make another pair's latency overflow.
- If there are strays, the summary's last line counts them, as in `warning: set aside 1,200 stray pairs`.
- If two copies of a key have the same timestamp, the one that's first in its capture is the earliest.
- A key that the other side missed is listed once, by its earliest copy, however often it was repeated.
- A repeated key that both sides saw is never listed as missed, even if it's left unpaired or one side has fewer copies.
- If a key is left unpaired because one side repeated it, only that side's warning names it. It's counted, but needs no list beyond that, so the other side's single copy is in none.
- Pairs, strays and missed messages are listed in the order in which their keys first appear, and for pairs and strays that's upstream.
- A message from before one capture began, or after it ended, counts as missed like any other.
- A percentage is from 0 to 100, with up to four decimal places. The 0th percentile is the smallest latency.
