# Notes

## Open questions
None.

## Rules that must always hold
1. No message is in more than one pair.
2. A pair always joins two messages with equal keys.
3. No reported latency is negative, and each is its pair's time difference less the one offset.
4. A channel's percentiles come from its own corrected latencies, and each lies between the smallest and the largest of them.
5. Extracting keys never alters the captures or the table of sequence fields.
6. A message is reported as missed exactly when the other side never saw its key.
7. Every key that one side saw more than once is warned about, and no other is.
8. Every candidate is either a pair or a listed stray, never both. The *candidates* are the pairs that would be made with no stray limit. One is a *stray* exactly when the caller gave a limit, and its time difference is more than that below the median of all the candidates' differences, over all channels. Of two middle values, the median is the lower.
9. A stray's timestamps are in no reported figure: not the offset, a latency, or a channel's count or percentiles.

## Other rules
- The earliest copy of a repeated key is paired by default.
- A sequence number that wraps or restarts is a repeat, and README.md has to say so.
- The offset is the largest that leaves no pair's latency negative.
- One offset covers the whole capture, and drift isn't estimated.
- A stray limit is in nanoseconds, from 0 to the largest Int, and each gives the exact answer.
- Strays are picked once, and the median isn't taken again. No other copy of a stray's key is paired in its place.
- A candidate whose own time difference overflows is refused, with a limit or without. A stray can't make another pair's latency overflow.
- If there are strays, the summary's last line counts them, as in `warning: set aside 1,200 stray pairs`.
- If two copies of a key have the same timestamp, the one that's first in its capture is the earliest.
- A key that the other side missed is listed once, by its earliest copy, however often it was repeated.
- A repeated key that both sides saw is never listed as missed, even if it's left unpaired or one side has fewer copies.
- If a key is left unpaired because one side repeated it, only that side's warning names it. It needs no list beyond that, so the other side's single copy is in none.
- Pairs, strays and missed messages are listed in the order in which their keys first appear, and for pairs and strays that's upstream.
- A message from before one capture began, or after it ended, counts as missed like any other.
- A percentage is from 0 to 100, with up to four decimal places. The 0th percentile is the smallest latency.
