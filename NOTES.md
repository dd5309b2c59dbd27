# Notes

## Open questions
- **Which copy of a repeated key is paired?** The spec only asks for a warning. The earliest copy on each side is paired, since that's when the message first got there. That pair is false if one side missed the first copy, and it can then set the offset, so a caller can ask for repeated keys to be left unpaired. That isn't the default, since a feed sent on two lines repeats every key and would have no pairs.
- **Should a sequence number that wraps or restarts be told from a repeat?** It isn't, since the spec takes identity from the bytes alone. So only a number's first use is measured, and the loss of a later one isn't reported. An extractor can't count wraps, as it keeps no state. The alternative is a time window, beyond which a key counts as a new message.
- **Is "skew" more than a constant offset?** It's taken to be one offset for the whole capture and for every channel, as the spec's body says. Drift isn't estimated, so clocks that differ by 10 parts in a million add 10 µs of latency for each second of capture.
- **Which offset, of all those that leave no latency negative?** The largest, so the fastest pair has a latency of 0. Messages that travel one way can't tell a clock's offset from the least time that the path takes.
- **Should a pair with an absurd timestamp be set aside?** It isn't, unless a figure overflows, since the spec gives no limit and no latency may be negative. So one such pair can set the offset and inflate every other latency, with no warning. The alternative is a limit on latency that the caller chooses.

## Rules that must always hold
1. No message is in more than one pair.
2. A pair always joins two messages with equal keys.
3. No reported latency is negative, and each is its pair's time difference less the one offset.
4. A channel's percentiles come from its own corrected latencies, and each lies between the smallest and the largest of them.
5. Extracting keys never alters the captures or the table of sequence fields.
6. A message is reported as missed exactly when the other side never saw its key.
7. Every key that one side saw more than once is warned about, and no other is.

## Other rules
- If two copies of a key have the same timestamp, the one that's first in its capture is the earliest.
- A key that the other side missed is listed once, by its earliest copy, however often it was repeated.
- A repeated key that both sides saw is never listed as missed, even if it's left unpaired or one side has fewer copies.
- If a key is left unpaired because one side repeated it, only that side's warning names it. The other side's single copy is in none of the lists.
- Pairs and missed messages are listed in the order in which their keys first appear, and for pairs that's upstream.
- A message from before one capture began, or after it ended, counts as missed like any other.
- A percentage is from 0 to 100, with up to four decimal places. The 0th percentile is the smallest latency.
