# feedlatency
A Stet package for a feed that was captured at two points, such as where it enters your network (*upstream*) and where an application reads it (*downstream*). It pairs the messages by identity, estimates the offset between the two clocks (and their drift, if you ask), and reports each channel's latency percentiles, the messages that one side missed, and any duplicates.

Add it with `stet add PATH/TO/THIS/FOLDER feeds/feedlatency`, and then:

```stet
import feeds/feedlatency { Message, SequenceField, compare, sequence_number, summarize }

fn main() {
  // Channel 1's messages begin with a big-endian sequence number of two bytes.
  fields = Map.of_pairs([(1, SequenceField { offset: 0, width: 2 })])
  upstream = [
    Message { channel: 1, time_ns: 10_000, bytes: "\x00\x01bid 99" },
    Message { channel: 1, time_ns: 10_400, bytes: "\x00\x02ask 101" },
    Message { channel: 1, time_ns: 10_900, bytes: "\x00\x03bid 100" },
  ]

  downstream = [
    Message { channel: 1, time_ns: 6_000, bytes: "\x00\x01bid 99" },
    Message { channel: 1, time_ns: 7_020, bytes: "\x00\x03bid 100" },
    Message { channel: 1, time_ns: 7_090, bytes: "\x00\x03bid 100" },
  ]

  report = compare(upstream, downstream, (channel, bytes) => sequence_number(fields, channel, bytes))
  Console.print(summarize(report))
}
```
```text
clock offset: -4000 ns
channel 1: 2 pairs, min 0, p50 0, p90 120, p99 120, p99.9 120, max 120 ns
downstream missed 1 message on channel 1
warning: downstream saw 1 key more than once
```
demo/main.stet has two channels, passes a stray limit, and looks up a missed message. Run it with `stet run demo/main.stet`.

## The extractor
`compare` calls your function once for each message, with its channel and bytes. Return an id of any type that can be a Map's key and borrows nothing, or none for a message that has no id, such as a heartbeat. A message's *key* is its channel and its id. If your function fails, `compare` passes the failure on.

`sequence_number` is a ready-made extractor for a field of 1 to 8 bytes, in either byte order. It returns none for a channel that isn't in the table, or a message that's too short.

## The report
A message is named by its position in its capture. The captures can be in any order.

| Field | What it holds |
|-|-|
| `offset_ns` | The smallest downstream time less upstream time of any pair, with any [delays](#delays) taken off, or none if there are no pairs. With drift correction, the first stretch's offset |
| `pairs` | Each pair's `key`, its `upstream` and `downstream` positions, and its corrected `latency_ns` |
| `strays` | The `key` and the `upstream` and `downstream` positions of each pair that a stray limit set aside |
| `stretches` | With drift correction, each stretch that has pairs, in time order: its earliest pair's upstream time `earliest_ns`, its `pair_count`, `offset_ns` and `drift_ppb`, whether it `jumps`, and whether its drift `is_at_limit` |
| `channels` | A Map from each channel that has a pair to its latencies, with `percentile_ns(99.9)`, `min_ns()`, `max_ns()`, `count()` and `sorted_ns` |
| `delays_ns` | A Map from each channel that has a pair to the delay that was taken off it, unless that's 0 |
| `left_unpaired_count` | How many keys both sides saw, but `:leave_unpaired` kept out of the pairs. Each counts once, whichever sides repeated it |
| `upstream.unmatched` | The `key` and `position` of each message that downstream missed |
| `upstream.duplicates` | The warnings: a Map from each key that upstream saw more than once to the positions of its copies |
| `upstream.unidentified` | The positions of the messages that had no id |
| `downstream.…` | The same three, for the other side |

- **Latencies are relative to the fastest pair,** which gets 0, or with drift correction to each stretch's fastest. Traffic in one direction can't tell a clock's offset from the least time in transit, so if you know that time, add it to each figure.
- **One offset covers everything, unless you ask for drift correction.** Without it, any drift between the clocks shows up as latency, with no warning.
- **A repeated key is paired by its earliest copy on each side.** If one side missed the first copy, that pair can be false, set the offset and inflate every latency. Pass `duplicates: :leave_unpaired` to `compare` to keep repeated keys out of the pairs. That can't help where each side saw just one copy, and they're different ones, but a stray limit can.
- **The keys that are left unpaired may be the slowest messages,** since a late message is often one that was sent again. Leaving them out can remove a feed's whole tail from the percentiles. The summary counts them, as in `warning: left 1,200 repeated keys unpaired`.
- **Sequence numbers mustn't wrap or restart within a capture.** A reused number looks like a repeat, so the later message isn't measured, and its loss isn't reported. The only sign is the warning about repeated keys. Two bytes wrap after 65,536 messages, so put more of the message in its id, or compare shorter captures.
- **Percentiles are by nearest rank,** so each is a latency that a message really had.
- **A timestamp can be any Int.** `compare` fails with `TimesTooFarApart` if a pair's time difference, an offset or a latency doesn't fit in one, which takes 292 years. It names the pair to blame, whose own two timestamps are over 146 years apart. With no stray limit, a smaller error isn't noticed: one downstream timestamp that was left at 0 can set the offset, and add decades to every other latency.

Ten million messages a side take about 5 seconds on one core, and under 3 GB with the captures themselves, if the ids are numbers and few are repeated (test/large.stet). With every key seen twice that's 3.5 GB, and with ids that are lists of eight bytes it's 9 seconds and 4.7 GB. A stray limit adds about a second. With drift correction too, and captures that are out of order, it's 7 to 10 seconds and 3.2 GB, for stretches from a nanosecond to a day. Giving delays adds no time to speak of.

## Strays
The fastest pair sets the offset, so one that's too fast to be true inflates every other latency. That happens if a timestamp is corrupt, or if upstream missed a message and saw only its resend. To set such pairs aside, give a limit in nanoseconds, from 0 to the largest Int:

```stet
report = compare(upstream, downstream, identify, stray_limit_ns: 1_000_000)
```
The *candidates* are the pairs that would be made with no limit. The *typical difference* is the median of their downstream times less upstream times, over all channels, and of two middle values it's the lower. (With drift correction it's taken by stretch, as [Drift](#drift) says.) A candidate that's more than the limit below that is a *stray*. It's listed in `strays`, and counted in the summary's last line, as in `warning: set aside 1 stray pair`. It isn't among the pairs, has no part in the offset or in any channel's figures, and isn't missed. No other copy of its key is paired in its place.

A slow pair is never a stray, so without drift correction an upstream timestamp that was left at 0 still shows as one huge latency. A candidate whose own time difference doesn't fit in an Int is still refused.

**Choosing a limit.** Make it well above the most by which a sound message could beat the typical one, and well below the smallest accident that you want caught. For the first, take the p50 of your slowest channel in a capture that you trust, and add any drift between the clocks: over the whole capture, or with drift correction, over one stretch. If that's 1 µs and a resend comes 20 ms later, 100 µs would do. A wrong pair that's within the limit can still set the offset, and add up to the limit to every latency. With drift correction it can also change its stretch's drift, and add more than that.

**Where the rule fails.**
- **When half or more of the candidates are wrong,** the typical difference may be a wrong one. If they're too fast, they stay and set the offset, and there may be no warning. If they're too slow, and more than half, the sound pairs can be the ones set aside.
- **When a sound channel is faster than the rest by more than the limit,** and has under half of the candidates, its pairs are set aside, and it may have no figures at all. Raise the limit, or compare that channel by itself.

## Drift
Free-running clocks drift apart, and 10 ppm adds 600 µs to the latencies in a minute. To take that out, give a *stretch length*, from 1 ns to a day, and a *drift limit*, from 0 to 1,000,000 ppb (nanoseconds per second):

```stet
correction = DriftCorrection { stretch_ns: 1_000_000_000, limit_ppb: 50_000 }
report = compare(upstream, downstream, identify, drift_correction: correction)
```
Upstream time is cut into *stretches* at every multiple of the length, and each is corrected by itself. Pairing, misses, repeated keys and percentiles still go by the whole captures.

- **Drift.** Plot a stretch's pairs, from all channels, by upstream time and time difference. Of the straight lines that pass above no pair, with a whole number of ppb within the limit as their slope, take the one that's highest halfway between the earliest and latest pairs. Its slope is the stretch's *drift*. A tie goes to the slope nearest 0.
- **Latencies.** A pair's *slide* is the drift times the time since its stretch's earliest pair, rounded toward minus infinity. The stretch's *offset* is the smallest difference less slide. A latency is the difference less the slide and that offset.
- **At its limit.** A stretch is *at its limit* if the drift limit isn't 0, and its drift equals that limit, up or down.
- **Jumps.** A stretch *jumps* if its offset differs from that of the previous stretch with pairs by more than the drift limit times the time from the earlier one's start to this one's end.
- **Strays.** A stretch's typical difference is the lowest of these, skipping any that doesn't exist:
  - the median of its own candidates;
  - the median of the candidates in the stretch that begins where it ends;
  - the smallest difference among the pairs of the previous stretch with pairs, however far back that is. Its strays don't count.

The summary's second line is then like `clock drift: -40 to 10121 ppb, over 60 stretches`. Any stretches at their limit add a line like `warning: drift is at its limit in 1 stretch`, and any jumps one like `warning: 2 jumps in the offset`.

**Don't trust a stretch that's at its limit** until you know why it is. The clocks may really drift by that much or more. Or its line was tilted by something else: a clock step or a lasting change in latency, a wrong pair that was kept, a wrong delay, or a half of the stretch that has only slow pairs, from a burst or a slow channel. A few pairs close together in time can do it with ordinary jitter. **Wrong figures don't always bring the warning.** The same causes can tilt the line by less than the limit, or not at all, and with a drift limit of 0 no stretch is marked.

**Choosing a length.** Make it long enough that both halves of every stretch have messages that didn't queue, which takes hundreds of pairs and a time well beyond your longest burst. Keep it short enough that the clocks' rates are steady within it, since they change with temperature and whenever NTP or PTP adjusts one. A second suits a busy feed, and a quiet one may need a minute.

**Choosing a drift limit.** Add the two clocks' tolerances, where 1 ppm is 1,000 ppb, or take the drifts in a capture that you trust and leave some margin. Two ordinary crystals can differ by 100,000 ppb, and disciplined clocks by far less. If the limit is too low, the drifts sit at it, the rest stays in the latencies, and you may see false jumps. If it's too high, real changes in latency are taken out as drift, and small steps aren't reported.

**The stray limit must allow for one stretch's drift,** since strays are picked before any is taken out. Add the drift limit times the length to it, which is 50 µs in the example. Otherwise sound pairs at one end of a stretch can be set aside.

**Limits.**
- **Drift correction can add latency that no message had.** If one half of a stretch has only slow pairs, the line tilts toward them. That lowers their latencies, and raises those of the fast pairs by up to the drift limit times the length, even if the clocks don't drift.
- **A stretch with few pairs understates their latencies.** Its fastest pair gets 0, however slow it was. A lone pair always does, and two often both do. Look at `pair_count`.
- **A slow real change passes for drift.** Within a stretch, up to the drift limit is taken out. Neighboring offsets may differ by two stretches' drift, so over many stretches a steady change of up to twice the limit vanishes with no jump.
- **A jump's cause can't be told.** It may be a clock step, a lasting change in real latency, or a wrong pair. The latencies on its two sides can't be compared. A step partway through a stretch also spoils that stretch's latencies, and if it's in the first or last one there may be no jump.
- **A pair that's alone in its stretch is never a stray.** So an upstream timestamp that was left at 0 gets its own stretch and a latency of 0, and sets the report's offset. The sign is a jump.
- **A burst of slow pairs can make strays of sound ones** where a capture begins, or after a stretch whose pairs are all slow. The burst's own latencies can then read as 0. A stretch that loses its sound pairs has only slow ones left, so this can go on for as long as the burst does.
- **A wrong pair that's kept can hide strays in the next stretch with pairs,** and so on for as long as each has one.
- **A stretch whose median is too fast hides the strays in the one that ends where it begins.** One resend that's alone in a capture's last stretch is enough. A resend in the stretch before it is then kept, and inflates that stretch's latencies. There may be no jump.

## Delays
A channel that reaches the downstream capture through a longer fibre or a packet broker has all its messages stamped late by a fixed time. If you know that *delay*, give it in nanoseconds, from 0 to 1,000,000,000:

```stet
import feeds/feedlatency { Channel, Delay, compare }

delays = Map<Channel, Delay>.of_pairs([(2, 750), (3, 2_000_000)])
report = compare(upstream, downstream, identify, delays_ns: delays)
```
A channel that isn't in the table has a delay of 0, and an entry for a channel with no messages does nothing. The delay is taken off each of its channel's latencies, in `pairs` and in `channels`, with drift correction or without. That channel's line in the summary then ends like `max 1000 ns (750 ns of delay taken off)`.

Delays come off first. A pair's *net difference* is its time difference less its channel's delay, and that's what strays, offsets and drifts are found from, in place of the time difference in the sections above. So a delayed channel doesn't make strays of the others' pairs, or pass for drift or a jump. A delay never changes which messages are candidates, missed or repeated.

- **No latency goes negative.** If a delay is more than one of its channel's latencies, that channel had the fastest pair after all. The offset goes down until that pair gets 0, and the other channels' latencies go up by as much. With drift correction, that stretch's drift can change too. With time differences of 5000 on channel 1 and 5100 on channel 2, whose delay is 750, the offset is 4350 and the latencies are 650 and 0.
- **A delay that every channel shares only moves the offset,** since latencies are relative to the fastest pair. That goes for a feed with one channel too, and for a stretch that has only one channel's pairs.
- **A wrong delay isn't noticed.** One that's too large can raise every other channel's latencies by up to the error, or with drift correction by several times that, since it can change a stretch's drift. If the error is more than a stray limit, sound pairs can be set aside.
- **A net difference doesn't have to fit in an Int.** The time difference, the offset and the latency still do.

## What's proved
These are proved of a whole call of `compare`, from the messages' bytes to the report, for captures of any size and any table of delays (proved.stet, rules.stet and stretch_rules.stet). A pair is *faster* if its net difference is smaller, and with no delay that's just its time difference.
- No message is in more than one pair. A pair joins two messages with equal keys, and each is the earliest copy on its side.
- Every key that both sides saw is a candidate, except that `:leave_unpaired` leaves out exactly the repeated ones. The report counts each of those once, and no other key, so if the count is 0, every key that both sides saw is a pair or a stray.
- Every candidate is either a pair or a listed stray, never both. It's a stray exactly when its net difference is more than the stray limit below the typical one, so with no limit there are none.
- Without drift correction:
  - Every stray is faster than every pair, and if there are strays, there are more pairs than strays.
  - With a stray limit, at most half of the candidates get a latency that's over that limit.
  - Each latency is its pair's net difference less the offset. None is negative, and the smallest is 0, so the offset is a pair's and never a stray's. There are no stretches.
  - The offset is the pairs' smallest time difference, unless taking off the delays would then make a latency negative.
- With drift correction:
  - Every stray is faster than every pair of its stretch, and that stretch has more pairs than strays.
  - Every stray is more than the stray limit faster than every pair of the previous stretch with pairs.
  - The report lists just the stretches that have pairs, in time order. Each one's time, count, drift and offset are those that [Drift](#drift) defines, from its pairs' upstream times and net differences alone, so no stray has a part in them. The report's offset is the first stretch's.
  - Each latency is its pair's net difference less its slide and its stretch's offset. None is negative, and each stretch has one of 0.
  - Within a stretch, the amounts taken off two pairs, apart from their delays, differ by at most the drift limit times the time between them, rounded up.
  - Every stretch that jumps is marked, and no other is. The same goes for every stretch that's at its limit.
  - Unless the drift limit is 0, a stretch that isn't at its limit would have the same drift with the highest limit of all.
- The report lists a channel's delay exactly when the channel has a pair and the delay isn't 0. That's the delay that comes off each of its time differences.
- Delays have no part in which messages are candidates, missed or repeated.
- A channel's latencies are exactly those of its pairs, and none is a stray's. Each percentile is the one of the nearest rank, so it lies between the smallest and the largest.
- Each side's lists hold exactly the keys that the other side never saw, the keys that it saw more than once, and the messages with no id. So every key is paired, set aside, missed or warned about, and no message of a pair or a stray is called missed.
- Pairs, strays and missed messages are listed in the order in which their keys first appear.
- If the extractor fails on any message, so does `compare`.
- Its only other failure is `TimesTooFarApart`, when a candidate's time difference, an offset or a pair's latency doesn't fit in an Int.
  - That never happens if all the timestamps are within 146 years of each other.
  - The candidate that it names has a part in the overflow, and its own two timestamps are over 146 years apart.
  - A stray never makes an offset or a latency overflow.

It's also proved that `sequence_number` returns the number in the channel's field, in the field's byte order, and returns none just when the channel isn't in the table or the message is too short. The package's own code never panics, though it can run out of memory. Your own code panics if it makes a `Percent`, a `Width`, a `StrayLimit`, a `StretchLength`, a `DriftLimit`, a `Drift` or a `Delay` that's out of range, or `Latencies` from an empty list.

**Where the proofs stop.** They cover two kinds of extractor: `sequence_number`, with any table of fields, and any extractor whose ids are lists of bytes and whose answer depends only on the message's channel and bytes. With your own extractor and another type of id, such as an Int or a Text, the same code runs, but it's only tested.

Nothing can show that your extractor picks the right id, or that two messages with one key really are the same message. And the proofs say that the rules for strays, drift and delays are followed, not that the latencies are the true ones. Those three sections say where each rule can mislead.

## What the compiler enforces
An extractor that would change the captures, their bytes or the table of sequence fields doesn't compile. test/readonly.sh checks that such extractors are still refused, and that ones which only read are accepted.

## What's only tested
- The text of `summarize`, including its warnings and its note of a delay, and of `TimesTooFarApart`.
- Your own extractor, if its ids aren't lists of bytes.
- That a candidate whose own time difference doesn't fit in an Int is always refused.
- That two calls give the same report if they differ only in delays of 0 or those of silent channels, and the same figures if one's downstream capture is late by just the delays that it's given.
- That the extractor is called just once for each message, and that the failure `compare` passes on is the extractor's own.
- That `duplicates` is `:pair_earliest`, there's no stray limit, drift correction or delay, and a field's `order` is `:big_endian`, if you leave them out.

Whole reports are also tested against plain models, with and without drift correction and delays, and test/large.stet runs a million messages a side. No rule above relies on a check at run time.
