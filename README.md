# feedlatency
This Stet package measures how long a feed's messages take between two points. You capture the feed at both, such as where it enters your network (*upstream*) and where an application reads it (*downstream*). The package pairs the messages and corrects for the two clocks. It then reports each channel's latency percentiles, the messages that one side missed, and any that were repeated.

Start with the example. Before you trust a figure, read [Warnings](#warnings) and [What can mislead](#what-can-mislead). [What's proved](#whats-proved) comes last.

## Comparing two captures
Add the package with `stet add PATH/TO/THIS/FOLDER feeds/feedlatency`, and run this program:

```stet
import feeds/feedlatency { Message, SequenceField, compare, sequence_number, summarize }

fn main() {
  // Channel 1's messages begin with a big-endian sequence number of two bytes.
  fields = Map.of_pairs([(1, SequenceField { offset: 0, width: 2 })])
  upstream = [
    Message { channel: 1, time_ns: 10_000, bytes: "\x00\x01bid 99" },
    Message { channel: 1, time_ns: 10_400, bytes: "\x00\x02ask 101" },
    Message { channel: 1, time_ns: 10_900, bytes: "\x00\x03bid 100" },
  ]

  downstream = [
    Message { channel: 1, time_ns: 6_000, bytes: "\x00\x01bid 99" },
    Message { channel: 1, time_ns: 7_020, bytes: "\x00\x03bid 100" },
    Message { channel: 1, time_ns: 7_090, bytes: "\x00\x03bid 100" },
  ]

  report = compare(upstream, downstream, (channel, bytes) => sequence_number(fields, channel, bytes))
  Console.print(summarize(report))
}
```
```text
clock offset: -4000 ns
channel 1: 2 pairs, min 0, p50 0, p90 120, p99 120, p99.9 120, max 120 ns
downstream missed 1 message on channel 1
warning: downstream saw 1 key more than once
```
`stet run demo/main.stet` runs a longer example. The captures can be in any order, and all times are in nanoseconds.

The third argument is the *extractor*, which `compare` calls once for each message. It returns the message's id, or none for a message such as a heartbeat. An id can be of any type that can be a Map's key and borrows nothing. If the extractor fails, `compare` passes the failure on. `sequence_number` is a ready-made extractor for a field of 1 to 8 bytes, in either byte order.

### How the latencies are found
1. A message's *key* is its channel and its id. Each key that both sides saw makes a *candidate*, from its earliest copy on each side.
2. A candidate's *time difference* is its downstream time less its upstream time. Its *net difference* is that less its channel's [delay](#delays), if you give one. The smaller its net difference, the *faster* it is.
3. Each candidate becomes a *pair*, unless you have it set aside as a [stray](#strays).
4. The *offset* is the fastest pair's net difference. A pair's *latency* is its own net difference less the offset.

So latencies are relative to the fastest pair, which gets 0. Traffic in one direction can't tell a clock's offset from the least time in transit. If you know that time, add it to each figure.

### The report
A message is named by its position in its capture.

| Field | What it holds |
|-|-|
| `offset_ns` | The offset, or none if there are no pairs |
| `pairs` | Each pair's `key`, its `upstream` and `downstream` positions, and its `latency_ns` |
| `channels` | A Map from each channel that has a pair to its latencies, with `percentile_ns(99.9)`, `min_ns()`, `max_ns()`, `count()` and `sorted_ns` |
| `strays` | Each stray's `key` and two positions |
| `stretches` | With [drift correction](#drift), each stretch that has pairs. It gives its earliest pair's upstream time `earliest_ns`, its `pair_count`, `offset_ns` and `drift_ppb`, and whether it `jumps` or `is_at_limit` |
| `delays_ns` | A Map from each channel that has a pair to its delay, unless that's 0 |
| `left_unpaired_count` | How many keys both sides saw, but were [left unpaired](#repeated-keys) |
| `upstream.unmatched` | The `key` and `position` of each message that downstream missed |
| `upstream.duplicates` | A Map from each key that upstream saw more than once to the positions of its copies |
| `upstream.unidentified` | The positions of the messages that had no id |
| `downstream.…` | The same three, for the other side |

A timestamp can be any Int. If a time difference, an offset or a latency doesn't fit in one, which takes 292 years, `compare` fails with `TimesTooFarApart`. That names the candidate whose timestamps you should check. Everything else gets the exact answer, even if a net difference doesn't fit.

## Warnings
The summary ends with any warnings, in this order.

| Warning | What it means | What to do |
|-|-|-|
| `upstream saw 2 keys more than once`, or downstream did | Messages were repeated, or ids were reused. If the other side missed the first copy, the pair is false, and can inflate every latency. | Look at that side's `duplicates`. If ids are reused, put more of the message in its id, or compare shorter captures. Otherwise consider [leaving them unpaired](#repeated-keys). |
| `upstream saw 2 messages with no id`, or downstream did | The extractor returned none, so these are neither paired nor missed. | Look at that side's `unidentified`. If they aren't heartbeats or the like, check the extractor and its table. |
| `left 2 repeated keys unpaired` | These are in no figure. A late message is often one that was sent again, so they may be the feed's whole tail. | Compare the percentiles with those that you get without `:leave_unpaired`. |
| `drift is at its limit in 2 stretches` | The clocks may drift by that much or more. Or the line was tilted by a clock step, a lasting change in latency, a wrong pair, a wrong delay, a burst, a slow channel, or jitter between a few close pairs. | Don't trust those stretches until you know the cause. Raise the drift limit if the drift is real, and lengthen the stretches if they have few pairs. |
| `2 jumps in the offset` | The offset moved by more than drift can explain. The report can't tell a clock step from a lasting change in latency or a wrong pair. | Don't compare the latencies on the two sides of a jump. Check the clocks at that time, and that the drift limit isn't too low. |
| `set aside 2 stray pairs` | These were too fast to be believed, and are in no figure. | Look at `strays`. If they're sound, raise the stray limit, give the delays, or compare the faster channel by itself. |

## Options
Each of these is an optional argument of `compare`, and you can combine them. Import the types that they name from feeds/feedlatency.

### Repeated keys
Pass `duplicates: :leave_unpaired` to make no candidate of a key that either side saw more than once. That can't help where each side saw just one copy and they're different ones, but a stray limit can.

### Strays
A pair that's too fast to be true inflates every other latency. That happens if a timestamp is corrupt, or if upstream missed a message and saw only its resend. To set such pairs aside, give a *stray limit*, from 0 to the largest Int:

```stet
report = compare(upstream, downstream, identify, stray_limit_ns: 1_000_000)
```
The *typical difference* is the median net difference of all the candidates, on all channels. Of two middle values, it's the lower. A candidate that's more than the stray limit below it is a *stray*. A stray isn't a pair or a missed message, and no other copy of its key is paired in its place.

Choose a limit that's well below the smallest accident that you want caught, and well above the most by which a sound message could beat the typical one. To find that, take the p50 of your slowest channel in a capture that you trust, and add the clocks' drift over the whole capture. If that's 1 µs and a resend comes 20 ms later, 100 µs would do.

### Drift
Free-running clocks drift apart, and 10 ppm adds 600 µs to the latencies in a minute. To take that out, give a *stretch length*, from 1 ns to a day, and a *drift limit*, from 0 to 1,000,000 ppb. One ppb is a nanosecond per second, and 1 ppm is 1,000 ppb.

```stet
correction = DriftCorrection { stretch_ns: 1_000_000_000, limit_ppb: 50_000 }
report = compare(upstream, downstream, identify, drift_correction: correction)
```
Upstream time is cut into *stretches* at every multiple of the length, and each is corrected by itself. Pairing, misses, repeated keys and percentiles still go by the whole captures. The summary's second line is then like `clock drift: -40 to 10121 ppb, over 60 stretches`.

- **Choose a length** that gives both halves of every stretch some messages that didn't queue. That takes hundreds of pairs, and a time well beyond your longest burst. Keep it short enough that the clocks' rates are steady, since temperature, NTP and PTP all change them. A second suits a busy feed, and a quiet one may need a minute.
- **Choose a drift limit** by adding the two clocks' tolerances, or from the drifts in a capture that you trust, with some margin. Two ordinary crystals can differ by 100,000 ppb, and disciplined clocks by far less. If it's too low, the rest of the drift stays in the latencies. If it's too high, real changes in latency are taken out, and small steps aren't reported.
- **Add one stretch's drift to any stray limit,** in place of the whole capture's. That's the drift limit times the length, or 50 µs here. Strays are picked before any drift is taken out, so with less, sound pairs at one end of a stretch can be set aside.

These are the exact rules.
- Plot a stretch's pairs, from all channels, by upstream time and net difference. Consider the straight lines that pass above no pair, and whose slope is a whole number of ppb within the drift limit. The stretch's *drift* is the slope of the one that's highest halfway between the earliest and latest pairs. A tie goes to the slope nearest 0.
- A pair's *slide* is the drift times the time since its stretch's earliest pair, rounded toward minus infinity. The stretch's offset is the smallest net difference less slide. A latency is the net difference less the slide and that offset. The report's own offset is the first stretch's.
- A stretch is *at its limit* if the drift limit isn't 0, and its drift equals that limit, up or down.
- A stretch *jumps* if its offset differs from that of the previous stretch with pairs by more than the drift limit times the time from the earlier one's start to this one's end.
- Each stretch has its own typical difference, which is the lowest of these, skipping any that doesn't exist:
  - the median of its own candidates;
  - the median of the candidates in the stretch that begins where it ends;
  - the fastest pair of the previous stretch with pairs, however far back that is.

### Delays
A channel that reaches the downstream capture through a longer fibre or a packet broker has all its messages stamped late by a fixed time. If you know that *delay*, give it, from 0 to 1,000,000,000 ns:

```stet
delays = Map<Channel, Delay>.of_pairs([(2, 750), (3, 2_000_000)])
report = compare(upstream, downstream, identify, delays_ns: delays)
```
A channel that isn't in the table has a delay of 0, and an entry for a channel with no candidates does nothing. A delayed channel's line in the summary ends like `max 1000 ns (750 ns of delay taken off)`.

Delays come off first, so a delayed channel doesn't make strays of the others' pairs, or pass for drift or a jump. If a delay is more than one of its channel's latencies, that channel had the fastest pair after all. The offset then goes down, the other channels' latencies go up, and a stretch's drift can change. For example, if the time differences are 5000 on channel 1 and 5100 on channel 2, whose delay is 750, the offset is 4350 and the latencies are 650 and 0.

## What can mislead
The figures follow the rules in all of these cases, and many of them bring no warning.

### In any comparison
- **Swapped or unrelated captures can get no warning.** Swapping them makes the slowest messages look the fastest, and a stray limit can then set those aside. Captures from different days pair up if their ids are alike, and the only sign is the offset.
- **Sequence numbers mustn't wrap or restart within a capture.** Two bytes wrap after 65,536 messages. A reused number looks like a repeat, so the later message isn't measured, losses are hidden, and a pair can be false. The only sign is the warning about repeated keys.
- **With no stray limit, one wrong pair spoils every figure.** A downstream timestamp that was left at 0 can add decades to every other latency.
- **Without drift correction, drift shows up as latency.**

### With a stray limit
- **A slow pair is never a stray.** So without drift correction, an upstream timestamp that was left at 0 shows as one huge latency.
- **A wrong pair within the limit can still set the offset,** and add up to the limit to every latency. With drift correction, it can change its stretch's drift and add more.
- **If half or more of the candidates are wrong, the typical difference may be too.** If they're too fast, they stay and set the offset. If they're too slow, and more than half, the sound pairs can be the ones set aside.
- **A fast channel can be set aside,** and have no figures at all. That happens if it beats the rest by more than the limit, and has under half of the candidates.

### With drift correction
- **A stretch's fastest pair gets 0, however slow it was.** So a stretch with few pairs understates their latencies. A lone pair always gets 0, and two often both do. Look at `pair_count`.
- **A slow channel looks fast in stretches that it has to itself,** for the same reason, however many pairs they have.
- **The correction can add latency that no message had.** If one half of a stretch has only slow pairs, the line tilts toward them. That lowers their latencies, and raises the others by up to the drift limit times the length, even if the clocks don't drift.
- **A stretch can be wrong without being at its limit.** The causes of that warning can also tilt the line by less, or not at all.
- **A slow real change passes for drift.** Neighboring offsets may differ by two stretches' drift, so a steady change of up to twice the drift limit vanishes with no jump.
- **A step partway through a stretch spoils its latencies.** In the first or last stretch, there may be no jump.
- **Drift under 1 ppb stays in a long stretch.** Half a ppb adds up to 1.8 µs in a stretch of an hour, though the summary says `0 ppb`.
- **A drift limit of 0 turns jitter into jumps,** since any change of offset is then one. It also marks no stretch as at its limit.

### With both a stray limit and drift correction
- **A pair that's alone in its stretch is never a stray.** So an upstream timestamp that was left at 0 gets its own stretch and a latency of 0, and sets the report's offset. The sign is a jump.
- **A burst of slow pairs can make strays of sound ones** where a capture begins, or after a stretch whose pairs are all slow. The burst's own latencies can then read as 0, and this can go on for as long as the burst does.
- **A wrong pair that's kept can hide strays in the next stretch with pairs,** and so on for as long as each has one.
- **A stretch whose median is too fast hides the strays in the one just before it.** One resend that's alone in a capture's last stretch is enough. A resend in the stretch before is then kept, and inflates the latencies there, perhaps with no jump.

### With delays
- **A delay that every channel shares only moves the offset.** That goes for a feed with one channel too, and for a stretch that has only one channel's pairs.
- **A wrong delay isn't noticed.** One that's too large can raise the other channels' latencies by up to the error, or with drift correction by several times that. If the error is more than a stray limit, sound pairs can be set aside.

## Time and memory
These figures are for ten million messages a side, on one core, and include the captures' own memory. The times are rough, and can double from one machine or run to another. test/large.stet times the runs whose ids are numbers.

| Captures and options | Time | Memory |
|-|-|-|
| Ids that are numbers, with few repeats | 5 s | under 3 GB |
| The same, with every key seen twice | 5 s | 3.5 GB |
| Ids that are lists of eight bytes | 9 s | 4.7 GB |
| Scrambled captures, with a stray limit and stretches of any length | 10 to 22 s | 3.3 GB |

A stray limit adds about a second, and delays add no time to speak of. Long ids take much more memory. With whole messages of 200 bytes as ids, one million a side took 1.9 GB, so ten million would need about 19 GB.

## What's proved
The rules below are proved of a whole call of `compare`, from the messages' bytes to the report, for captures of any size. None relies on a check at run time. The names in parentheses lead to the claims, which are in the same groups in proved.stet, or in its `keeps_every_rule` (rules.stet).

The proofs cover `sequence_number` with any table of fields. They also cover any extractor whose ids are lists of bytes, if its answer depends only on the message's channel and bytes. They can't show that your extractor picks the right id, that two messages with one key really are the same, or that the latencies are the true ones.

**Pairing**
- No message is in more than one pair (`uses_no_message_twice`).
- A pair joins two messages with equal keys, and each is the earliest copy on its side (`joins_earliest_copies`).
- Each key that's left unpaired is counted once, and no other is (`counts_left_unpaired`). If the count is 0, every key that both sides saw is a pair or a stray (`measures_shared_keys`).
- Each side lists exactly the keys that the other never saw, the keys that it saw more than once, and its messages with no id, whatever the delays (`describes`).
- Every key is paired, set aside, missed or warned about (`mentions_all`), and no paired message is called missed (`calls_no_pair_missed`).
- Pairs and strays are listed in the order in which their keys first appear upstream, and missed messages in that of their own side (`in_order_of_appearance`).

**Candidates and strays**
- Every key that both sides saw is a candidate, whatever the delays, except that `:leave_unpaired` leaves out exactly the repeated ones (`are_candidates`).
- Every candidate is either a pair or a listed stray. It's a stray exactly when it's more than the stray limit below the typical difference, so with no limit there are none (`shares_out`).
- A stray's messages are in no pair or other stray, and aren't called missed (`lists_strays_once`).

**Without drift correction**
- There are no stretches, and each latency is its pair's net difference less the offset. None is negative, and the smallest is 0 (`is_corrected`).
- Every stray is faster than every pair (`hides_nothing_slow`), and if there are strays, there are more pairs (`keeps_most`).
- With a stray limit, at most half of the candidates get a latency that's over it (`keeps_half_within`).

**With drift correction**
- The report lists just the stretches that have pairs, in time order. Their figures and marks, the report's offset and every latency are those that [Drift](#drift) defines, so no stray has a part in them. No latency is negative (`is_corrected_for_drift`).
- Each stretch has a latency of 0 (`has_zero_in_each_stretch`).
- Within a stretch, the amounts taken off two pairs, apart from their delays, differ by at most the drift limit times the time between them, rounded up (`removes_only_drift`).
- Unless the drift limit is 0, a stretch that isn't at its limit would have the same drift with the highest limit of all (`unmarked_drifts_ignore_limit`).
- Every stray is faster than every pair of its stretch, and that stretch has more pairs than strays (`spares_each_stretch`).
- Every stray is more than the stray limit faster than every pair of the previous stretch with pairs (`strays_beat_previous_pairs`).

**Delays**
- The report lists a channel's delay exactly when the channel has a pair and the delay isn't 0 (`lists_delays`). That's the delay that comes off its pairs (`takes_off_listed_delays`).
- Without drift correction, the offset is the pairs' smallest time difference, unless taking off the delays would then make a latency negative (`moves_offset_only_if_needed`).

**Percentiles**
- A channel's latencies are exactly those of its pairs (`splits_by_channel`).
- Each percentile is a latency that one of those pairs really had (`has_real_percentiles`). It's the one of the nearest rank, so it lies between the smallest and the largest (`percentile_ns`, in percentiles.stet).

**Failures**
- If the extractor fails on any message, so does `compare` (`is_readable`).
- Its only other failure is `TimesTooFarApart`, which names a candidate that has a part in an overflow. A stray never makes an offset or a latency overflow (`is_justified`).
- That never happens if all the timestamps are within 146 years of each other (`are_within_half_range`).
- The named candidate's own two timestamps are over 146 years apart (`is_over_146_years_apart`). Without drift correction, its net difference is at least 2^62 ns either way (`reaches_half_range`).

It's also proved that `sequence_number` returns the number in the channel's field, in the field's byte order. It returns none just when the channel isn't in the table or the message is too short (`number_in`, in sequences.stet).

The package's own code never panics, though it can run out of memory. Your code panics if it makes `Latencies` from an empty list, or a `Percent`, `Width`, `StrayLimit`, `StretchLength`, `DriftLimit`, `Drift` or `Delay` that's out of range.

An extractor that would change the captures, their bytes or the table of sequence fields doesn't compile. test/readonly.sh checks that the compiler still refuses those, and accepts ones that only read.

## What's only tested
- The text of `summarize` and of `TimesTooFarApart` is only tested, including the warnings.
- With your own extractor and ids that aren't lists of bytes, such as Ints or Texts, the same code runs, but it's only tested.
- A candidate whose own time difference doesn't fit in an Int is always refused, whatever the stray limit and its delay.
- Delays of 0 and those of silent channels change nothing. A delay that's given exactly undoes one in the capture.
- The extractor is called just once for each message, and the failure that `compare` passes on is the extractor's own.
- If you leave them out, `duplicates` is `:pair_earliest`, a field's `order` is `:big_endian`, and there's no stray limit, drift correction or delay.

Whole reports are also tested against slow, plain models, with and without each option, and on a million messages a side.
