# Reviews

## 2027-01-07, of 053d07f
No bug was found in the code. README.md gave two bounds that don't hold, and there are gaps for the owner to decide. Numbers with no unit are nanoseconds.

### What was tried
All of it went through a program that imports the package.
- 60,000 random calls against a model in Python, written for this review, with repeats, losses, ties, stray limits, drift correction, delays and timestamps at the ends of Int. Every pair, stray, stretch and summary agreed, and so did which calls are refused.
- Two million messages a side, with ids and channels that differ only in their high bits, a channel for each message, one timestamp for all, and reversed or sawtooth times. No call took over 2.3 s. At ten million, the times and memory are as README.md says.
- Ids that are texts, bytes, Bools, tuples, records, variants and optionals; a capture against itself; README.md's first example and the demo; and an extractor that edits a table in a shared type, which doesn't compile.

### Two bounds in README.md that don't hold
It said that a delay that's too large raises other latencies "by up to the error", and that a wrong pair within the stray limit adds "up to the limit". With drift correction, either can tilt its stretch's line and add more. The program follows the rule for drift, so the next commit corrects the words. Both cases have 1 s stretches and a drift limit of 50,000 ppb.
- Channel 1 has differences of 6000, 5000, 5000 and 15,000 at 0, 400, 600 and 999 ms, and channel 2 has one of 5000 at 490 ms. Give channel 2 a delay of 1000 that it doesn't have. The first latency should have been at most 2000, and it goes from 1000 to 6454.
- The differences are 5000, 4000, 5000 and 5000 at 0, 490, 500 and 999 ms, and the stray limit is 1000. The first latency should have been at most 1000, and it's 1962.

### For the owner to decide
Each of these follows the rules as written, and could mislead a user. The worst are first.
1. **With drift correction, one wrong pair can hide the strays of the stretch next to it.** The differences are 5000 at 0, 1 and 2 ms, and two resends at 999 and 1001 ms have −19,995,000. With a stray limit of 100,000 alone, both resends are strays and the latencies are 0. Add the drift correction above, and the sound pairs get 19.95 ms, with no stray, no jump and no warning. It's the same with 990 sound pairs in place of three. In a longer capture, one stretch is spoiled and the only sign is a jump. README.md didn't name this case, and the next commit adds it.
2. **A clock step in the last stretch passes for latency.** With a pair each millisecond for 2 s, a step of 1 ms at 1.5 s gives a p90 of 989,950 where every true latency is 0. There's no jump, and the only sign is a drift that sits at its limit.
3. **A slow channel looks fast in the stretches that it has to itself.** Channel 2 is always 40,000 slower than channel 1, which stops after the first of three stretches. Channel 2's p50 is 0, with no warning, though each stretch has 1,000 pairs.
4. **With no stray limit, which is the default, one wrong pair spoils every figure with no warning.** A resend 20 ms late adds 20 ms to the other latencies, and a downstream timestamp of 0 adds 57 years. A limit doesn't help if half of the pairs are too fast. Without drift correction, 10 ppm likewise adds up to 600 µs in a minute.
5. **The summary says that a delay was taken off even when no latency changed.** One channel with differences of 5000 and 5100 and a delay of 50 has latencies of 0 and 100, as it does with none, and its line ends `max 100 ns (50 ns of delay taken off)`. This belongs with the open question in NOTES.md, whose own example gives 650 and 0 as it says.
6. **A sequence number that wraps hides losses.** Of 70,000 messages whose numbers wrap at 65,536, downstream loses the 8th and the 66,001st. Neither is reported, and the 8th gets a latency of 65.5 ms where the rest have 0. The only warnings are about repeated keys.
7. **With drift correction, other real slowness can vanish.** A steady rise of 5.4 ms over a minute shows as a maximum of 39,600, with no jump. An upstream timestamp of 0 gets a latency of 0 and sets the report's offset, with a jump as the only sign.
8. **Sound pairs can be the ones set aside,** if most pairs are slower by more than the stray limit. A fast channel then has no line in the summary, and the warning about strays doesn't name it.

## 2027-01-07, of 285b33a
This review looked where the first didn't. It found one bug, where the program follows rule 8 but breaks a promise in README.md, and more gaps for the owner to decide. Numbers with no unit are nanoseconds. Unless a case says otherwise, it has one channel, and drift correction means 1 s stretches and a drift limit of 50,000 ppb.

### What was tried
- 1,347 random calls of up to 100,000 messages a side, against a new Python model that finds drifts from a convex hull. Timestamps were tied, negative, or spread over all of Int. Every pair, stray and stretch agreed, and so did 13 percentiles of each channel, and which calls are refused.
- Feeds built from known latencies: bursts, quiet gaps, coarse timestamps, drift below 1 ppb, two copies of the whole feed, and captures that are swapped or don't belong together.
- Two million messages a side in seven shapes, changing only the stretch length, the drift limit or the delays, with up to two million delays. No call took over 1.7 s.
- `sequence_number` with 880 choices of offset, width and message size, in both byte orders. Extractors that fail, call `compare` themselves, or return empty or very long ids. Five more that try to change the table or write a file, and don't compile. Eight calls in separate tasks.
- `stet add` and `stet release` of a caller that says `must not panic`, and the package's tests as JavaScript and as Wasm.

### Bug: with drift correction, a burst of slow pairs makes strays of sound ones, and its own latencies read as 0
README.md says, under Drift, "So a burst of slow pairs doesn't make strays of sound ones." It does if the burst fills most of three stretches in a row, or of the last two, or of one that has empty neighbors. "Where the rule fails" and gap 8 above only warn of this when most of the candidates are slow. Both cases have drift correction and a stray limit of 150,000, which is README.md's 100 µs plus one stretch's drift. The clocks don't drift.
- **A burst after a quiet time.** Upstream is 0, 1 ms, 2 ms, 60 s, 60.001 s and 60.002 s. The first four differences are 5000, and the last two are 1,005,000.
  - The right answer is no stray, and latencies of 0, 0, 0, 0 and about 1 ms twice. The fourth pair is no faster than the first three, and either option alone gives that answer.
  - The program sets the fourth pair aside, and gives the other five a latency of 0, so the summary says `max 0 ns`. There's no jump, and the only warning is `set aside 1 stray pair`.
- **A long burst in a busy feed.** There's a pair each millisecond for 120 s, with a difference of 5000. From 20 s to 50 s, the last seven of every ten pairs are 5 ms slower, which is 17.5% of the feed.
  - The right answer is no stray, and a p90 of 5 ms, which either option alone gives.
  - The program sets aside 8,400 sound pairs, and gives a p90 of 0, with warnings of the strays and of 2 jumps. In a 60 s feed, a burst of 3 s is enough to set aside 300 sound pairs, and hide 700 of the 2,100 slow ones.

Rule 8 in NOTES.md asks for these answers, so it and README.md's sentence can't both stand.

### For the owner to decide
These follow the rules as written, and carry on from the first review's list. The worst are first.

9. **Drift correction can add latency that no message had.** Channel 1 has a pair every 100 µs in the last 400 ms of each second, for a minute, all with a difference of 5000. Channel 2 has one at the start of each second, with 105,000. The clocks don't drift, and without drift correction channel 1's latencies are all 0 and channel 2's are 100,000. With it, channel 1's p50 is 9995 and its maximum 19,995, and channel 2's latencies are 70,000. The only sign is a drift that sits at its limit. README.md advises having fast messages in both halves of a stretch, but doesn't say that latencies can otherwise be overstated.
10. **Captures that are swapped, or don't belong together, get a report with no warning.** Of 1,000 pairs, ten are 1 ms slow, so the p50 is 0. With the captures swapped it's 1 ms. Add a stray limit of 100,000, and the ten are set aside and the maximum is 0. Captures from different days, whose sequence numbers start alike, pair completely, and the only sign is an offset of a day.
11. **`:leave_unpaired` can remove a feed's whole tail.** One message in 20 arrives 20 ms late, and twice, as when it's resent on two lines. The p99 is 20 ms by default, and with `:leave_unpaired` the maximum is 0. The warning about repeated keys is the same in both, and doesn't say that they were left out.
12. **Long ids take much more memory than README.md's figures.** It suggests putting more of the message in its id. With the whole of a 200-byte message as its id, one million a side took 1.9 GB, of which the messages' bytes were 0.2 GB. At that rate, ten million would need 19 GB.
13. **A long stretch keeps the part of a drift that's under 1 ppb.** With a drift of 0.5 ppb, a drift limit of 100 ppb and no real latency, the maximum is 29 for stretches of a minute, 1799 for an hour and 43,199 for a day. The summary says `0 ppb`.
14. **A drift limit of 0 turns ordinary jitter into jumps.** With no drift, a pair each millisecond and random queueing that averages 2 µs, 49 of 60 stretches jumped. A limit of 10 ppb gave none.
