# Reviews

## 2027-01-07, of 053d07f
No bug was found in the code. README.md gave two bounds that don't hold, and there are gaps for the owner to decide. Numbers with no unit are nanoseconds.

### What was tried
All of it went through a program that imports the package.
- 60,000 random calls against a model in Python, written for this review, with repeats, losses, ties, stray limits, drift correction, delays and timestamps at the ends of Int. Every pair, stray, stretch and summary agreed, and so did which calls are refused.
- Two million messages a side, with ids and channels that differ only in their high bits, a channel for each message, one timestamp for all, and reversed or sawtooth times. No call took over 2.3 s. At ten million, the times and memory are as README.md says.
- Ids that are texts, bytes, Bools, tuples, records, variants and optionals; a capture against itself; README.md's first example and the demo; and an extractor that edits a table in a shared type, which doesn't compile.

### Two bounds in README.md that don't hold
It said that a delay that's too large raises other latencies "by up to the error", and that a wrong pair within the stray limit adds "up to the limit". With drift correction, either can tilt its stretch's line and add more. The program follows the rule for drift, so the next commit corrects the words. Both cases have 1 s stretches and a drift limit of 50,000 ppb.
- Channel 1 has differences of 6000, 5000, 5000 and 15,000 at 0, 400, 600 and 999 ms, and channel 2 has one of 5000 at 490 ms. Give channel 2 a delay of 1000 that it doesn't have. The first latency should have been at most 2000, and it goes from 1000 to 6454.
- The differences are 5000, 4000, 5000 and 5000 at 0, 490, 500 and 999 ms, and the stray limit is 1000. The first latency should have been at most 1000, and it's 1962.

### For the owner to decide
Each of these follows the rules as written, and could mislead a user. The worst are first.
1. **With drift correction, one wrong pair can hide the strays of the stretch next to it.** The differences are 5000 at 0, 1 and 2 ms, and two resends at 999 and 1001 ms have −19,995,000. With a stray limit of 100,000 alone, both resends are strays and the latencies are 0. Add the drift correction above, and the sound pairs get 19.95 ms, with no stray, no jump and no warning. It's the same with 990 sound pairs in place of three. In a longer capture, one stretch is spoiled and the only sign is a jump. README.md didn't name this case, and the next commit adds it.
2. **A clock step in the last stretch passes for latency.** With a pair each millisecond for 2 s, a step of 1 ms at 1.5 s gives a p90 of 989,950 where every true latency is 0. There's no jump, and the only sign is a drift that sits at its limit.
3. **A slow channel looks fast in the stretches that it has to itself.** Channel 2 is always 40,000 slower than channel 1, which stops after the first of three stretches. Channel 2's p50 is 0, with no warning, though each stretch has 1,000 pairs.
4. **With no stray limit, which is the default, one wrong pair spoils every figure with no warning.** A resend 20 ms late adds 20 ms to the other latencies, and a downstream timestamp of 0 adds 57 years. A limit doesn't help if half of the pairs are too fast. Without drift correction, 10 ppm likewise adds up to 600 µs in a minute.
5. **The summary says that a delay was taken off even when no latency changed.** One channel with differences of 5000 and 5100 and a delay of 50 has latencies of 0 and 100, as it does with none, and its line ends `max 100 ns (50 ns of delay taken off)`. This belongs with the open question in NOTES.md, whose own example gives 650 and 0 as it says.
6. **A sequence number that wraps hides losses.** Of 70,000 messages whose numbers wrap at 65,536, downstream loses the 8th and the 66,001st. Neither is reported, and the 8th gets a latency of 65.5 ms where the rest have 0. The only warnings are about repeated keys.
7. **With drift correction, other real slowness can vanish.** A steady rise of 5.4 ms over a minute shows as a maximum of 39,600, with no jump. An upstream timestamp of 0 gets a latency of 0 and sets the report's offset, with a jump as the only sign.
8. **Sound pairs can be the ones set aside,** if most pairs are slower by more than the stray limit. A fast channel then has no line in the summary, and the warning about strays doesn't name it.
