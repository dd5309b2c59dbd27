// Compares a tiny feed as a network tap saw it and as an application did. The application's clock
// is about 4 µs behind, so every raw time difference is negative. The tap missed the second trade,
// and saw only its resend.
import feedlatency { Message, SequenceField, compare, sequence_number, summarize }

const quotes = 1
const trades = 2

fn main() {
  // A quote begins with a 16-bit sequence number, and a trade has one after its first byte.
  fields = Map.of_pairs([
    (quotes, SequenceField { offset: 0, width: 2 }),
    (trades, SequenceField { offset: 1, width: 2, order: :little_endian }),
  ])

  tap = [
    Message { channel: quotes, time_ns: 10_000, bytes: "\x00\x01bid 99" },
    Message { channel: quotes, time_ns: 10_400, bytes: "\x00\x02ask 101" },
    Message { channel: trades, time_ns: 10_500, bytes: "T\x01\x00buy 5" },
    Message { channel: quotes, time_ns: 10_900, bytes: "\x00\x03bid 100" },
    Message { channel: trades, time_ns: 20_011_000, bytes: "T\x02\x00sell 3" },
  ]

  application = [
    Message { channel: quotes, time_ns: 6_000, bytes: "\x00\x01bid 99" },
    Message { channel: quotes, time_ns: 7_020, bytes: "\x00\x03bid 100" },
    Message { channel: trades, time_ns: 7_250, bytes: "T\x01\x00buy 5" },
    Message { channel: trades, time_ns: 7_300, bytes: "T\x01\x00buy 5" },
    Message { channel: trades, time_ns: 7_700, bytes: "T\x02\x00sell 3" },
  ]

  // No sound message beats the typical one by anything like a millisecond.
  report = compare(
    tap,
    application,
    (channel, bytes) => sequence_number(fields, channel, bytes),
    stray_limit_ns: 1_000_000,
  )
  Console.print(summarize(report))

  for missed in report.upstream.unmatched {
    Console.print(
      "number {missed.key.id}, tapped at {tap[missed.position].time_ns} ns, never arrived"
    )
  }
}
