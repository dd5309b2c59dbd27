// Puts a report into words.

import ./capture { Channel, MessageKey }
import ./corrections { Stretch }
import ./delays { Delay }
import ./percentiles { Latencies }
import ./report { Report, Side }

// This gives counts and not keys, so that its length doesn't grow with the captures.
pub fn summarize<Id: Key>(report: Report<Id>) -> Text {
  var lines: List<Text> = [
    if report.offset_ns is some(offset_ns) {
      "clock offset: {offset_ns} ns"
    } else {
      "clock offset: unknown, since no messages were paired"
    },
  ]

  if drift_line(report.stretches) is some(line) { lines.push(line) }
  for channel in report.channels.keys().sorted() {
    lines.push(channel_line(channel, report.channels[channel], report.delays_ns.get(channel)))
  }

  // What one side missed is what the other has no match for.
  lines.append(missed_lines("upstream", report.downstream))
  lines.append(missed_lines("downstream", report.upstream))
  for warning in warnings(report) { lines.push("warning: {warning}") }
  lines.join("\n")
}

fn drift_line(stretches: [Stretch]) -> Text? {
  drifts = stretches.map(stretch => stretch.drift_ppb)
  lowest = try drifts.min()
  highest = try drifts.max()
  range = if lowest == highest { "{lowest}" } else { "{lowest} to {highest}" }
  "clock drift: {range} ppb, over {stretches.size.with_noun("stretch", "stretches")}"
}

fn channel_line(channel: Channel, latencies: Latencies, delay_ns: Delay?) -> Text {
  figures = [
    "min {latencies.min_ns()}",
    "p50 {latencies.percentile_ns(50)}",
    "p90 {latencies.percentile_ns(90)}",
    "p99 {latencies.percentile_ns(99)}",
    "p99.9 {latencies.percentile_ns(99.9)}",
    "max {latencies.max_ns()}",
  ]

  pairs = latencies.count().with_noun("pair", "pairs")
  note = if delay_ns is some(delay) { " ({delay} ns of delay taken off)" } else { "" }
  "channel {channel}: {pairs}, {figures.join(", ")} ns{note}"
}

fn missed_lines<Id: Key>(name: Str, other_side: Side<MessageKey<Id>>) -> List<Text> {
  var counts = Map<Channel, Int>()
  for missed in other_side.unmatched { counts.increment(missed.key.channel) }
  counts.keys().sorted().map(channel => {
    "{name} missed {counts[channel].with_noun("message", "messages")} on channel {channel}"
  })
}

// Every warning, in the order in which the summary gives them.
fn warnings<Id: Key>(report: Report<Id>) -> List<Text> {
  var lines = side_warnings("upstream", report.upstream)
  lines.append(side_warnings("downstream", report.downstream))
  if report.left_unpaired_count > 0 {
    keys = report.left_unpaired_count.with_noun("repeated key", "repeated keys")
    lines.push("left {keys} unpaired")
  }

  at_limit = report.stretches.count(stretch => stretch.is_at_limit)
  if at_limit > 0 {
    lines.push("drift is at its limit in {at_limit.with_noun("stretch", "stretches")}")
  }

  jumps = report.stretches.count(stretch => stretch.jumps)
  if jumps > 0 {
    lines.push("{jumps.with_noun("jump", "jumps")} in the offset")
  }

  if not report.strays.is_empty() {
    lines.push("set aside {report.strays.size.with_noun("stray pair", "stray pairs")}")
  }

  lines
}

fn side_warnings<K: Key>(name: Str, side: Side<K>) -> List<Text> {
  var lines = List<Text>()
  if not side.duplicates.is_empty() {
    lines.push("{name} saw {side.duplicates.size.with_noun("key", "keys")} more than once")
  }

  if not side.unidentified.is_empty() {
    lines.push("{name} saw {side.unidentified.size.with_noun("message", "messages")} with no id")
  }

  lines
}
