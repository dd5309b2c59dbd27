#!/bin/sh
# Extracting keys never alters the captures or the table of sequence fields. The compiler enforces
# that, so this checks that it refuses each extractor that tries, and for that reason.
set -eu

mkdir -p tmp
program=tmp/misuse.stet
trap 'rm -f "$program"' EXIT

# Checks a user's program whose extractor begins with the line in $1.
check_extractor() {
  cat > "$program" <<END
import feedlatency { Channel, Message, SequenceField, compare, sequence_number }

port Tables {
  knows(channel: Channel) readonly -> Bool
  forget(channel: Channel)
}

type KeptTable { fields: Map<Channel, SequenceField> }

KeptTable is Tables {
  fn knows(self, channel: Channel) -> Bool { @fields.has(channel) }
  fn forget(edit self, channel: Channel) { _ = @fields.swap_remove(channel) }
}

fn main() {
  var fields = Map.of_pairs([(1, SequenceField { offset: 0, width: 1 })])
  var buffer: List<u8> = [7]
  var upstream: List<Message> = [Message { channel: 1, time_ns: 0, bytes: buffer[..] }]
  var downstream: List<Message> = [Message { channel: 1, time_ns: 5, bytes: buffer[..] }]
  with Tables = KeptTable { fields } {
    _ = compare(upstream, downstream, (channel, bytes) => {
      $1
      sequence_number(fields, channel, bytes)
    })
  }
}
END
  stet check "$program" 2>&1
}

accepts() {
  output=$(check_extractor "$1") || { printf 'refused: %s\n%s\n' "$1" "$output"; exit 1; }
}

# $2 is the code of the error that's expected.
refuses() {
  if output=$(check_extractor "$1"); then echo "accepted: $1"; exit 1; fi
  case $output in
    *"error: $2:"*) ;;
    *) printf 'refused, but not with %s: %s\n%s\n' "$2" "$1" "$output"; exit 1 ;;
  esac
}

accepts 'if not fields.has(channel) or upstream.is_empty() { return none }'
accepts 'if not Tables.knows(channel) { return none }'

refuses 'fields.clear()' capture-edited
refuses 'fields[channel].offset = 1' capture-edited
refuses 'Tables.forget(channel)' effect-not-allowed
refuses 'upstream.clear()' edit-overlap
refuses 'downstream[0].time_ns = 0' edit-overlap
refuses 'buffer[0] = 0' edit-overlap
refuses 'bytes[0] = 0' immutable
