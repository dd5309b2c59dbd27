// A ready-made key extractor, for feeds that put a sequence number at a fixed place in each
// message.

import ./capture { Channel }

pub type ByteOrder = big_endian | little_endian
pub type Width = Int where 1 <= it <= 8

// Where a channel's messages hold their sequence number. The offset and the width are in bytes.
pub data SequenceField { offset: Size, width: Width, order: ByteOrder = :big_endian }

// Returns a message's sequence number, or none if its channel isn't in the table or the message
// ends before its field does.
pub fn sequence_number(fields: Map<Channel, SequenceField>, channel: Channel, bytes: [u8]) -> u64? {
  claim result == number_in(fields, channel, bytes)

  field = try fields.get(channel)
  digits = try bytes.slice(field.offset, field.offset + field.width)
  var number: u64 = 0
  match field.order {
    :big_endian => for at, digit in digits {
      invariant number == big_endian(digits[..at])

      number = (number << 8) | digit
    }
    :little_endian => for at, digit in reverse digits {
      invariant number == little_endian(digits[at..])

      number = (number << 8) | digit
    }
  }

  number
}

// The number that the field's bytes represent, by std's definitions of the two byte orders.
pub spec fn number_in(fields: Map<Channel, SequenceField>, channel: Channel, bytes: [u8]) -> Int? {
  field = try fields.get(channel)
  if field.offset + field.width > bytes.size { return none }
  digits = bytes[field.offset..field.offset + field.width]
  match field.order {
    :big_endian => big_endian(digits)
    :little_endian => little_endian(digits)
  }
}
