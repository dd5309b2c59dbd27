fn read(field: SequenceField, bytes: [u8]) -> u64? {
  sequence_number(Map.of_pairs([(1, field)]), 1, bytes)
}

test "each channel is read by its own field" {
  fields = Map.of_pairs([
    (1, SequenceField { offset: 1, width: 3 }),
    (2, SequenceField { offset: 0, width: 2, order: :little_endian }),
  ])

  expect sequence_number(fields, 1, [0x01, 0x02, 0x03, 0x04]) == 0x02_03_04
  expect sequence_number(fields, 2, [0x01, 0x02, 0x03, 0x04]) == 0x02_01
  expect sequence_number(fields, 3, [0x01, 0x02, 0x03, 0x04]) is none
}

test "a message that ends inside its field has no number" {
  expect read(SequenceField { offset: 1, width: 2 }, [7, 7]) is none
  expect read(SequenceField { offset: 0, width: 1 }, []) is none
  expect read(SequenceField { offset: 1 << 56, width: 8 }, [7, 7]) is none
}

test "all 64 bits are read" {
  field = SequenceField { offset: 0, width: 8, order: each(ByteOrder.all) }
  expect read(field, [0xff; 8]) == 0xffff_ffff_ffff_ffff
}

test "a number is read back from between any other bytes" (
  number: u64,
  width: Width,
  before: List<u8>,
  after: List<u8>,
) {
  expected = if width == 8 { number } else { number % (u64(1) << (8 * width)) }
  big = concat([before, number.be_bytes()[8 - width..], after])
  little = concat([before, number.le_bytes()[..width], after])
  expect read(SequenceField { offset: before.size, width }, big) == expected
  expect read(SequenceField { offset: before.size, width, order: :little_endian }, little)
    == expected
}
