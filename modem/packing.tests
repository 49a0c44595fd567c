import ./framing { Event }
import ./framing_helpers { counting_bytes, forged, pack, take_if_intact, unpack }
import ./unpacking { Unpacker }

test "the format, worked by hand" {
  long = counting_bytes(60)
  expect pack(:qam8, [[7, 8], [], long]) == [
    forged(concat([[0x83, 2, 7, 8, 0x83, 0, 0x81, 52], long[..52]])),
    forged(concat([[0x82, 8], long[52..]]), number: 1),
  ]
}

test "urgent messages go first, in the same format, worked by hand" {
  var packer = Packer.new(:qam8)
  packer.add([1])
  packer.add_urgent([2, 3])
  packer.add([4])
  packer.add_urgent([])
  expect packer.next_block() == forged([0x83, 2, 2, 3, 0x83, 0, 0x83, 1, 1, 0x83, 1, 4])
  expect packer.is_empty()
}

test "an urgent message follows one that's half packed, and passes the rest" {
  var packer = Packer.new(:qam8)
  long = counting_bytes(120)
  packer.add(long)
  packer.add([1])
  expect packer.next_block() == forged(concat([[0x81, 58], long[..58]]))
  packer.add_urgent([2])
  expect packer.next_block() == forged(concat([[0x80, 58], long[58..116]]), number: 1)
  packer.add_urgent([3])
  expect packer.next_block()
    == forged(concat([[0x82, 4], long[116..], [0x83, 1, 2, 0x83, 1, 3, 0x83, 1, 1]]), number: 2)
}

test "an urgent message passes the next one unless a block has held some of it" {
  // A first message of 55 bytes leaves room for one byte of the next, and one of 56 for none.
  size = each(54..=58)
  var packer = Packer.new(:qam8)
  packer.add(counting_bytes(size))
  packer.add([1, 1, 1])
  first = packer.next_block()
  packer.add_urgent([2])
  rest: List<Event> = [:message([1, 1, 1]), :message([2])]
  expect unpack(:qam8, [first, packer.next_block()])
    == [Event.message(counting_bytes(size))] + if size <= 55 { rest } else { rest.reversed() }
}

// An Unpacker whose next block has this number.
fn expecting(rate: Rate, block_number: u32) -> Unpacker {
  var unpacker = Unpacker.new(rate, 150), events = List<Event>()
  unpacker.skip_to(block_number, edit events)
  unpacker
}

test "a message carries on when the block number wraps around" {
  var packer = Packer.new(:qam8)
  var unpacker = expecting(:qam8, u32.max_value() - 1)
  var events = List<Event>()
  packer.block_number = u32.max_value() - 1
  packer.add(counting_bytes(150))
  for _ in 0..3 {
    take_if_intact(edit unpacker, packer.next_block(), edit events)
  }

  expect events == [:message(counting_bytes(150))] and unpacker.block_number == 1
}

test "a block's checksum shows how far it is from the one that's expected" (
  rate: Rate,
  message: List<u8>,
  sent: u32,
  expected: u32,
) {
  var packer = Packer.new(rate)
  packer.block_number = sent
  packer.add(message)
  expect expecting(rate, expected).offset_of(packer.next_block()) == sent -% expected
}
