import system
import ./framing_helpers { counting_bytes, forged, pack, take_if_intact, unpack }
import ./packing { Packer }
import /tests/helpers { delivered }

test "messages come back in order" (rate: Rate, messages: List<List<u8>>) {
  expect unpack(rate, pack(rate, messages)) == delivered(messages)
}

test "a message can end anywhere in a block" {
  rate = each(Rate.all)
  for size in 0..2 * block.capacity(rate) {
    messages: List<List<u8>> = [counting_bytes(size), [], [0]]
    expect unpack(rate, pack(rate, messages)) == delivered(messages)
  }
}

test "a flipped bit loses the messages in its block, and no others" {
  // The second message runs from the first block to the third, which it shares with the last.
  messages = [counting_bytes(10), counting_bytes(120, first: 50), counting_bytes(5)]
  for bit in 0..8 * block.capacity(:qam8) {
    var blocks = pack(:qam8, messages)
    blocks[1][bit / 8] ^= u8(1) << (bit % 8)
    expect unpack(:qam8, blocks) == [:message(messages[0]), :damaged, :message(messages[2])]
  }
}

// The proofs say that nothing false is delivered. This says that nothing more is lost than must be.
test "damage loses just the messages that had a part in the damaged blocks" (
  sizes: List<u8>,
  hits: List<Bool>,
) {
  messages = List.filled_by(sizes.size, n => counting_bytes(sizes[n], first: n))
  var blocks = pack(:qam8, messages)
  for n, edit bytes in blocks {
    if hits.get(n) == true { bytes[n % 64] ^= 0x10 }
  }

  // A block has room for 60 bytes, and each fragment needs two for its header and one to spare.
  var expected = List<Event>(), block_count = 0, room = 0
  for message in messages {
    var left = message.size, is_lost = false
    loop {
      if room <= 2 {
        if hits.get(block_count) == true { expected.push(:damaged) }
        (block_count, room) = (block_count + 1, 60)
      }

      is_lost = is_lost or hits.get(block_count - 1) == true
      size = min(left, room - 2)
      (left, room) = (left - size, room - 2 - size)
      if left == 0 { break }
    }

    if not is_lost { expected.push(:message(message)) }
  }

  expect unpack(:qam8, blocks) == expected
}

test "a message isn't joined up around a missing block" {
  blocks = pack(:qam8, [counting_bytes(150)])
  expect unpack(:qam8, [blocks[0], blocks[2]]) == [:damaged]
}

test "parts of two messages aren't joined, however many blocks go missing between them" {
  // Each message fills two blocks, so every gap ends just before a message's second half.
  blocks = pack(:qam8, List.filled_by(258, first => counting_bytes(116, first)))
  for missing in 2..blocks.size - 1 by 2 {
    expect unpack(:qam8, [blocks[0], blocks[1 + missing]]) == [:damaged]
  }
}

test "a message that never ends is reported as soon as it's over the limit, and isn't held" {
  var unpacker = Unpacker.new(:qam8, 116), events = List<Event>()
  for number in 0..50 {
    flags: u8 = if number == 0 { 0x81 } else { 0x80 }
    take_if_intact(
      edit unpacker,
      forged(concat([[flags, 58], counting_bytes(58)]), u32(number)),
      edit events,
    )
    if number < 2 {
      expect events == [] and unpacker.partial?.size == 58 * (number + 1)
    } else {
      expect events == [:too_long] and unpacker.partial is none
    }
  }
}

test "a message that's over the limit is dropped, and reported once" {
  messages = [counting_bytes(100), counting_bytes(101), counting_bytes(500), counting_bytes(3)]
  expect unpack(:qam8, pack(:qam8, messages), limit: 100)
    == [:message(messages[0]), :too_long, :too_long, :message(messages[3])]
}

test "a block with a good checksum and bad fragments is damaged" {
  expect unpack(:qam8, [forged([0x43, 1, 9])]) == [:damaged]
  expect unpack(:qam8, [forged([0x83, 59])]) == [:damaged]
  expect unpack(:qam8, [forged([0x81, 1, 9, 0x83, 1, 9])]) == [:damaged]
}

test "messages carry on through any changes of rate" (messages: List<List<u8>>, rates: List<Rate>) {
  var packer = Packer.new(:qam8), unpacker = Unpacker.new(:qam8, system.default_decode_limit)
  var events = List<Event>(), count = 0
  for message in messages { packer.add(message + counting_bytes(100)) }
  while not packer.is_empty() {
    if rates.get(count) is some(rate) {
      packer.set_rate(rate)
      unpacker.set_rate(rate)
    }

    take_if_intact(edit unpacker, packer.next_block(), edit events)
    count += 1
  }

  expect events == messages.map(message => Event.message(message + counting_bytes(100)))
}

test "a block that isn't admitted is refused like a damaged one, though its checksum is right" {
  blocks = pack(:qam8, [counting_bytes(116), [7]])
  var unpacker = Unpacker.new(:qam8, 1000), events = List<Event>()
  for n, bytes in blocks { unpacker.take_block(bytes, is_admitted: n != 1, edit events) }
  expect events == [:damaged, :message([7])]
}

test "a skip is reported, and parts of two messages aren't joined across it" {
  // The first two messages fill two blocks each.
  blocks = pack(:qam8, [counting_bytes(116), counting_bytes(116, first: 9), [7]])
  var unpacker = Unpacker.new(:qam8, 1000), events = List<Event>()
  take_if_intact(edit unpacker, blocks[0], edit events)
  unpacker.skip_to(3, edit events)
  for bytes in blocks[3..] { take_if_intact(edit unpacker, bytes, edit events) }
  expect events == [:damaged, :message([7])]
}
