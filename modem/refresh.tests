import /wire { Path, Wire }

const sample_header = Header { rate: :qam64, block_number: 0x0102, digest: 0x0304, interval: 8 }

fn silence(count: Size) -> List<Sample> { List.filled(count, signal.silence) }

expect size <= 1092

test "the header's format, worked by hand" {
  var one: List<u8> = [3, 2, 1, 0, 0, 4, 3, 0, 0, 8, 0, 0, 0, 0, 0, 0, 0]
  one.put_le32(crc.crc32(0, one))
  expect encode(sample_header)[..64] == concat([one, one, one, [0]])
}

test "a header is read from any copy that's whole" (header: Header) {
  for kept in 0..=copy_count {
    var bytes = encode(header)
    for n in 0..copy_count {
      if n != kept { bytes[n * copy_size + 7 * n] ^= 1 }
    }

    expect decode(bytes) == if kept < copy_count { some(header) } else { none }
  }
}

test "a header with a good checksum and no such rate or interval is refused" {
  (at, byte) = each((0, u8(6)), (9, 0), (16, 0x80))
  var one = copy encode(sample_header)[..fields_size]
  one[at] = byte
  one.put_le32(crc.crc32(0, one))
  expect decode_copy(one) is none
}

test "a refresh is found where it is, and measures the wire as a burst does" (
  header: Header,
  delay: u8,
) {
  paths = [Path { delay, gain: 0.5 }, Path { delay: Size(delay) + 3, gain: 0.2, phase: 120.0 }]
  var link = Wire(paths, noise: 0.02)
  heard = link.carry(modulate(header)[..] + silence(delay))
  (_, line) = training.find(heard, :measuring) else panic("the burst was heard")
  expect find(heard) == Found { header, line, end: heard_size + delay }
}

test "a refresh is found by its echo, even if its first samples were missed" {
  var link = Wire([Path { gain: 0.3 }, Path { delay: 15 }])
  missed = each(0, 1, 15)
  found = find(link.carry(modulate(sample_header))[missed..])
  expect found?.header == sample_header and found?.end == heard_size - missed
}

test "a burst alone isn't a refresh, and doesn't hide one that follows" {
  expect find(training.burst[..] + silence(size)) is none
  expect find(training.burst[..] + modulate(sample_header)[..])?.end == 543 + heard_size
}

test "nor is a refresh that's cut short" {
  expect find(modulate(sample_header)[..each(0, 543, heard_size - 1)]) is none
}
