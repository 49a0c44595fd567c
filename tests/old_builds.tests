// The samples on the wire never change, so a new build can talk to an old one.
import crc
import ../trellis { Rate, RefreshingSender, Sample, Sender }

fn fingerprint(samples: [Sample]) -> u32 {
  var bytes = List<u8>()
  for sample in samples {
    bytes.put_le16(u16.wrap(sample.i))
    bytes.put_le16(u16.wrap(sample.q))
  }

  crc.crc32c(0, bytes)
}

// The stream has short, empty and split messages, over 256 blocks, and an idle block at its end.
fn stream_fingerprint(rate: Rate) -> u32 {
  var near = Sender(rate)
  near.send("Tea for cabin 7, please")
  near.send([])
  near.send(List.filled_by(9000 * rate.bits, at => u8(at % 251)))
  fingerprint(near.transmit() + near.transmit())
}

// Cars aren't all updated on one night. These are the samples that the first version sent, so if
// either test fails, this build can't talk to that one. Mend the code, and not the numbers.
expect fingerprint(trellis.training_burst()) == 0x181a_9eea

test stream_fingerprint {
  :qam8   => 0x747d_c959
  :qam16  => 0x92a9_7e81
  :qam32  => 0x0b95_3d46
  :qam64  => 0x0bc8_8cd6
  :qam128 => 0x2d5c_7325
  :qam256 => 0xb074_3f7c
}

// The same for a stream with refreshes, as the first version that had them sent it.
test "a refreshing sender's samples never change" {
  var near = RefreshingSender(:qam64, interval: 3), stream = List<Sample>()
  near.send(List.filled_by(9000, at => u8(at % 251)))
  for rate in Rate.all {
    stream.append(near.transmit(max_blocks: 4))
    near.request_rate(rate)
  }

  expect fingerprint(stream) == 0x477d_95fa
}
