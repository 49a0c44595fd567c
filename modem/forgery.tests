// Helpers for tests that try to pass a message's content off as something else.
import ./block
import ./code
import ./grid { Rate }
import ./signal { Sample }

const whitening = signal.pseudo_random(0x5eed_0001)

// Returns messages that each fill a qam256 block, and whose points are as near to `target` as the
// code allows. The format fixes a few symbols at each end of a block, and its silence.
pub fn imitate(target: [Sample]) -> List<List<u8>> {
  target.chunks(block.size).map(part => imitate_in_one_block(part))
}

fn imitate_in_one_block(target: [Sample]) -> List<u8> {
  var bytes = [u8(0); block.max_capacity], state: code.State = 0
  (bytes[0], bytes[1]) = (0x83, 218)
  for at in 0..block.data_symbols {
    var value = (bytes.load_le32(0) >> (7 * min(at, 2)) ^ u32(whitening[at])) & 0x7f
    if at >= 3 {
      value = nearest_value(target.get(at) else signal.silence, state)
    }

    for bit in 0..7 {
      place = 7 * at + bit
      bytes[place / 8] |= (((u8(value) ^ whitening[at]) >> bit) & 1) << (place % 8)
    }

    state = code.next_state(state, Int(value) % code.input_count)
  }

  copy bytes[2..220]
}

fn nearest_value(target: Sample, state: code.State) -> u32 {
  var best = u32(0), least = Int.max_value()
  for value in 0..128 {
    point = grid.sample_of(:qam256, u8(2 * value + code.check_bit(state)))
    miss = (Int(point.i) - target.i).pow(2) + (Int(point.q) - target.q).pow(2)
    if miss < least { (best, least) = (u32(value), miss) }
  }

  best
}
