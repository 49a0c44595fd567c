// Checks the table of required ratios against 40,000 blocks for each rate, on random echoing wires.
// At its required ratio a rate has to lose fewer than one block in 1,000. At 1.5 dB less it has to
// lose more, or the table would be passing up a denser grid for no reason.
import random
import ../tests/sizes { full_message_size }
import ../trellis { Rate, Receiver, Sender }
import ../wire { Path, Wire }

const blocks_per_wire = 100

// The echoes' estimated gains are a little off, which adds this much to the noise that's measured.
const estimation_loss = 0.26

fn blocks_lost(rate: Rate, snr: F64, wires: Size) -> Int {
  var rng = random.new(rate.bits), lost = 0
  for seed in 0..wires {
    var paths: List<Path> = [Path { phase: 360.0 * rng.float() }]
    for _ in 0..3 {
      delay = rng.between(1, 15)
      paths.push(Path { delay, gain: 0.5 * rng.float(), phase: 360.0 * rng.float() })
    }

    var link = Wire(paths, F64(10).pow(-(snr + estimation_loss) / 20.0), seed)
    var sender = Sender(rate), receiver = Receiver(rate), sent = List<List<u8>>()
    for _ in 0..blocks_per_wire { sent.push(rng.bytes(full_message_size(rate))) }
    for message in sent { sender.send(message) }

    events = receiver.push(link.carry(sender.transmit()))
    if events.size != sent.size { panic("a block wasn't accounted for") }
    for at, event in events {
      if event is :damaged {
        lost += 1
      } else if event != :message(sent[at]) {
        panic("a damaged message was delivered")
      }
    }
  }

  lost
}

fn main() -> u8 {
  var status = u8(0)
  for rate in Rate.all {
    snr = F64(trellis.required_snr(rate).units) / 10.0
    at_limit = blocks_lost(rate, snr, wires: 400)
    below = blocks_lost(rate, snr - 1.5, wires: 100)
    Console.print("{rate.name}: lost {at_limit} of 40,000 at {snr} dB, and {below} of 10,000 below")
    if at_limit >= 40 or below <= 10 { status = 1 }
  }

  status
}
