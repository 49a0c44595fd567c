// A rate is selected from one burst, and the Receiver trains on another, with other noise. The two
// are likeliest to disagree where a slight change in the wire changes the rate. So this looks for
// such edges, of whatever cause, and checks that messages get through on their denser side.
import random
import ../trellis { FollowingReceiver, Rate, Receiver, RefreshingSender, Sample, Sender }
import ../wire { Path, Wire }

const trial_count = 3000

// Paths that are all within the reach of the echo canceler, and noise.
data Model { paths: List<Path>, noise: F64, seed: Int }

// Half of these have a few paths of any strength, and half have many of about the same.
fn any_model(edit rng: random.Rng, seed: Int) -> Model {
  is_crowded = rng.below(2) == 0
  var paths = List<Path>()
  for delay in 0..=15 {
    if delay == 0 or rng.float() < if is_crowded { 0.6 } else { 0.15 } {
      gain = 0.25 * if is_crowded { 0.7 + 0.3 * rng.float() } else { rng.float() }
      paths.push(Path { delay, gain, phase: 360.0 * rng.float() })
    }
  }

  Model { paths, noise: 0.25 * F64(10).pow(-0.8 - 1.7 * rng.float()), seed }
}

// The wire with one of its paths set to this gain.
fn Model.wire(self, varied: Size, gain: F64) -> Wire {
  var paths = copy @paths
  paths[varied].gain = gain
  Wire(paths, @noise, @seed)
}

fn select(edit link: Wire) -> Rate? {
  trellis.measure(link.carry(trellis.training_burst()))?.best_rate()
}

fn Model.bits_at(self, varied: Size, gain: F64) -> Int {
  var link = @wire(varied, gain)
  select(edit link)?.bits else 0
}

// Returns a gain that gets a denser grid than one that's a hair away, if the rate changes at all.
fn Model.find_edge(self, varied: Size) -> F64? {
  var dense = 0.4, sparse = 0.0
  if @bits_at(varied, dense) < @bits_at(varied, sparse) { swap(edit dense, edit sparse) }
  bits = @bits_at(varied, dense)
  if bits == @bits_at(varied, sparse) { return none }

  for _ in 0..14 {
    middle = (dense + sparse) / 2.0
    if @bits_at(varied, middle) >= bits { dense = middle } else { sparse = middle }
  }

  dense
}

fn carries_a_message(take link: Wire, edit rng: random.Rng) -> Bool {
  rate = select(edit link) else panic("this side of the edge has a rate")
  var sender = Sender(rate), receiver = Receiver(rate)
  message = rng.bytes(100 * rate.bits)
  sender.send(message)
  if receiver.push(link.carry(sender.transmit())) != [:message(message)] { return false }

  var refreshing = RefreshingSender(rate, interval: 2), following = FollowingReceiver()
  refreshing.send(message)
  following.push(link.carry(refreshing.transmit())) == [:message(message)]
}

fn main() -> u8 {
  var edges = 0, failures = 0
  for seed in 0..trial_count {
    var rng = random.new(seed)
    model = any_model(edit rng, seed)
    varied = if seed % 2 == 0 { 0 } else { rng.below(model.paths.size) }
    gain = model.find_edge(varied) else continue
    edges += 1
    if not carries_a_message(model.wire(varied, gain), edit rng) { failures += 1 }
  }

  Console.print("The selected rate lost a message at {failures} of {edges} edges")

  // Selecting no rate at all mustn't pass.
  if failures == 0 and edges >= trial_count / 3 { 0 } else { 1 }
}
