# trellis
A trellis-coded modem that carries messages over an echoing wire, such as the one between a night train's cars. An eight-state machine chooses among well-spaced subsets of a grid of signal points. The receiver estimates the echoes from a training burst, and then runs a Viterbi search in which each surviving path cancels its own. The modem uses only integers, and does no input or output: you move its samples, one complex pair of i16s for each symbol.

Add it with `stet add PATH/TO/THIS/FOLDER rail/trellis`.

```stet
import rail/trellis { Receiver, Sample, Sender }
import rail/trellis/wire { Path, Wire }

fn main() -> u8 {
  // A simulated wire, with some noise and an echo that comes three samples late.
  var link = Wire([Path { gain: 0.5 }, Path { delay: 3, gain: 0.2, phase: 120.0 }], noise: 0.02)

  // Measure it, and take the densest grid that has 3 dB to spare.
  silence = List.filled(300, Sample { i: 0, q: 0 })
  line = trellis.measure(link.carry(trellis.training_burst() + silence)) else return 1
  rate = line.best_rate(margin: 3.0) else return 1

  var sender = Sender(rate), receiver = Receiver(rate)
  sender.send("Tea for cabin 7, please")
  for event in receiver.push(link.carry(sender.transmit())) {
    match event {
      :message(bytes) => Console.print("{rate.name}: {bytes.utf8_lossy()}")
      :damaged | :too_long => Console.print("something was lost")
      :no_link => Console.print("no link yet")
    }
  }

  0
}
```

That prints `qam128: Tea for cabin 7, please`. The module `cabin` turns cabin calls and heating reports into bytes, and demo/main.stet sends some as the wire gets noisier, and then over one link that survives a slipped sample and a step down in rate. Last, an emergency call passes some heating reports. Build it with `stet build demo/main.stet -o tmp/demo`.

A plain `Sender` and `Receiver` train once, and can talk to old builds. For a link that stays up all night, see [A link that mends itself](#a-link-that-mends-itself). For a call that can't wait its turn, see [Urgent messages](#urgent-messages).

| Rate | qam8 | qam16 | qam32 | qam64 | qam128 | qam256 |
|-|-|-|-|-|-|-|
| Data bits in a symbol | 2 | 3 | 4 | 5 | 6 | 7 |
| Signal-to-noise ratio that it needs, in dB | 11 | 14.5 | 17.5 | 21 | 24 | 27 |

- **You choose the margin,** which is the room between the measured ratio and the one that a grid needs. It's 3 dB by default. There's no return channel, so you also carry the rate to both ends.
- **Follow the burst for `measure` with 300 silent samples,** so that every path can finish. Without them, a late strong path is missed, and two late echoes can hide each other and get too dense a grid.
- **A stream** is a training burst of 543 samples, and then blocks of 273, each with a checksum. A message can be any size. Echoes up to 15 samples late are canceled.
- **Keep the stream unbroken.** The receiver keeps its place by counting samples, so both ends need the same sample clock. `transmit` returns an empty block when there's nothing to send.
- **`:damaged` means that a block was lost,** with any message that had a part in it. Nothing is sent again. If it keeps coming, the wire may have changed or a sample gone missing, so measure again and make a new Sender and Receiver. If that selects the same grid and it still fails, see the wire's limits below.
- **`:no_link` means that the Receiver hasn't found a burst,** so no message can arrive. It comes at every 2,048th sample for as long as `line` is none, and the Receiver goes on listening. That's normal until the Sender starts. If it keeps coming after that, the burst was missed, and a Sender sends only one. So make a new Sender, and send the messages again. If that doesn't help, check that the wire isn't cut, and see its limits below. If you `measure` again, make a new Receiver once that burst has gone by, since a listening one would take it for the Sender's.
- **The simulated `Wire`** stands for the physical world, so it uses floats. Each gain, and the noise, has to be from 0 to 1,000,000. Any other value is refused: it doesn't compile if it's a constant, and otherwise it panics. `wire.Gain.of(x)` returns none for one.
- **Speed.** On one x86-64 server core with AVX2, it sends about 250 million samples a second and decodes about 20 million.

## A link that mends itself
A `RefreshingSender` sends a refresh before its first block, and before every Nth block after that, counting empty ones. A refresh has a training burst, the rate and the place in the stream. A `FollowingReceiver` joins at the first one that it hears. After samples are lost or added, or the wire changes, it's back in step at the first one that's undamaged. Nothing is sent again.

```stet
import rail/trellis { FollowingReceiver, RefreshingSender }
import rail/trellis/wire { Path, Wire }

fn main() {
  // This wire is too noisy for qam256.
  var link = Wire([Path { gain: 0.5 }, Path { delay: 3, gain: 0.2, phase: 120.0 }], noise: 0.08)
  var sender = RefreshingSender(:qam256, interval: 8), receiver = FollowingReceiver()

  for count in 0..9 {
    // With nothing to send, `transmit` still fills the wire.
    if count == 8 { sender.send("Tea for cabin 7, please") }
    for event in receiver.push(link.carry(sender.transmit())) {
      if event is :message(bytes) { Console.print(bytes.utf8_lossy()) }
    }

    // In a train, you carry this to the other car yourself.
    if receiver.line?.best_rate() is some(rate) { sender.request_rate(rate) }
  }
}
```

The first eight blocks are `:damaged`. The second refresh brings qam8, and the message arrives.

**Choose N by how many blocks you can bear to lose.** A slipped sample or a change in the wire costs up to N blocks, and a new rate or a late receiver waits as long. Each refresh costs 864 samples, which is a little over three blocks. If the wire drifts, keep N small enough that it turns by only a degree or two between refreshes at qam256. If in doubt, take 8 for cabin calls, which leave the wire mostly idle, and 32 or more for bulk data.

| N | 1 | 8 | 32 | 128 |
|-|-|-|-|-|
| Share of the wire that refreshes take | 76% | 28% | 9% | 2.4% |
| Samples from one refresh to the next | 1,137 | 3,048 | 9,600 | 35,808 |

Training costs time too. On the core that decodes 20 million samples a second, a FollowingReceiver takes about 4 million at N = 1, 8 million at N = 8 and 16 million at N = 64.

- **Step down when `receiver.line?.best_rate()` is sparser than `receiver.rate`.** Both are from the latest refresh that it took, and a refresh gets through on any wire that's good enough for qam8, even if no block does. If the noise grows slowly, the default margin warns you before blocks start to fail. If there's a `line` and no best rate, even qam8 lacks the margin. Step up again only once several refreshes agree, since the measurement varies by about 1 dB.
- **`request_rate` takes effect at the next refresh,** and the last request wins. Queued and half-sent messages carry on, and the receiver needn't be told. If that very refresh is damaged, the blocks up to the next one are lost.
- **`:damaged` also means that blocks were missed,** or that the receiver joined late. It drops any unfinished message, and tells you before the next one, even if no block failed. Damage that falls only within a refresh costs nothing once it has joined, if it leaves the samples in their places and the wire and the rate haven't changed. Samples that are lost or added there are a slip, even if two slips cancel, and may cost the blocks up to the next refresh.
- **One-sample clicks don't cost a refresh,** however loud, if they're 400 or more samples apart on an otherwise good wire. They still cost the blocks that they fall in, and can lower `line`. **Longer or closer clicks can cost it,** and two loud samples that are under 15 apart do. If every refresh has such a click, the receiver never joins, so use a plain link or mend the wire.
- **If `:damaged` keeps coming and `line` stops changing,** check the wire, since that usually means that no refresh is getting through. `:no_link` only comes until the first refresh, at every 2,048th sample. A plain Sender's stream and the burst for `measure` aren't refreshes.
- **Messages that were crafted for a wire with a strong echo can be taken for a refresh.** That's forgery, and isn't detected. A receiver that's late or out of step then shows a false `rate` and `line`, until the next real refresh puts it right. It has been done with an echo that's 15 samples late and three quarters as strong as the direct signal, and a weaker one may be enough.
- **A new sender on the same wire is followed too,** and the change is reported as `:damaged`. **A recording that's played again counts as a new sender,** so its messages are delivered again. If that could do harm, number your messages.

## Urgent messages
Both kinds of sender have `send_urgent`, which puts a message ahead of all the ordinary ones that haven't begun to go out. Messages of the same kind keep their order. Nothing on the wire marks a message as urgent, so it arrives like any other, even at an old build. If the wire damages it, it isn't sent again.

```stet
import rail/trellis { Receiver, Sender }

fn main() {
  var sender = Sender(:qam64), receiver = Receiver(:qam64)
  for _ in 0..1000 { sender.send(List.filled(154, u8(0))) }
  sender.send_urgent("Help in cabin 7")

  // Take a block at a time, as the wire needs it, so that the rest stays in the queue.
  for event in receiver.push(sender.transmit(max_blocks: 1)) {
    if event is :message(bytes) { Console.print(bytes.utf8_lossy()) }
  }
}
```

That prints `Help in cabin 7`, from the first block.

**Send all of a cabin's calls and cancellations as one kind.** An urgent call can pass an ordinary cancellation that the same cabin made earlier. The cancellation then arrives second, and seems to cancel the new call.

**It starts in the next block that `transmit` makes,** unless it has to wait for one of these:
- **Earlier urgent messages.**
- **The rest of a message that's half sent,** even an ordinary one, since a receiver would take an interruption for damage. So keep ordinary messages short, and cut bulk data into many. If each fits in a block, this wait is at most one block. With 1 MB left to send at qam8, it's over 17,000.

For the longest wait in blocks, add up the bytes of those that are still to go, with 2 more for each message. Divide by the figure for the sparsest rate that they'll go at, and round down.

| Rate | qam8 | qam16 | qam32 | qam64 | qam128 | qam256 |
|-|-|-|-|-|-|-|
| Bytes of one message that fit in a block | 58 | 90 | 122 | 154 | 186 | 218 |

- **It can't pass samples that `transmit` has already returned.** Without `max_blocks`, that's the whole queue.
- **A block takes 273 samples,** and a message arrives with the block that it ends in. A Sender's burst of 543, or any refresh of 864 that's due, still goes out in its usual place. An urgent message doesn't bring a refresh or a change of rate forward.
- **Ordinary messages wait for as long as urgent ones keep coming.** None is dropped, and `is_idle` is true only once both kinds have all gone out.

## The wire's limits
A click in the burst for `measure` counts as noise, and the other three wires here are outside what the modem supports. Measuring again only helps with the click.

| Cause | What you see | What to do |
|-|-|-|
| **A click in the burst for `measure`** | The ratio is too low, so you get a sparser grid or none. One loud sample in the burst's second half is enough. | Measure again. |
| **Paths that are over 270 samples apart,** whether the weak one comes after the strong one or before it | The burst is too short to show all of the weak one, so the ratio is too high. `:damaged` keeps coming, perhaps for every block, and measuring again selects the same grid. A weak path that's about 400 or more early may even be taken for the direct signal, and then no grid works. | Remove the weak path, by mending or terminating the wire where it reflects or leaks. Until then, a wider margin may get a grid that's sparse enough. |
| **Gains that add up to over 4.9,** counting the direct signal and every echo | The wire is too loud, and samples clip at -32,768 or 32,767. Many blocks may be `:damaged`, and measuring again selects the same grid. | Turn the gain down until they add up to 4.9 or less, and then measure again. |
| **A dozen paths of about equal strength** | `measure` returns none, even without noise, because no path stands out. A Receiver may keep reporting `:no_link`, even with a new Sender. | Remove or weaken echoes, until one path has well over an eighth of the power. Then measure again. More gain or a sparser grid won't help. |

## What's proved
Here "in order" means in the order that the sender puts messages on the wire. If none is urgent, that's the order that you queued them in. The rules about delivery suppose that no message is over the receiver's `max_message_size`.

**On a clean wire,** which delivers the stream unchanged from its first sample:
- **Every message returns exactly, once and in order, at every rate,** and there's no other event. That's from `send` or `send_urgent` to the events that `push` returns, however the calls are interleaved and the stream is cut. A plain Sender and Receiver need the same rate. See modem/proved.stet.
- **The same holds from a RefreshingSender to a FollowingReceiver,** at every interval and through any changes of rate. See modem/following.stet.

Those proofs suppose two fixed calculations, which tests run: the unchanged burst shows no loss and no echoes, and after silence it isn't noticed too early.

**When blocks are lost or damaged** (see modem/framing.stet):
- **Only whole messages that were sent are delivered, in order and none twice.**
- **If any are missing, a `:damaged` comes before the next one that arrives.** It may stand for many. A loss isn't always reported sooner than that.
- A block whose checksum is wrong delivers nothing, drops any unfinished message, and is reported.
- A block fails its checksum at any other place in a run of 2^32 blocks, so missing blocks can't join parts of two messages from one sender.

Those four are proved of the last step in a receiver, which turns decoded blocks into events. The steps before it are only tested on a wire that isn't clean: finding the burst, handing on every block once and in order, and getting back in step. So it isn't proved that any message gets through such a wire, or that a dead one is reported.

They also suppose that no damaged block passes its checksum, that fewer than 2^32 blocks go missing in a row, and that there's one sender, heard once. A recording that's played again is delivered again. If a second sender takes over at the very block that the first had reached, parts of their messages can be joined and delivered as one.

**After a gap** (see modem/gaps.stet), once two untouched blocks in a row have been read, no block is trusted, even if damage makes it pass its checksum, unless two in a row are damaged or there's another gap. That's proved of the part that watches for gaps. That both receivers show it every block, and obey it, is only tested.

**The order of messages** (see the claims on `Packer` in modem/framing.stet):
- **An ordinary message never goes out before an urgent one that was queued earlier, and two of the same kind never swap.** None is dropped or repeated.
- An urgent message goes ahead of every ordinary one that hasn't begun to go out. If no message is half sent, the first urgent one that's waiting starts in the next block. How long it waits otherwise is only tested.

**The rest:**
- **A receiver of either kind that has no `line` tells you so every 2,048 samples,** whatever it hears, and reports nothing else. How many `:no_link` come in the push that gives it its `line`, and that none come later, is only tested.
- `best_rate` returns the densest grid whose required ratio, plus your margin, is within the measured ratio, and returns none only if there's no such grid. A lower ratio or a wider margin never gets a denser grid. The measurement, the required ratios and the default margin are only tested, so it isn't proved that the grid works on your wire.
- If a block is heard with just the gain and the echoes that training measured, and no noise beyond rounding, the search finds exactly what was sent. That training measures them well, and that the receiver searches with them, is only tested.
- Path scores never overflow, however long the stream runs. Each step keeps the best path into every state, in exact arithmetic, and no score is ever capped.
- No samples or messages, and no settings that their types allow, can make the package panic, short of running out of memory.
- The search of a block always ends, and never uses the heap. Between calls a Receiver holds fewer samples than one burst, and a FollowingReceiver fewer than one refresh.
- An unfinished message never grows past `max_message_size`. **By default there's no limit,** so set one if you don't trust the sender, as in `FollowingReceiver(max_message_size: 4096)`.
- `transmit` always returns at least one block, and never more than `max_blocks`.
- A RefreshingSender's stream is just its blocks, with a refresh before the first and before every Nth after that. Its rate changes only at a refresh.
- Every value that a symbol can carry has its own point on the grid, and two points of one subset are at least √8 of the grid's squares apart.
- A cabin message decodes to what was encoded, and no other bytes decode to one.

## What's only tested
- Messages return through a wire with delay, loss, random echoes and noise, at the rate that's selected. The simulated `Wire.clean()` changes nothing, and a message of 8 MB crosses it.
- The simulated wire scales and turns the signal, and clips it to its own sign, at any gain and phase that it accepts.
- In noise, the vectorized search gives the same answers as a plain one that tries every point.
- Training finds the burst, its direct signal and its echoes, even ones that are five times as strong, and measures the noise to within about 1 dB.
- Weak paths up to 270 samples before or after the strong one count as noise, and the selected rate works with them. With several, the ratio can be up to 3 dB too high, so keep the default margin.
- A wire with a strong path, and a weaker one up to 15 samples before it, gets a rate that works if its noise is at least 35 dB below the strong one.
- The selected rate works even on a wire where the slightest change would select another, on over 1,000 such wires, with refreshes and without.
- At its required ratio, each rate loses fewer than one block in 1,000, on wires with three echoes of up to half the direct signal's strength.
- Once a receiver of either kind has read two untouched blocks in a row from beyond a gap, no damage to one block gets anything delivered. Damage to two blocks in a row that looks just like a gap costs at most one more block, which is reported.
- Apart from that, a click costs only the blocks that it falls in, and damage loses only the messages that had a part in those. The receiver carries on after 27 million samples of garbage.
- A click of up to 32 samples in the Sender's burst costs nothing, on 10,000 random wires. NOTES.md says what a burst can't survive.
- After a wait, a late start or a dropout in the burst, `:no_link` comes just when it's due, and the events are the same however the samples are cut into pushes.
- Each of the wire's four limits shows as the table says, and its remedy works, on one example of each.
- A FollowingReceiver is back in step at the first undamaged refresh, after samples are lost, added or drowned in noise, and on a new wire. Its events are the same however the samples are cut into pushes. It follows a new sender and reports the change, and it keeps up with a phase that turns by 1 degree every 3,000 samples.
- A refresh that's silent, has a long click, or is distorted so that it measures the wire wrongly costs nothing once the receiver has joined.
- Fewer than one refresh in 1,000 is missed, on over 20,000 random wires that are barely good enough for qam8. The same holds with a one-sample click every 400 samples, on over 18,000 that barely have its default margin.
- The burst for `measure` and a plain Sender's stream aren't taken for a refresh. Nor are messages that copy its samples, at any place in a block. On a clean wire that's heard from the start, the proof covers every message. One set of messages that was crafted for a strong echo misleads a receiver only until the next real refresh.
- Each message ends in just the block that a slow model of the queue says, however urgent and ordinary ones are mixed with `transmit` and changes of rate. At a steady rate, an urgent one waits no longer than the sum under [Urgent messages](#urgent-messages) gives.
- Queuing 200,000 messages, half of them urgent, takes under half a second in an optimized build. It's usually about 15 ms.
- The last rate that was asked for is the one that the next refresh brings.
- The burst, and a sample stream at each rate, are the very samples that the first version sent. A stream with refreshes is pinned in the same way.

The checksum is a CRC-32, so about one damaged block in four billion passes for a good one, or one in two billion for a FollowingReceiver, which may try a block twice. It's no defense against someone who forges blocks.

**Those odds don't hold just after whole blocks have gone missing,** as when results of `transmit` are dropped. One wrong sample can turn a block from beyond the gap into the very samples of a good stream, with a changed message in it, and no receiver could tell. After a gap of 512 at qam256, about 3 in 100 small clicks on a block's first five samples do that. The risk lasts until the receiver has read two untouched blocks in a row, or taken a refresh. After those two, it takes damage to at least two blocks in a row, and a plain Receiver stays open to that until you make a new one.
