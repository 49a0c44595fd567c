# trellis
This package is a modem. It carries messages, such as a night train's cabin calls and heating reports, over a wire that has noise and echoes. It measures the wire, picks the fastest rate that's safe on it, and tells you when a message is lost.

A sender turns your bytes into samples, and a receiver turns those back into messages. A sample is a pair of i16s. The modem does no input or output, so you move the samples, and `wire` simulates a wire to try it on.

## Which sender and receiver to choose
| Choose | When | What happens if a sample slips or the wire changes |
|-|-|-|
| `RefreshingSender` and `FollowingReceiver` | The link has to stay up by itself, or change its rate as it runs. | The link [mends itself](#a-link-that-mends-itself), by spending some of the wire on refreshes. |
| `Sender` and `Receiver`, the plain pair | You want all of the wire for data, or one end is an old build that has no refreshes. | You measure again, and make a new pair. |

The two pairs can't be mixed. Read the [limits](#limits) before you rely on either.

## Sending a message
In an empty folder, run `stet new . tool empty` and then `stet add PATH/TO/THIS/FOLDER rail/trellis`. Save this as src/main.stet, and run it with `stet run src/main.stet`.

```stet
import rail/trellis { Receiver, Sample, Sender }
import rail/trellis/wire { Path, Wire }

fn main() -> u8 {
  // A simulated wire, with some noise and an echo that comes three samples late.
  var link = Wire([Path { gain: 0.5 }, Path { delay: 3, gain: 0.2, phase: 120.0 }], noise: 0.02)

  // Measure it, and take the densest grid that has 3 dB to spare.
  silence = List.filled(300, Sample { i: 0, q: 0 })
  line = trellis.measure(link.carry(trellis.training_burst() + silence)) else return 1
  rate = line.best_rate(margin: 3.0) else return 1

  var sender = Sender(rate), receiver = Receiver(rate)
  sender.send("Tea for cabin 7, please")
  for event in receiver.push(link.carry(sender.transmit())) {
    match event {
      :message(bytes) => Console.print("{rate.name}: {bytes.utf8_lossy()}")
      :damaged | :too_long => Console.print("something was lost")
      :no_link => Console.print("no link yet")
    }
  }

  0
}
```

It prints:
```text
qam128: Tea for cabin 7, please
```

**The wire decides the rate.** Each rate is a grid of signal points, and a denser grid carries more but bears less noise. `best_rate` takes the densest that leaves your margin between the measured signal-to-noise ratio and the one below. The margin is 3 dB by default.

| Rate | qam8 | qam16 | qam32 | qam64 | qam128 | qam256 |
|-|-|-|-|-|-|-|
| Ratio that it needs, in dB | 11 | 14.5 | 17.5 | 21 | 24 | 27 |
| Data bits in a symbol | 2 | 3 | 4 | 5 | 6 | 7 |
| Bytes of one message that fit in a block | 58 | 90 | 122 | 154 | 186 | 218 |

A Sender's stream is a training burst of 543 samples, and then blocks of 273, each with a checksum. A message can be empty, or span any number of blocks. `push` takes samples in pieces of any size, and returns these events:

| Event | What it means | What to do |
|-|-|-|
| `:message` | A whole message has arrived. | |
| `:damaged` | A block was lost, with any message that had a part in it. | If it keeps coming on a plain link, measure again and make a new pair. If that doesn't help, see [the wire's limits](#the-wire). |
| `:too_long` | A message was over the receiver's `max_message_size`, and was dropped. | |
| `:no_link` | The receiver hasn't found a burst or a refresh, so its `line` is none. This comes every 2,048 samples, and it goes on listening. | That's normal until the sender starts. After that, a plain Sender's only burst was missed, so make a new Sender and send the messages again. If that doesn't help, check that the wire isn't cut, and see its limits. |

The module `cabin` turns calls and heating reports into bytes. `stet run demo/main.stet` sends some through a whole night.

## A link that mends itself
A `RefreshingSender` sends a refresh before its first block, and before every Nth block after that, counting empty ones. A refresh has a training burst, the rate and the place in the stream. A `FollowingReceiver` joins at the first one that it hears, and after any trouble it's back in step at the first that's undamaged.

```stet
import rail/trellis { FollowingReceiver, RefreshingSender }
import rail/trellis/wire { Path, Wire }

fn main() {
  // This wire is too noisy for qam256.
  var link = Wire([Path { gain: 0.5 }, Path { delay: 3, gain: 0.2, phase: 120.0 }], noise: 0.08)
  var sender = RefreshingSender(:qam256, interval: 8), receiver = FollowingReceiver()

  for count in 0..9 {
    // With nothing to send, `transmit` still fills the wire.
    if count == 8 { sender.send("Tea for cabin 7, please") }
    for event in receiver.push(link.carry(sender.transmit())) {
      if event is :message(bytes) { Console.print(bytes.utf8_lossy()) }
    }

    // In a train, you carry this to the other car yourself.
    if receiver.line?.best_rate() is some(rate) { sender.request_rate(rate) }
  }
}
```

The first eight blocks are `:damaged`. The second refresh brings qam8, and the program prints:
```text
Tea for cabin 7, please
```

**Choose N by how many blocks you can bear to lose.** A slipped sample or a change in the wire costs up to N blocks, and a new rate or a late receiver waits as long. Each refresh takes 864 samples. If in doubt, take 8 for cabin calls, and 32 or more for bulk data.

| N | 1 | 8 | 32 | 128 |
|-|-|-|-|-|
| Share of the wire that refreshes take | 76% | 28% | 9% | 2.4% |
| Samples from one refresh to the next | 1,137 | 3,048 | 9,600 | 35,808 |

- **Step down when `receiver.line?.best_rate()` is sparser than `receiver.rate`.** Both are from the latest refresh, which gets through on any wire that's good enough for qam8. If there's a `line` and no best rate, even qam8 lacks the margin. Step up only once several refreshes agree, since the measurement varies by about 1 dB.
- **`request_rate` takes effect at the next refresh,** and the last request wins. Queued and half-sent messages carry on, and the receiver needn't be told.
- **`:damaged` also means that blocks were missed,** that the receiver joined late, or that a new sender has taken over. If it keeps coming and `line` stops changing, check the wire, since probably no refresh is getting through.

## Urgent messages
Both senders have `send_urgent`, which puts a message ahead of all the ordinary ones that haven't begun to go out. Messages of the same kind keep their order. Nothing on the wire marks one as urgent, so even an old build can receive it.

```stet
import rail/trellis { Receiver, Sender }

fn main() {
  var sender = Sender(:qam64), receiver = Receiver(:qam64)
  for _ in 0..1000 { sender.send(List.filled(154, u8(0))) }
  sender.send_urgent("Help in cabin 7")

  // Take a block at a time, as the wire needs it, so that the rest stays in the queue.
  for event in receiver.push(sender.transmit(max_blocks: 1)) {
    if event is :message(bytes) { Console.print(bytes.utf8_lossy()) }
  }
}
```

From the first block, it prints:
```text
Help in cabin 7
```

An urgent message starts in the next block that `transmit` makes, unless [something is ahead of it](#urgency), and arrives with the block that it ends in. `is_idle` is true once both kinds have all gone out.

## Limits
### Every link
- **There's no return channel.** You carry the rate from one end to the other, and a plain Sender and Receiver need the same one. Nothing is ever sent again, even an urgent message.
- **The stream has to be unbroken.** A receiver keeps its place by counting samples, so both ends need the same sample clock. Keep calling `transmit`, which returns an empty block when there's nothing to send.
- **A plain Receiver trains once,** on the first burst that it hears, and doesn't follow later changes in the wire. So make it after the burst for `measure` has gone by.
- **A message's size has no limit by default.** If you don't trust the sender, set one, as in `FollowingReceiver(max_message_size: 4096)`.
- **The checksum is a CRC-32,** which is no defense against forgery. About one damaged block in four billion passes for a good one, or one in two billion for a FollowingReceiver, which may try a block twice.
- **Those odds don't hold just after a gap,** which is whole blocks that have gone missing, as when results of `transmit` are dropped. One wrong sample can then make a block pass with a changed message in it. After a gap of 512 at qam256, about 3 in 100 small clicks on a block's first five samples do that. The risk lasts until the receiver has taken a refresh, or read two untouched blocks in a row. After those two it takes damage to two blocks in a row, and a plain Receiver stays open to that until you make a new one.
- **Speed.** One x86-64 server core with AVX2 sends about 250 million samples a second, and decodes about 20 million. A FollowingReceiver decodes about 4 million at N = 1, 8 million at N = 8 and 16 million at N = 64.

### The wire
- **Only echoes up to 15 samples late are canceled.** Other weak paths count as noise. With several, the measured ratio can be up to 3 dB too high, so keep the default margin.
- **Follow the burst for `measure` with 300 silent samples.** Without them, a late strong path is missed, and two late echoes can hide each other and get too dense a grid.
- **A weak path up to 15 samples before the strong one** may leave no grid, unless the wire is quiet. That means that its noise is at least 35 dB below the strong path.
- **Damage to a Sender's burst can spoil a plain link,** if it's much longer than 32 samples. Even a short click can, if the strongest path has barely an eighth of the power. Then `:no_link` keeps coming, or every block is `:damaged`, and both ends have to start again.
- **The simulated `Wire` takes gains and noise from 0 to 1,000,000.** Any other value doesn't compile if it's a constant, and otherwise panics. `wire.Gain.of(x)` returns none for one.

A click in the burst for `measure` counts as noise. The other three wires here aren't supported, and measuring them again doesn't help.

| Cause | What you see | What to do |
|-|-|-|
| **A click in the burst for `measure`** | The ratio is too low, so you get a sparser grid or none. One loud sample in the burst's second half is enough. | Measure again. |
| **Paths that are over 270 samples apart,** whether the weak one comes after the strong one or before it | The burst is too short to show all of the weak one, so the ratio is too high. `:damaged` keeps coming, perhaps for every block, and measuring again selects the same grid. A weak path that's about 400 or more early may even be taken for the direct signal, and then no grid works. | Remove the weak path, by mending or terminating the wire where it reflects or leaks. Until then, a wider margin may get a grid that's sparse enough. |
| **Gains that add up to over 4.9,** counting the direct signal and every echo | The wire is too loud, and samples clip at -32,768 or 32,767. Many blocks may be `:damaged`, and measuring again selects the same grid. | Turn the gain down until they add up to 4.9 or less, and then measure again. |
| **A dozen paths of about equal strength** | `measure` returns none, even without noise, because no path stands out. A Receiver may keep reporting `:no_link`, even with a new Sender. | Remove or weaken echoes, until one path has well over an eighth of the power. Then measure again. More gain or a sparser grid won't help. |

### Refreshes
- **A damaged refresh costs nothing only if** the receiver has already joined, the samples stay in their places, and the wire and the rate haven't changed. Otherwise it may cost the blocks up to the next one, even if two slips in it cancel.
- **Long or close clicks can cost a refresh,** and two loud samples that are under 15 apart do. If every refresh has such a click, the receiver never joins, so use a plain link or mend the wire. On an otherwise good wire, one-sample clicks that are 400 or more apart cost only the blocks that they fall in, though they can lower `line`.
- **If the wire drifts,** keep N small enough that it turns by only a degree or two between refreshes at qam256.
- **A recording that's played again is delivered again,** as if from a new sender. If that could do harm, number your messages.
- **Two senders' messages can be joined** and delivered as one, if the second takes over at the very block that the first had reached.
- **Messages that were crafted for a wire with a strong echo can pass for a refresh.** A receiver that's late or out of step then shows a false `rate` and `line`, until the next real refresh. That has been done with an echo that's 15 samples late and three quarters as strong as the direct signal, and a weaker one may be enough.

### Urgency
- **Send all of a cabin's calls and cancellations as one kind.** Otherwise an urgent call can pass an earlier cancellation, which then seems to cancel it.
- **An urgent message waits for earlier urgent ones, and for the rest of any message that's half sent.** So cut bulk data into short messages. If each fits in a block, a half-sent one takes at most one more, where 1 MB at qam8 takes over 17,000. For the longest wait in blocks, add up the bytes that are ahead, with 2 more for each message. Divide by the bytes that fit in a block at the sparsest rate that they'll go at, and round down.
- **It can't pass samples that `transmit` has already returned.** Without `max_blocks`, that's the whole queue.
- **A burst or a refresh that's due still goes first,** and an urgent message doesn't bring a refresh or a change of rate forward.
- **Ordinary messages wait for as long as urgent ones keep coming,** though none is dropped.

## What's proved
Here "in order" means as the sender puts messages on the wire. The rules about delivery suppose that no message is over `max_message_size`.

**On a clean wire, every message returns exactly, once and in order, with no other event.** A clean wire delivers the stream unchanged from its first sample. This holds for both pairs at every rate, however the calls are interleaved and the stream is cut. A plain pair's ends have to have the same rate. With refreshes, it holds at every interval and through any changes of rate. The proofs suppose two fixed calculations, which tests run: the unchanged burst shows no loss and no echoes, and after silence it isn't noticed too early. See modem/proved.stet and modem/following.stet.

**When blocks are lost or damaged** (see modem/delivery.stet):
- Only whole messages that were sent are delivered, in order and none twice.
- If any are missing, a `:damaged` comes before the next one that arrives, though not always sooner. It may stand for many.
- In both receivers, a decoded block whose checksum is wrong delivers nothing, drops any unfinished message, and is reported.
- A block fails its checksum at any other place in a run of 2^32 blocks, so missing blocks can't join parts of two messages from one sender.

Those are proved of a receiver's last step, which turns decoded blocks into events. The first two suppose that no damaged block passes its checksum, that fewer than 2^32 go missing in a row, and that there's one sender, heard once. On a wire that isn't clean, finding the burst, handing on every block and getting back in step are only tested. So it isn't proved that any message gets through such a wire, or that a dead one is reported.

**After a gap,** once two untouched blocks in a row have been read, no block is trusted unless two in a row are damaged or there's another gap. That's proved of modem/gaps.stet. That both receivers show it every block, and obey it, is only tested.

**The order of messages** (see modem/packing.stet):
- An ordinary message never goes out before an urgent one that was queued earlier, and two of the same kind never swap. None is dropped or repeated.
- An urgent message goes ahead of every ordinary one that hasn't begun to go out. If no message is half sent, the first urgent one starts in the next block.

**The rest:**
- A receiver that has no `line` tells you so every 2,048 samples, and reports nothing else. How many `:no_link` come in the push that gives it its `line`, and that none come later, is only tested.
- `best_rate` returns the densest grid whose required ratio, plus your margin, is within the measured ratio, or none if there's no such grid. A lower ratio or a wider margin never gets a denser grid. It isn't proved that the grid works on your wire.
- No samples, messages or settings can make the package panic, short of running out of memory.
- Between calls a Receiver holds fewer samples than one burst, and a FollowingReceiver fewer than one refresh. An unfinished message never grows past `max_message_size`.
- `transmit` always returns at least one block, and never more than `max_blocks`. A RefreshingSender's refreshes come before the first block and every Nth after that, and its rate changes only at one.
- The Viterbi search, which decodes a block, always ends and never uses the heap. Its path scores never overflow and are never capped, and each step keeps the best path into every state.
- If a block is heard with just the gain and the echoes that were measured, and no noise beyond rounding, the search finds exactly what was sent. That they're measured well, and that the receiver searches with them, is only tested.
- Every value that a symbol can carry has its own point on the grid, and two points of one of the code's subsets are at least √8 squares apart.
- A cabin message decodes to what was encoded, and no other bytes decode to one.

## What's only tested
- **Measuring.** Training finds the burst and its echoes, even ones five times as strong as the direct signal, and measures the noise to within about 1 dB. At its required ratio, each rate loses fewer than one block in 1,000, with three echoes of up to half the direct signal's strength.
- **The selected rate works** through delay, loss, echoes and noise. That includes weak paths up to 270 samples before or after the strong one, quiet wires with a weak first path, and over 1,000 wires where the slightest change would select another rate. Each row of the table of the wire's limits is tried on one example.
- **Damage.** A click costs only the blocks that it falls in, and those lose only the messages that had a part in them. Damage to two blocks that looks like a gap costs at most one more. A click of up to 32 samples in a Sender's burst costs nothing, on 10,000 random wires. A receiver carries on after 27 million samples of garbage.
- **Events** are the same however the samples are cut into pushes, and `:no_link` comes just when it's due.
- **Mending.** A FollowingReceiver is back in step at the first undamaged refresh, after samples are lost, added or drowned, and on a new wire. It reports a new sender, and keeps up with a phase that turns by 1 degree every 3,000 samples. Once it has joined, a refresh that's silent, clicked or distorted costs nothing. Each refresh brings the last rate that was asked for.
- **Fewer than one refresh in 1,000 is missed,** on over 20,000 random wires that are barely good enough for qam8. The same holds with a one-sample click every 400 samples, on over 18,000 that barely have its default margin.
- **False refreshes.** The burst for `measure`, a plain Sender's stream and messages that copy a refresh's samples aren't taken for one. One set of messages that was crafted for a strong echo misleads a receiver only until the next real refresh.
- **Urgency.** Each message ends in the block that a slow model of the queue says, and at a steady rate an urgent one waits no longer than the sum above. Queuing 200,000 messages takes under half a second in an optimized build.
- **Old builds.** The burst, a stream at each rate and a stream with refreshes have the very samples that their first versions sent.
- **The rest.** In noise, the vectorized search agrees with a plain one. A message of 8 MB crosses a clean wire. The simulated wire scales, turns and clips the signal as it should. The examples on this page print what's shown.
