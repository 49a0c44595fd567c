# Reviews

## 2027-01-07, of 7d3cac8
Two bugs, both on unusual wires. Nothing was wrong in the order of urgent messages, but see the first question for the owner.

### Bugs
**1. A weak path that comes long before the strong one gets a grid that carries nothing.**
- **Input.** `Wire([Path { gain: 0.09 }, Path { delay: 240, gain: 0.5 }], noise: 0.005)`. Carry `training_burst()` and 300 silent samples, `measure` them, and take `best_rate()`. At that rate, send 100 messages of a block each, and then 240 silent samples.
- **Right answer.** About 15 dB and qam8, at which all 100 arrive. NOTES.md says that a path before the direct signal counts as noise, as does an echo over 15 samples late, and that a Receiver can use the rate that `measure` gives (rules 2 and 8). The wire is within README.md's limits: the paths are under 270 samples apart, and nothing clips. With the two gains swapped, `measure` gives 14.8 dB and qam8.
- **What it did.** 24.5 dB and qam64, and the same grid on measuring again. A Receiver gave 100 `:damaged` and no message. A FollowingReceiver gave no message either, though its own `line` said 15.1 dB.
- **Nearby.** With a first gain of 0.05, the true ratio is 20 dB. `measure` gives 24 dB at a delay of 180, and at 256 it gives 32.5 dB and qam256, which lost 100 of 100 random messages.

**2. A refresh that's shifted within its own place costs every block up to the next one.** This is the lesser bug, since it takes two slips that cancel, and the loss is reported.
- **Input.** A `RefreshingSender(:qam64, interval: 8)` is given 24 messages, of which message k is 154 bytes of the value k. Its second refresh is samples 3,048 to 3,911 of the stream `s`. Push `s[..3048] + s[3064..3912]`, then 16 silent samples, and then `s[3912..]` to a new FollowingReceiver. Every block is unchanged, and in its usual place.
- **Right answer.** All 24 messages and no other event. Rule 13 and README.md say that damage only within a refresh costs nothing once the receiver has joined. That's what it gives for a shift of 15, or if the whole refresh is silent.
- **What it did.** Messages 0 to 7, eight `:damaged`, and messages 16 to 23. Shifts of 17, 20 and 32 do the same.
- **Nearby.** On wires with an echo over three times as strong as the direct signal, a shift of 15 or less can do it, along with noise or a change of gain in the refresh. That happened in 23 of 6,000 random trials, and in none of the same trials without the shift.

### For the owner to decide
These gaps are named in README.md or NOTES.md. Each was tried, and could hurt a user.
1. **An emergency call waits for an ordinary message that's half sent,** though the ticket says that it starts in the next block. Queued after the first block of a 10,000-byte message, it arrived 64 blocks later at qam64, and 172 at qam8. Behind 1 MB at qam8, it was 17,241. Nothing limits an ordinary message's size. A step down adds to the wait: behind 218 bytes, which fit in a block at qam256, it arrived in the fourth block at qam8.
2. **Two senders' messages can be joined, and delivered as a good one.** Two qam64 RefreshingSenders with N = 8 were given 308 bytes, of 1s and of 2s. The receiver heard the first up to the end of block 0, and the second from block 1, as it would after a switch to a standby that's in step. It delivered 308 bytes that begin with 1s and end with 2s. The `:damaged` came only at the next refresh, seven blocks later.
3. **A stretch of the stream that's played again is delivered again.** A cancellation, an emergency call, and then a repeat of the first refresh and block gave the cancellation, the call, four `:damaged`, and the cancellation again. `cabin` messages have no number to tell the repeat by.
4. **An urgent call passes an earlier ordinary cancellation,** which then arrives second. The ticket accepts this, and README.md warns of it.
5. **`max_message_size` has no limit by default,** so a message that never ends would be held until memory runs out. A receiver with the default held one of 40 MB. README.md didn't give the default, and now does.

### What else was tried, and held
- 15,000 random wires: mild, strong and late echoes, gains down to 0.0002, and loud ones. On the 12,084 that got a rate, both kinds of link delivered all of 20 blocks.
- 6,000 refreshing streams with urgent and ordinary messages and changes of rate, in which samples were cut, added, silenced or replaced by noise. No message was wrong, repeated, out of order or lost unreported. The receiver was back at the next whole refresh, and its events didn't depend on how the samples were pushed.
- 100,000 urgent messages behind a half-sent one of 10 MB and of 40 MB, taken a block at a time. The time grew in proportion to the size.
- Two million samples each of silence, a constant, full-scale noise, sparse ones, a tone and the burst's probe repeated. Nothing panicked, and no FollowingReceiver joined. The slowest was the probe, at 4 seconds.
- A `max_message_size` of 0 and of 1, the largest interval, and README.md's three examples from another package.

### What's called proved
README.md said more than the claims do about a wire that isn't clean, and is corrected.
- The claims about loss and damage are about the part that reads decoded blocks. A Receiver that was changed to drop failed blocks in silence, on any wire with loss or echoes, still passed `stet prove modem/receiver.stet`.
- `losses_are_reported` covers messages up to some point, so it promises a `:damaged` only before the next message that arrives.
- The checksum keeps apart the blocks of one sender, and not those of two (question 2).
