# Notes

## Open questions about the spec
None.

## Rules that must always hold
1. **A clean wire.** If it's heard from its first sample, I get every message exactly, once and in the order of rule 11, and no other event. That holds at every rate, and with refreshes at every interval and through any changes of rate.
2. **The grid.** I get the densest one that leaves the margin I asked for, and a Receiver can use it on the same wire, unless that's outside the limits in README.md. If none leaves the margin, I'm told so, and a lower ratio never gets a denser grid. Near a limit, two measurements may select different grids, so long as both work. Paths up to 270 samples apart count in the measurement, whichever comes first. A wire with a strong path, and a weaker one up to 15 samples before it, gets a grid if it's quiet, which means that its noise is at least 35 dB below the strong path.
3. **Long runs.** Path scores never overflow, and nothing that's heard on the wire crashes a receiver. The search uses a fixed amount of memory, and a FollowingReceiver keeps a bounded number of samples, whatever the interval.
4. **Damage.** As far as a checksum can tell, a damaged message isn't handed to me as a good one, and I'm told that something was lost. Whatever samples of one RefreshingSender's stream are lost or damaged, and whatever noise comes between them, a FollowingReceiver gives me only whole messages that it sent, in the order of rule 11 and none twice. If one is missing, I'm told before the next arrives.
5. **Gaps.** Once a receiver has read two untouched blocks in a row from beyond a gap, damage to one block gets nothing delivered. If it was damage that looked like a gap, that costs at most one more block, which is reported.
6. **Echoes and clicks.** Echoes that training measured don't damage messages, and the modem recovers by itself after a click, even one in the Sender's burst.
7. **Old builds.** The samples on the wire never change, with refreshes or without, so a car with a new build can talk to one with an old build.
8. **No link.** A receiver that has no `line` never hears 2,048 samples in a row without telling me so.
9. **Refreshes.** A FollowingReceiver is back in step at the first undamaged one, and one gets through on any wire that's good enough for qam8, even with one-sample clicks of any loudness that are 400 or more samples apart. Once the receiver has joined, damage that falls only within a refresh costs nothing and isn't reported, if it leaves the samples in their places and the wire and the rate haven't changed. Samples that are lost or added there are a slip, even if two slips cancel, and may cost the blocks up to the next refresh.
10. **False refreshes.** The burst for `measure` and a plain Sender's stream are never taken for a refresh. Nor is a message's content, unless it was crafted for a wire with a strong echo. The next real refresh then puts the receiver right.
11. **Order.** Messages arrive in the order that I queued them, except that an urgent one passes every ordinary one that hasn't begun to go out. So an ordinary message never arrives before an urgent one that was queued earlier, and two of the same kind never swap. An urgent message starts in the next block, unless it's behind an earlier urgent one or a message that's half sent, which it never interrupts. No ordinary message is dropped for it.
12. **Queuing.** Queuing a message of either kind stays quick, however many are waiting.

## Other rules
**Measuring and training**
- A burst is noticed by any path that has more than an eighth of all the power heard. Strong echoes blur that share by a few points either way.
- The direct signal is that path, or one up to 15 samples before it, whichever leaves the best signal-to-noise ratio. Its strongest echo can be about 7.5 times as strong. A path that comes before the direct signal counts as noise.
- A receiver's limits are looser than those of `measure`: a ninth of the power, and an echo 8 times as strong. So its `line` may differ from the one that was measured.
- A click in a burst is left out when the burst is found and its echoes are measured.
- `measure` also counts the noise in up to 272 samples after the burst. It leaves out one-sample clicks there, and stops at anything that has half the direct signal's power.
- A wire that's outside the limits in README.md isn't refused. One that doesn't amplify can't be too loud, if its echoes are up to 15 samples late.
- A margin may be negative, which selects a grid that will lose more blocks.

**Messages and events**
- A message is half sent once `transmit` has returned a block with any of it, even one byte.
- Events come in the order of the samples that caused them, however those are cut into pushes.
- The sample that gives a receiver its `line` never causes a `:no_link`. On a clean wire that's a burst's 528th for a plain Receiver, and a refresh's 849th for a FollowingReceiver. A burst that's partly heard when the event falls due is still trained on.
- A message that's over `max_message_size` is reported once, as soon as it passes the limit.
- An empty block that's damaged is reported too, since the receiver can't tell that it was empty. So once a receiver has its `line`, a dead wire shows as one `:damaged` for each block that was due.
- After a gap, a plain Receiver reports every later block as `:damaged`.

**Refreshes**
- A refresh goes out with the block that follows it, and doesn't count toward `max_blocks`. A rate that's asked for before the first `transmit` takes effect at the first refresh.
- A refresh with a dropout in it isn't taken, since that's how a message's imitation of one is told apart.
- A FollowingReceiver takes its `rate` and `line` even from a distorted refresh, but goes on decoding with an older measurement for as long as that works.
- The `:damaged` for a late start, missed blocks or a new sender comes when the refresh is taken, even if no message was lost.
- A new sender goes unreported only if it's first heard at the very block number that the old one had reached. A refresh there still shows the change, unless the interval is the same, and either the blocks so far were the same or one has failed since the last refresh.
- `measure` and a plain Receiver take a refresh's burst for an ordinary one. A plain Receiver can't follow the stream after it.
