# Notes

## Open questions about the spec
None.

## Rules that must always hold
1. On a clean wire, heard from its first sample, I get every message exactly, once and in order, and no other event, at every rate.
2. I get the densest grid that leaves the margin I asked for. If none does, I'm told so, and a noisier wire never gets a denser grid.
3. Path scores never overflow, and nothing that's heard on the wire crashes the receiver, however long it runs.
4. A message that the wire damaged isn't handed to me as a good one, and I'm told that something was lost.
5. Echoes that training measured don't damage messages, and the modem recovers by itself after a click, even one in the Sender's burst.
6. The search uses a fixed amount of memory.
7. The samples on the wire never change, so a car with a new build can talk to one with an old build.
8. If `measure` gives me a rate, a Receiver can use it on the same wire, unless that clips or has very late echoes.
9. A Receiver that has no `line` never hears 2,048 samples in a row without telling me so.

## Other rules
- A burst is noticed by any path that has more than an eighth of all the power heard. Strong echoes blur that share by a few points either way. If no path has that much, no burst is found.
- The direct signal is that path, or one up to 15 samples before it, whichever leaves the best signal-to-noise ratio. It needs about a sixth of the strength of its strongest echo. A path that comes before the direct signal counts as noise.
- A Receiver's limits are looser than those of `measure`: a ninth of the power, and an eighth of the strength. So its `line` may differ from the one that was measured.
- A click in a burst is left out when the burst is found and its echoes are measured. Damage that's much longer than 32 samples may not be, and even a short click can hide the burst if its strongest path has barely an eighth of the power. Then `:no_link` keeps coming, or every block is `:damaged`, and both ends have to start again.
- An echo that's more than 15 samples late counts as noise.
- A wire that's outside the limits in README.md isn't refused. One that doesn't amplify can't be too loud, if its echoes are up to 15 samples late.
- A Receiver trains once, on the first burst that it hears, and doesn't follow later changes in the wire. So make it after the burst for `measure` has gone by.
- The sample that gives a Receiver its `line` never causes a `:no_link`. On a clean wire that's the burst's 528th. A burst that's partly heard when the event falls due is still trained on.
- Events come in the order of the samples that caused them, however those are cut into pushes.
- A message that's over `max_message_size` is reported once, as soon as it passes the limit.
- An empty block that's damaged is reported too, since the receiver can't tell that it was empty.
- A margin may be negative, which selects a grid that will lose more blocks.
- A message may be empty.
