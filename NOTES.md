# Notes

## Open questions about the spec
- **What is "the measured noise margin"?** It's read here as the room between the signal-to-noise ratio that training measured and the ratio that a grid needs. The caller says how much room to leave, and the default is 3 dB.
- **How does the sender learn which grid was selected?** The spec has no return channel, so the caller carries the rate back. Both ends have to be given the same one.
- **Does "integer arithmetic" cover the simulated wire?** It's read as covering the modem. The wire stands for the physical world, and uses floats.
- **Should a click in the burst for `measure` lower the rate?** One in the burst's second half, where the noise is measured, counts as noise. So it gets a sparser grid or none, which is the safe side. Measure again if the ratio looks too low.

## Rules that must always hold
1. On a clean wire every message comes back exactly, once and in order, at every rate.
2. I get the densest grid that leaves the margin I asked for. If none does, I'm told so, and a noisier wire never gets a denser grid.
3. Path scores never overflow, and nothing that's heard on the wire crashes the receiver, however long it runs.
4. A message that the wire damaged isn't handed to me as a good one, and I'm told that something was lost.
5. Echoes that training measured don't damage messages, and the modem recovers by itself after a click, even one in the Sender's burst.
6. The search uses a fixed amount of memory.
7. The samples on the wire never change, so a car with a new build can talk to one with an old build.
8. If `measure` gives me a rate, a Receiver can train on the same wire and use it.

## Other rules
- A burst is noticed by any path that has more than an eighth of all the power heard. Strong echoes blur that share by a few points either way. If no path has that much, no burst is found.
- The direct signal is that path, or one up to 15 samples before it, whichever leaves the best signal-to-noise ratio. It needs about a sixth of the strength of its strongest echo. A path that comes before the direct signal counts as noise.
- A Receiver's limits are looser than those of `measure`: a ninth of the power, and an eighth of the strength. So its `line` may differ from the one that was measured.
- A click in a burst is left out when the burst is found and its echoes are measured. Damage that's much longer than 32 samples may not be, and even a short click can hide the burst if its strongest path has barely an eighth of the power. Then the burst is missed, or every block is `:damaged`, and both ends have to start again.
- An echo that's more than 15 samples late counts as noise. Past about 270 samples, the burst shows less and less of it, so the selected grid may be too dense.
- If a wire's gains add up to more than about 4.9, the receiver's samples can clip. Training only sees some of that, so blocks may be lost at the selected rate. A wire that doesn't amplify can't do this with echoes of up to 15 samples.
- A Receiver trains once, on the first burst that it hears, and doesn't follow later changes in the wire. So make it after the burst for `measure` has gone by. Until it hears a burst it reports nothing, and its `line` is none.
- A message that's over `max_message_size` is reported once, as soon as it passes the limit.
- An empty block that's damaged is reported too, since the receiver can't tell that it was empty.
- A margin may be negative, which selects a grid that will lose more blocks.
- A message may be empty.
