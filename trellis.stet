// A trellis-coded modem for an echoing wire.
//
// Send a `training_burst`, `measure` it at the far end, and ask that Line for its `best_rate`. Then
// give the rate to a Sender and a Receiver, and carry the samples from one to the other.
//
// For a link that mends itself, use a RefreshingSender and a FollowingReceiver instead.
// Either sender's `send_urgent` lets a message jump the queue.

pub module

// Nothing that's heard on the wire may crash the modem, so every index and sum has to be proved.
must not panic

import ./modem/burst
import ./modem/decibels
import ./modem/following
import ./modem/framing
import ./modem/grid
import ./modem/receiver
import ./modem/refresh
import ./modem/refreshing
import ./modem/selection
import ./modem/sender
import ./modem/signal
import ./modem/training

pub type Sample = signal.Sample
pub type Rate = grid.Rate
pub type Decibels = decibels.Decibels
pub type Line = training.Line
pub type Sender = sender.Sender
pub type BlockCount = sender.BlockCount
pub type Receiver = receiver.Receiver
pub type RefreshingSender = refreshing.RefreshingSender
pub type FollowingReceiver = following.FollowingReceiver
pub type Interval = refresh.Interval
pub type Event = framing.Event

// Returns the samples to send so that the far end can `measure` the wire.
pub fn training_burst() -> List<Sample> { copy burst.samples[..] }

// Measures a wire by the first whole training burst in these samples, or returns none if they hold
// none. Send 300 silent samples after the burst and include those, so that every path can finish.
pub fn measure(heard: [Sample]) -> Line? { training.measure(heard) }

// Returns the signal-to-noise ratio at which a rate loses fewer than one block in 1,000.
pub fn required_snr(rate: Rate) -> Decibels { selection.required_snr(rate) }
