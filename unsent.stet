// Guards messages on a narrow link. The sender, the receiver, the cycle number and the size are
// folded into two CRCs and never sent, and the receiver works out from a mismatch what went wrong.

pub module

// Nothing that arrives on the wire can crash a station.
must only panic explicitly

import ./plan
import ./receiver
import ./refusal
import ./saved
import ./sender

pub type Route = plan.Route
pub type Plan = plan.Plan
pub type BadPlan = plan.BadPlan
pub type NotInPlan = plan.NotInPlan

pub type Saved = saved.Saved
pub type Refusal = refusal.Refusal

pub type Sender = sender.Sender
pub type CycleUsed = sender.CycleUsed

pub type Receiver = receiver.Receiver
pub type SteppedReceiver = receiver.SteppedReceiver
pub type NoExchange = receiver.NoExchange
pub type Timing = receiver.Timing
pub type Delivery = receiver.Delivery
pub type Rejection = receiver.Rejection
pub type State = receiver.State
