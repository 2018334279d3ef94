// Guards messages on a narrow link. The sender, the receiver and the cycle number are folded into
// two CRCs and never sent, and the receiver works out from a mismatch what went wrong.

pub module

import ./plan

pub type Route = plan.Route
pub type Plan = plan.Plan
pub type BadPlan = plan.BadPlan
pub type NotInPlan = plan.NotInPlan
