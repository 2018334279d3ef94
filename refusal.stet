import ./plan { Route }

// Why an end didn't seal, ask, reply or change its timing. The last five are about a frame that a
// sender was to reply to.
pub type Refusal =
  | clock_went_back
  | out_of_cycles
  | too_short
  | damaged
  | stray_message(Route)
  | stray_request(Route)
  | stray_reply(Route)

Refusal is Shown {
  fn text(self) -> Text {
    match self {
      :clock_went_back => "this end's cycle count went backward"
      :out_of_cycles => "the link count is past the last cycle"
      :too_short => "too short to hold its checks"
      :damaged => "damaged, or from a route that isn't in the plan"
      :stray_message(route) => "not for this end: it's a message on {route}"
      :stray_request(route) => "not for this end: it's a request on {route}"
      :stray_reply(route) => "not for this end: it's a reply on {route}"
    }
  }
}
