import ./tests/fixtures { east }

fn text_of(refusal: Refusal) -> Text { "{refusal}" }

test text_of {
  :clock_went_back     => "this end's cycle count went backward"
  :out_of_cycles       => "the link count is past the last cycle"
  :too_short           => "too short to hold its checks"
  :damaged             => "damaged, or from a route that isn't in the plan"
  :stray_message(east) => "not for this end: it's a message on route 12 to 1"
  :stray_request(east) => "not for this end: it's a request on route 12 to 1"
  :stray_reply(east)   => "not for this end: it's a reply on route 12 to 1"
}
