import ./tests/fixtures { east, west }
import ./tests/plain { plain_frame }

// Each other receiver has exactly one sender that clashes with a given route.
fn clashing_with(route: Route, receiver: u32) -> Route {
  sender = residue_of(route).signature() ^ Residue.of_route(0, receiver).signature()
  Route { sender, receiver }
}

test "a plan has just the routes that it was given" {
  plan = Plan.new([west, east])
  expect plan.has(west)
  expect not plan.has(Route { sender: 1, receiver: 11 })
  expect not plan.has(clashing_with(west, 2))
  expect not Plan.new([]).has(west)
}

test "two cabinets with one number are refused" {
  expect Plan.new([west, east, west]) fails :listed_twice(Route { sender: 11, receiver: 1 })
}

test "routes that would put the same bytes on the wire are refused" (
  route: Route,
  receiver: u32,
  payload: List<u8>,
  cycle: u32,
) {
  if receiver == route.receiver { return }
  other = clashing_with(route, receiver)
  other_cycle = cycle ^ try residue_of(other).cycle_on(residue_of(route))
  expect plain_frame(payload, cycle, route.sender, route.receiver)
    == plain_frame(payload, other_cycle, other.sender, other.receiver)

  expect Plan.new([route, other]) fails :confusable(first, second)
    and first == route
    and second == other
}

test "a network of 100 stations that all talk to each other is accepted" {
  routes = List.filled_by(10_000, n => Route { sender: u32(n / 100), receiver: u32(n % 100) })
  plan = Plan.new(routes)
  expect routes.all(route => plan.has(route))
}

test "a refusal's text names the routes at fault" {
  expect Plan.new([west, west]) fails twice and "{twice}" == "route 11 to 1 is listed twice"

  other = clashing_with(west, 2)
  expect Plan.new([west, east, other]) fails clash
    and "{clash}"
      == "route 11 to 1 could be confused with route {other.sender} to 2: renumber a station"
}
