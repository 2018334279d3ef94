// The routes of a network, checked to be distinguishable from each other.
import ./checks { Residue }

// One direction of a link between two stations.
pub data Route { sender: u32, receiver: u32 }

Route is Shown {
  fn text(self) -> Text { "route {@sender} to {@receiver}" }
}

// Returns the precomputed remainder that stands for this route in the checks.
pub fn residue_of(route: Route) -> Residue { Residue.of_route(route.sender, route.receiver) }

pub type BadPlan = listed_twice(Route) | confusable(Route, Route)

BadPlan is Shown {
  fn text(self) -> Text {
    match self {
      :listed_twice(route) => "{route} is listed twice"
      :confusable(first, second) => "{first} could be confused with {second}: renumber a station"
    }
  }
}

pub data NotInPlan { route: Route }

NotInPlan is Shown {
  fn text(self) -> Text { "{@route} isn't in the plan" }
}

// Copies of a plan share its table, so each receiver can keep one.
pub type Plan { by_signature: Frozen<Map<u32, Route>> }
  claim every signature, route in @by_signature.value { residue_of(route).signature() == signature }

// Refuses the routes if two could be confused at any two cycles. Looking only within the receive
// window would let an old message on one route pass as a fresh one on the other.
pub fn Plan.new(routes: [Route]) -> Plan fails BadPlan {
  claim succeeds == every i in 0..routes.size {
    every j in 0..i {
      residue_of(routes[i]).signature() != residue_of(routes[j]).signature()
    }
  }

  claim if succeeds {
    every route: Route { result.has(route) == routes.has(route) }
  }

  // A refusal names routes that are really at fault.
  claim if fails :listed_twice(route) {
    any i in 0..routes.size { routes[i] == route and routes[..i].has(route) }
  }

  claim if fails :confusable(a, b) {
    a != b
      and routes.has(a)
      and routes.has(b)
      and residue_of(a).signature() == residue_of(b).signature()
  }

  var by_signature = Map<u32, Route>()
  for at, route in routes {
    invariant every key, listed in by_signature {
      routes[..at].has(listed) and residue_of(listed).signature() == key
    }

    invariant every i in 0..at {
      by_signature.get(residue_of(routes[i]).signature()) == some(routes[i])
    }

    invariant every i in 0..at {
      every j in 0..i { routes[i] != routes[j] }
    }

    signature = residue_of(route).signature()
    if by_signature.get(signature) is some(earlier) {
      fail if earlier == route {
        BadPlan.listed_twice(route)
      } else {
        BadPlan.confusable(earlier, route)
      }
    }

    by_signature[signature] = route
  }

  Plan { by_signature: Frozen.of(by_signature) }
}

pub fn Plan.has(self, route: Route) -> Bool { @route_that_left(residue_of(route)) == route }

// Returns the route whose frames leave this residue in some cycle.
internal fn Plan.route_that_left(self, residue: Residue) -> Route? {
  @by_signature.value.get(residue.signature())
}

// Whatever a frame holds, its checks fit at most one of a plan's routes, in any cycle.
pub proof fn no_frame_fits_two_routes(plan: Plan, a: Route, b: Route, left: Residue) {
  require plan.has(a), plan.has(b), a != b

  claim left.cycle_on(residue_of(a)) is none or left.cycle_on(residue_of(b)) is none
}
