// Chooses which sizes to try, in order, so that the expected waste is as low as it can be.
//
// A job tries each rung of a ladder until one is large enough. That rung wastes its headroom, and
// each rung before it wastes the cost of a failure.

import ./amount { Amount }

must only panic explicitly

// A size that could be a rung. `risk` is the chance that the job needs more than it.
pub data Candidate { size: Amount, risk: F64, failure_cost: F64 }

// A way to carry on: try the candidate at `position`, and follow the best ladder from there.
//
// Headroom is the grant less the need, and the need is the same on every ladder, so a route's cost
// counts the whole grant. If a share `waiting` of jobs takes the route, it then costs
// `waiting * size + offset`, which is a straight line.
data Route { position: Int, size: Amount, offset: F64 }

fn Route.cost(self, waiting: F64) -> F64 { waiting * F64(@size) + @offset }

// Returns the positions of the candidates that make the cheapest ladder. It ends at the last
// candidate, so that a job is never given up on while a larger size remains.
//
// Sizes must rise and risks must not. `waiting` is the chance that the job needs any of these
// candidates, which is less than 1 for a retry. The time is linear in the number of candidates.
pub fn cheapest(candidates: [Candidate], waiting: F64) -> List<Int> {
  require candidates.size > 0
  claim terminates
  claim result.size > 0 and result[result.size - 1] == candidates.size - 1
  claim every position in result { 0 <= position < candidates.size }
  claim every i in 1..result.size { result[i - 1] < result[i] }

  last = candidates.size - 1
  var routes = Deque<Route>(), next = List.filled(last, last)
  add_route(edit routes, route_from(candidates[last], last, 0.0))
  for position in reverse 0..last {
    invariant routes.size > 0 and next.size == last
    invariant every route in routes { position <= route.position <= last }
    invariant every i in 0..last { i < next[i] <= last }

    // A size that fits no more jobs than the one below it is never worth trying. If failing is
    // free, its cost ties with skipping it, and rounding mustn't decide that.
    candidate = candidates[position]
    risk_below = if position == 0 { waiting } else { candidates[position - 1].risk }
    if candidate.risk >= risk_below { continue }

    onward = best_route(edit routes, candidate.risk)
    next[position] = onward.position
    add_route(edit routes, route_from(candidate, position, onward.cost(candidate.risk)))
  }

  var at = best_route(edit routes, waiting).position
  var rungs: List<Int> = [at]
  while at < last {
    decreases last - at

    at = next[at]
    rungs.push(at)
  }

  rungs
}

fn route_from(candidate: Candidate, position: Int, later_cost: F64) -> Route {
  offset = candidate.risk * (candidate.failure_cost - F64(candidate.size)) + later_cost
  Route { position, size: candidate.size, offset }
}

// Returns the cheapest route, and on a tie the larger size, which fails less often. `waiting` only
// grows from call to call, so a route that a smaller size has overtaken is dropped for good.
fn best_route(edit routes: Deque<Route>, waiting: F64) -> Route {
  require routes.size > 0

  while routes.size > 1 and waiting > break_even(routes[0], routes[1]) {
    decreases routes.size

    _ = routes.pop_front()
  }

  routes[0]
}

// Adds a route whose size is the smallest so far, and drops those that can no longer be cheapest.
fn add_route(edit routes: Deque<Route>, route: Route) {
  while routes.size > 1 {
    decreases routes.size

    newest = routes[routes.size - 1]
    if break_even(routes[routes.size - 2], newest) < break_even(newest, route) { break }
    _ = routes.pop_back()
  }

  routes.push_back(route)
}

// Returns the share of waiting jobs above which the smaller size is the cheaper route.
fn break_even(larger: Route, smaller: Route) -> F64 {
  (smaller.offset - larger.offset) / F64(larger.size - smaller.size)
}
