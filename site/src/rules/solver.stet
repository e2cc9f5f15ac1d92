// Finds the fewest sorties that clear the runway. Par and the hints both come from here.
import ./airfield { Airfield }
import ./flocks { Flock }
import ./herding { plan_between }

// A plan is the flocks to flush, in order.
pub type Plan = List<Int>

pub fn after(field: Airfield, flock: Int) -> Airfield {
  require 0 <= flock < field.flocks.size
  claim identical(result.flocks, field.flocks)

  var next = field
  _ = next.flush(flock)
  next
}

pub spec fn is_plan(start: Airfield, plan: [Int]) -> Bool {
  every flock in plan { 0 <= flock < start.flocks.size }
}

pub spec fn played(start: Airfield, plan: [Int]) -> Airfield {
  require is_plan(start, plan)
  claim identical(result.flocks, start.flocks)

  if plan.is_empty() { return start }
  after(played(start, plan[..plan.size - 1]), plan[plan.size - 1])
}

pub spec fn clears(start: Airfield, plan: [Int]) -> Bool {
  is_plan(start, plan) and played(start, plan).is_clear()
}

// Whether the flocks could all rest off the runway at once.
pub spec fn has_room(flocks: [Flock]) -> Bool {
  any goal: Airfield { identical(goal.flocks, flocks) and goal.is_clear() }
}

// An arrangement of the flocks that the search has reached, and how it got there.
type Route { field: Airfield, plan: Plan }

spec fn is_true_route(start: Airfield, route: Route) -> Bool {
  is_plan(start, route.plan) and identical(route.field, played(start, route.plan))
}

spec fn is_reached(routes: [Route], field: Airfield, sorties: Int) -> Bool {
  any route in routes { identical(route.field, field) and route.plan.size <= sorties }
}

spec fn is_explored(routes: [Route], route: Route) -> Bool {
  not route.field.is_clear() and every flock in 0..route.field.flocks.size {
    is_reached(routes, after(route.field, flock), route.plan.size + 1)
  }
}

// Once all the routes of up to some length are explored, no plan of that length clears the runway.
proof fn no_shortcut(start: Airfield, routes: [Route], plan: [Int]) {
  require is_plan(start, plan) and is_reached(routes, start, 0)
  require every route in routes { route.plan.size > plan.size or is_explored(routes, route) }
  claim is_reached(routes, played(start, plan), plan.size)
  claim not clears(start, plan)

  if not plan.is_empty() { no_shortcut(start, routes, plan[..plan.size - 1]) }
}

// A breadth-first search. Its routes are in order of length, and `seen` has their ranks.
type Search { start: Airfield, routes: List<Route>, seen: Set<List<Int>> }
  claim is_reached(@routes, @start, 0)
  claim every route in @routes { is_true_route(@start, route) }
  claim every ranks in @seen {
    any route in @routes { route.field.ranks == ranks }
  }
  claim every j in 0..@routes.size {
    every i in 0..j { @routes[i].plan.size <= @routes[j].plan.size }
  }

// Keeps a route, unless another already leads to the same arrangement.
fn Search.reach(edit self, take route: Route) {
  proved require is_true_route(@start, route)
  proved require every other in @routes { other.plan.size <= route.plan.size }
  claim identical(@start, old @start)
  claim identical(@routes, old @routes) or identical(@routes, old @routes + [route])
  claim is_reached(@routes, route.field, route.plan.size)

  if @seen.has(route.field.ranks) { return }
  @seen.add(route.field.ranks)
  @routes.push(route)
}

// Tries each sortie that could come next.
fn Search.explore(edit self, route: Route) {
  proved require is_true_route(@start, route) and not route.field.is_clear()
  proved require every other in @routes { other.plan.size <= route.plan.size + 1 }
  claim identical(@start, old @start)
  claim old @routes.size <= @routes.size
    and every i in 0..old @routes.size { identical(@routes[i], (old @routes)[i]) }
  claim every other in @routes { other.plan.size <= route.plan.size + 1 }
  claim is_explored(@routes, route)

  for flock in 0..route.field.flocks.size {
    @reach(Route { field: after(route.field, flock), plan: route.plan + [flock] })
  }
}

// Gives a shortest plan that clears the runway, or none if no plan does.
pub fn solve(start: Airfield) -> Plan? {
  claim if result is some(best) { clears(start, best) }
  claim every plan: Plan {
    if clears(start, plan) { result is some(best) and best.size <= plan.size }
  }

  // There are no dead ends: if there's room for every flock, there's a way to get them there.
  claim (result is not none) == has_room(start.flocks)

  first = Route { field: start, plan: [] }
  var search = Search { start, routes: [first], seen: Set.of([start.ranks]) }
  var explored = 0
  while explored < search.routes.size and not search.routes[explored].field.is_clear() {
    // The routes that are waiting are at most one sortie longer, which keeps them in order.
    invariant explored == search.routes.size
      or every route in search.routes { route.plan.size <= search.routes[explored].plan.size + 1 }
    invariant every i in 0..explored { is_explored(search.routes, search.routes[i]) }

    search.explore(copy search.routes[explored])
    explored += 1
  }

  routes = search.routes
  prove every plan: Plan {
    if clears(start, plan) {
      explored < routes.size and routes[explored].plan.size <= plan.size
    }
  } by {
    if explored == routes.size or plan.size < routes[explored].plan.size {
      no_shortcut(start, routes, plan)
    }
  }

  prove every goal: Airfield {
    if identical(goal.flocks, start.flocks) and goal.is_clear() { explored < routes.size }
  } by {
    if explored == routes.size { no_shortcut(start, routes, plan_between(start, goal)) }
  }

  routes.get(explored)?.plan
}
