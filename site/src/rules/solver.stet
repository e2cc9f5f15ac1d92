// Finds the fewest sorties that clear the runway. Par and the hints both come from here.
import ./airfield { Airfield }
import ./flocks { Flock }
import ./herding { plan_between }

// A plan is the flocks to flush, in order.
pub type Plan = List<Int>

pub fn after(field: Airfield, flock: Int) -> Airfield {
  require 0 <= flock < field.flocks.size
  claim identical(result.flocks, field.flocks)

  var next = field
  _ = next.flush(flock)
  next
}

pub spec fn is_plan(start: Airfield, plan: [Int]) -> Bool {
  every flock in plan { 0 <= flock < start.flocks.size }
}

pub spec fn played(start: Airfield, plan: [Int]) -> Airfield {
  require is_plan(start, plan)
  claim identical(result.flocks, start.flocks)

  if plan.is_empty() { return start }
  after(played(start, plan[..plan.size - 1]), plan[plan.size - 1])
}

pub spec fn clears(start: Airfield, plan: [Int]) -> Bool {
  is_plan(start, plan) and played(start, plan).is_clear()
}

// Whether the flocks could all rest off the runway at once.
pub spec fn has_room(flocks: [Flock]) -> Bool {
  any goal: Airfield { identical(goal.flocks, flocks) and goal.is_clear() }
}

// An arrangement of the flocks that the search has reached, and how it got there.
type Trail { field: Airfield, plan: Plan }

spec fn is_true_trail(start: Airfield, trail: Trail) -> Bool {
  is_plan(start, trail.plan) and identical(trail.field, played(start, trail.plan))
}

spec fn is_reached(trails: [Trail], field: Airfield, sorties: Int) -> Bool {
  any trail in trails { identical(trail.field, field) and trail.plan.size <= sorties }
}

spec fn is_explored(trails: [Trail], trail: Trail) -> Bool {
  not trail.field.is_clear() and every flock in 0..trail.field.flocks.size {
    is_reached(trails, after(trail.field, flock), trail.plan.size + 1)
  }
}

// Once all the trails of up to some length are explored, no plan of that length clears the runway.
proof fn no_shortcut(start: Airfield, trails: [Trail], plan: [Int]) {
  require is_plan(start, plan) and is_reached(trails, start, 0)
  require every trail in trails { trail.plan.size > plan.size or is_explored(trails, trail) }
  claim is_reached(trails, played(start, plan), plan.size)
  claim not clears(start, plan)

  if not plan.is_empty() { no_shortcut(start, trails, plan[..plan.size - 1]) }
}

// A breadth-first search. Its trails are in order of length, and `seen` has their ranks.
type Search { start: Airfield, trails: List<Trail>, seen: Set<List<Int>> }
  claim is_reached(@trails, @start, 0)
  claim every trail in @trails { is_true_trail(@start, trail) }
  claim every ranks in @seen {
    any trail in @trails { trail.field.ranks == ranks }
  }
  claim every j in 0..@trails.size {
    every i in 0..j { @trails[i].plan.size <= @trails[j].plan.size }
  }

// Keeps a trail, unless another already leads to the same arrangement.
fn Search.reach(edit self, take trail: Trail) {
  proved require is_true_trail(@start, trail)
  proved require every other in @trails { other.plan.size <= trail.plan.size }
  claim identical(@start, old @start)
  claim identical(@trails, old @trails) or identical(@trails, old @trails + [trail])
  claim is_reached(@trails, trail.field, trail.plan.size)

  if @seen.has(trail.field.ranks) { return }
  @seen.add(trail.field.ranks)
  @trails.push(trail)
}

// Tries each sortie that could come next.
fn Search.explore(edit self, trail: Trail) {
  proved require is_true_trail(@start, trail) and not trail.field.is_clear()
  proved require every other in @trails { other.plan.size <= trail.plan.size + 1 }
  claim identical(@start, old @start)
  claim old @trails.size <= @trails.size
    and every i in 0..old @trails.size { identical(@trails[i], (old @trails)[i]) }
  claim every other in @trails { other.plan.size <= trail.plan.size + 1 }
  claim is_explored(@trails, trail)

  for flock in 0..trail.field.flocks.size {
    @reach(Trail { field: after(trail.field, flock), plan: trail.plan + [flock] })
  }
}

// Gives a shortest plan that clears the runway, or none if no plan does.
pub fn solve(start: Airfield) -> Plan? {
  claim if result is some(best) { clears(start, best) }
  claim every plan: Plan {
    if clears(start, plan) { result is some(best) and best.size <= plan.size }
  }

  // There are no dead ends: if there's room for every flock, there's a way to get them there.
  claim (result is not none) == has_room(start.flocks)

  first = Trail { field: start, plan: [] }
  var search = Search { start, trails: [first], seen: Set.of([start.ranks]) }
  var explored = 0
  while explored < search.trails.size and not search.trails[explored].field.is_clear() {
    // The trails that are waiting are at most one sortie longer, which keeps them in order.
    invariant explored == search.trails.size
      or every trail in search.trails { trail.plan.size <= search.trails[explored].plan.size + 1 }
    invariant every i in 0..explored { is_explored(search.trails, search.trails[i]) }

    search.explore(copy search.trails[explored])
    explored += 1
  }

  trails = search.trails
  prove every plan: Plan {
    if clears(start, plan) {
      explored < trails.size and trails[explored].plan.size <= plan.size
    }
  } by {
    if explored == trails.size or plan.size < trails[explored].plan.size {
      no_shortcut(start, trails, plan)
    }
  }

  prove every goal: Airfield {
    if identical(goal.flocks, start.flocks) and goal.is_clear() { explored < trails.size }
  } by {
    if explored == trails.size { no_shortcut(start, trails, plan_between(start, goal)) }
  }

  trails.get(explored)?.plan
}
