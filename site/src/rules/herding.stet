// A proof that the falcon can take the flocks from any arrangement to any other. None of this runs.
//
// First send every flock home, where nothing can bump it. Then walk each one down its list to its
// goal, largest first, so that none disturbs a flock that's already there.
import ./airfield { Airfield }
import ./flocks { home_rank, max_gulls }
import ./solver { after, is_plan, played }

pub spec fn plan_between(start: Airfield, goal: Airfield) -> [Int] {
  require identical(goal.flocks, start.flocks)
  claim is_plan(start, result) and identical(played(start, result), goal)

  settle(start, send_home(start, start.flocks.size), goal, max_gulls, 0)
}

// Whether no flock that's as large as this one holds the place at that rank on its list.
spec fn is_open(field: Airfield, flock: Int, rank: Int) -> Bool {
  0 <= flock < field.flocks.size
    and 0 <= rank < field.flocks[flock].favorites.size
    and every other in 0..field.flocks.size {
      other == flock
        or field.flocks[other].size < field.flocks[flock].size
        or field.flocks[other].favorites[field.ranks[other]] != field.flocks[flock].favorites[rank]
    }
}

// Whether each other flock stayed put, if it was at home or is as large as this one.
spec fn spares_others(was: Airfield, now: Airfield, flock: Int) -> Bool {
  every other in 0..was.flocks.size {
    other == flock
      or now.ranks[other] == was.ranks[other]
      or (was.ranks[other] != home_rank and was.flocks[other].size < was.flocks[flock].size)
  }
}

// How far a flock has to go down its list, and round by home, to come to a rank.
spec fn distance(field: Airfield, flock: Int, rank: Int) -> Int {
  ahead = rank - field.ranks[flock]
  if ahead >= 0 { ahead } else { ahead + field.flocks[flock].favorites.size }
}

// A flushed flock never flies past a place that's open to it.
proof fn comes_closer(field: Airfield, flock: Int, rank: Int) {
  require is_open(field, flock, rank) and field.ranks[flock] != rank
  claim 0 <= distance(after(field, flock), flock, rank) < distance(field, flock, rank)
  claim spares_others(field, after(field, flock), flock)
  claim is_open(after(field, flock), flock, rank)
}

// Adds sorties at one flock to a plan, until that flock has come to a rank.
spec fn walk(start: Airfield, plan: [Int], flock: Int, rank: Int) -> [Int] {
  require is_plan(start, plan) and is_open(played(start, plan), flock, rank)
  decreases distance(played(start, plan), flock, rank)
  claim is_plan(start, result) and played(start, result).ranks[flock] == rank
  claim spares_others(played(start, plan), played(start, result), flock)

  field = played(start, plan)
  if field.ranks[flock] == rank { return plan }
  proof comes_closer(field, flock, rank)
  prove identical(played(start, plan + [flock]), after(field, flock))
  walk(start, plan + [flock], flock, rank)
}

// A plan that leaves the first `count` flocks at home.
spec fn send_home(start: Airfield, count: Int) -> [Int] {
  require 0 <= count <= start.flocks.size
  claim is_plan(start, result)
  claim every flock in 0..count { played(start, result).ranks[flock] == home_rank }

  if count == 0 { return [] }
  walk(start, send_home(start, count - 1), count - 1, home_rank)
}

// Whether the flocks that have had their turn are at the goal, and the rest are at home. The turns
// have come down to flocks of `size`, and among those to flock `next`.
spec fn is_settled(field: Airfield, goal: Airfield, size: Int, next: Int) -> Bool {
  identical(field.flocks, goal.flocks) and every flock in 0..goal.flocks.size {
    had_turn = goal.flocks[flock].size > size or (goal.flocks[flock].size == size and flock < next)
    field.ranks[flock] == if had_turn { goal.ranks[flock] } else { home_rank }
  }
}

// Adds the turns that are left to a plan.
spec fn settle(start: Airfield, plan: [Int], goal: Airfield, size: Int, next: Int) -> [Int] {
  require 0 <= size and 0 <= next <= goal.flocks.size
  require is_plan(start, plan) and is_settled(played(start, plan), goal, size, next)
  decreases (size, goal.flocks.size - next)
  claim is_plan(start, result) and identical(played(start, result), goal)

  if size == 0 { return plan }
  if next == goal.flocks.size { return settle(start, plan, goal, size - 1, 0) }
  if goal.flocks[next].size != size { return settle(start, plan, goal, size, next + 1) }
  settle(start, walk(start, plan, next, goal.ranks[next]), goal, size, next + 1)
}
