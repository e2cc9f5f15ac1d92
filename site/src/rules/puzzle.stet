// An airfield to clear, and how a clearance is scored.
import ./airfield { Airfield }
import ./solver { Plan, clears, has_room }

pub type Puzzle { pub readonly start: Airfield, pub readonly solution: Plan }
  // Par can always be made, and can never be beaten.
  claim clears(@start, @solution)
  claim every plan: Plan {
    if clears(@start, plan) { @solution.size <= plan.size }
  }

// Gives none if the runway can't be cleared.
pub fn Puzzle.of(take start: Airfield) -> Puzzle? {
  claim (result is not none) == has_room(start.flocks)
  claim if result is some(puzzle) { identical(puzzle.start, start) }

  solution = try solver.solve(start)
  Puzzle { start, solution }
}

pub fn Puzzle.par(self) -> Int { @solution.size }

pub const max_feathers = 3

pub type FeatherCount = Int where 0 <= it <= max_feathers

pub fn Puzzle.feathers(self, sorties: Int) -> FeatherCount {
  if sorties <= @par() { max_feathers } else if sorties <= @par() + 2 { 2 } else { 1 }
}
