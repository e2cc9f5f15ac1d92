// A proof about the par of the dull morning that each date's starts from. None of this runs.
import ./airfield { Airfield }
import ./flocks { home_rank }
import ./puzzle { Puzzle }
import ./solver { after, clears, is_plan, played }

const refuge_rank = 1

// Whether every flock is at home on the runway, and lists only that and a refuge of its own.
pub spec fn is_dull(field: Airfield) -> Bool {
  every i in 0..field.flocks.size {
    favorites = field.flocks[i].favorites
    field.ranks[i] == home_rank
      and favorites.size == 2
      and favorites[home_rank].is_runway()
      and not favorites[refuge_rank].is_runway()
  }
    and every i in 0..field.flocks.size {
      every j in 0..field.flocks.size {
        i == j or field.flocks[i].favorites[refuge_rank] != field.flocks[j].favorites[refuge_rank]
      }
    }
}

// One sortie at each flock is enough, and none of the first three can be left out.
pub proof fn has_fair_par(puzzle: Puzzle) {
  require is_dull(puzzle.start) and puzzle.start.flocks.size >= 3
  claim 3 <= puzzle.par() <= puzzle.start.flocks.size

  prove clears(puzzle.start, one_by_one(puzzle.start, puzzle.start.flocks.size))
  prove every flock in 0..3 { puzzle.solution.has(flock) } by {
    stays_home(puzzle.start, puzzle.solution, flock)
  }
}

// A plan that flushes each of the first `count` flocks to its refuge.
spec fn one_by_one(start: Airfield, count: Int) -> [Int] {
  require is_dull(start) and 0 <= count <= start.flocks.size
  claim result.size == count and is_plan(start, result)
  claim every i in 0..start.flocks.size {
    played(start, result).ranks[i] == if i < count { refuge_rank } else { home_rank }
  }

  if count == 0 { return [] }
  plan = one_by_one(start, count - 1)
  proof moves_alone(played(start, plan), count - 1, refuge_rank)
  prove identical(played(start, plan + [count - 1]), after(played(start, plan), count - 1))
  plan + [count - 1]
}

// If no other flock is at the next place on its list, a flock goes there, and disturbs nobody.
proof fn moves_alone(field: Airfield, flock: Int, next: Int) {
  require 0 <= flock < field.flocks.size
  require next == field.ranks[flock] + 1 and next < field.flocks[flock].favorites.size
  require every i in 0..field.flocks.size {
    i == flock or field.place_of(i) != field.flocks[flock].favorites[next]
  }

  claim after(field, flock).ranks[flock] == next
  claim every i in 0..field.flocks.size {
    i == flock or after(field, flock).ranks[i] == field.ranks[i]
  }
}

// Only the falcon can move a flock from its home.
proof fn stays_home(start: Airfield, plan: [Int], flock: Int) {
  require is_plan(start, plan) and 0 <= flock < start.flocks.size
  require start.ranks[flock] == home_rank
  claim plan.has(flock) or played(start, plan).ranks[flock] == home_rank

  if not plan.is_empty() { stays_home(start, plan[..plan.size - 1], flock) }
}
