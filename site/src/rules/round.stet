// One attempt at a puzzle.
import ./airfield { Airfield, Hop }
import ./solver

// There's a chain of hops for each sortie that has been flown.
pub type Round { pub readonly field: Airfield, pub readonly chains: List<List<Hop>> }

pub fn Round.new(take start: Airfield) -> Round { Round { field: start, chains: [] } }

pub fn Round.sorties(self) -> Int { @chains.size }

pub fn Round.last_chain(self) -> List<Hop> { @chains.last() else [] }

// Once the runway is clear, the falcon stays on the glove.
pub fn Round.fly(edit self, flock: Int) {
  require 0 <= flock < @field.flocks.size
  claim if old @field.is_clear() {
    identical(self, old self)
  } else {
    @sorties() == old @sorties() + 1 and identical(@field, solver.after(old @field, flock))
  }

  if not @field.is_clear() { @chains.push(@field.flush(flock)) }
}
