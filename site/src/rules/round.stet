// One attempt at a puzzle. The page draws the flocks from this, so its claims bind every handler.
import ./airfield { Airfield, Hop }
import ./puzzle { FeatherCount, Puzzle }
import ./solver { Plan, after, clears, is_plan, played }

// `flown` has the flock that each sortie flushed, and `chains` has the hops that followed.
pub type Round {
  pub readonly challenge: Puzzle,
  pub readonly flown: Plan,
  pub readonly chains: List<List<Hop>>,
  pub readonly field: Airfield,
}
  // The flocks are where those sorties left them, and nothing else has moved them.
  claim is_plan(@challenge.start, @flown) and identical(@field, played(@challenge.start, @flown))
  claim @chains.size == @flown.size and every i in 0..@flown.size {
    @chains[i] == chain_from(played(@challenge.start, @flown[..i]), @flown[i])
  }
  claim is_each_needed(@challenge.start, @flown)
  claim every method {
    identical(@challenge, old @challenge) and is_one_step(old @flown, @flown)
  }

// Whether no sortie was flown once the runway was clear.
spec fn is_each_needed(start: Airfield, plan: [Int]) -> Bool {
  every i in 0..plan.size { not clears(start, plan[..i]) }
}

// Whether the sorties can be flown, and never clear the runway.
pub spec fn is_unfinished(start: Airfield, plan: [Int]) -> Bool {
  is_plan(start, plan) and is_each_needed(start, plan) and not clears(start, plan)
}

// Whether the sorties are as they were, or have changed by one more, an Undo or a Restart.
spec fn is_one_step(was: [Int], now: [Int]) -> Bool {
  now == was
    or now.is_empty()
    or was == now[..now.size - 1]
    or (not was.is_empty() and now == was[..was.size - 1])
}

fn chain_from(field: Airfield, flock: Int) -> List<Hop> {
  require 0 <= flock < field.flocks.size

  var next = copy field
  next.flush(flock)
}

pub fn Round.new(challenge: Puzzle) -> Round {
  claim identical(result.challenge, challenge) and result.flown.is_empty()

  Round { challenge, flown: [], chains: [], field: challenge.start }
}

// The sorties to keep for the next visit. A cleared puzzle opens fresh, so it has none.
pub fn Round.to_keep(self) -> Plan {
  if @field.is_clear() { [] } else { @flown }
}

// Flies the kept sorties again. If they can't be flown, or clear the runway, it starts afresh.
pub fn Round.pick_up(challenge: Puzzle, kept: [Int]) -> Round {
  spec start = challenge.start
  claim identical(result.challenge, challenge)
  claim if is_unfinished(start, kept) { result.flown == kept } else { result.flown.is_empty() }

  // Whatever was kept, opening a puzzle earns nothing.
  claim start.is_clear() or result.feathers() == 0
  claim never panics

  var attempt = Round(challenge)
  for i, flock in kept {
    invariant identical(attempt.challenge, challenge) and attempt.flown == kept[..i]

    if not 0 <= flock < challenge.start.flocks.size or attempt.field.is_clear() {
      return Round(challenge)
    }

    attempt.fly(flock)
  }

  if attempt.field.is_clear() { Round(challenge) } else { attempt }
}

pub fn Round.sorties(self) -> Int { @flown.size }

pub fn Round.last_chain(self) -> List<Hop> { @chains.last() else [] }

pub fn Round.feathers(self) -> FeatherCount {
  spec over_par = @flown.size - @challenge.solution.size
  claim (result > 0) == clears(@challenge.start, @flown)
  claim (result == 3) == (@field.is_clear() and over_par == 0)
  claim (result == 2) == (@field.is_clear() and 1 <= over_par <= 2)

  if @field.is_clear() { @challenge.feathers(@sorties()) } else { 0 }
}

// What a sortie would do. It isn't a Round, so it can't be taken for one that was played.
pub data Forecast { chain: List<Hop>, field: Airfield }

pub fn Round.forecast(self, flock: Int) -> Forecast {
  require 0 <= flock < @field.flocks.size

  var field = @field
  chain = field.flush(flock)
  Forecast { chain, field }
}

// A shortest way to finish from here. There always is one, whatever the player has done.
pub fn Round.hint(self) -> Plan {
  claim clears(@field, result)
  claim every plan: Plan {
    if clears(@field, plan) { result.size <= plan.size }
  }

  claim result.is_empty() == @field.is_clear()
  claim never panics

  solver.solve(@field) else panic("the flocks are in a dead end")
}

// Once the runway is clear, the falcon stays on the glove.
pub fn Round.fly(edit self, flock: Int) {
  require 0 <= flock < @field.flocks.size
  claim if old @field.is_clear() {
    identical(self, old self)
  } else {
    @sorties() == old @sorties() + 1 and identical(@field, after(old @field, flock))
  }

  claim old @field.is_clear() or @flown == old @flown + [flock]

  if @field.is_clear() { return }
  @chains.push(@field.flush(flock))
  @flown.push(flock)
}

pub fn Round.take_back(edit self) {
  claim @flown == (old @flown)[..max(old @flown.size - 1, 0)]

  _ = @flown.pop()
  _ = @chains.pop()
  @field = replay(@challenge.start, @flown)
}

pub fn Round.start_over(edit self) {
  claim @flown.is_empty() and identical(@field, @challenge.start)

  @flown.clear()
  @chains.clear()
  @field = @challenge.start
}

fn replay(start: Airfield, plan: [Int]) -> Airfield {
  proved require is_plan(start, plan)
  claim identical(result, played(start, plan))

  var field = start
  for flock in plan { _ = field.flush(flock) }
  field
}

fn with_sortie(attempt: Round, flock: Int) -> Round {
  require 0 <= flock < attempt.field.flocks.size

  var next = attempt
  next.fly(flock)
  next
}

fn with_undo(attempt: Round) -> Round {
  var next = attempt
  next.take_back()
  next
}

pub proof fn forecast_comes_true(attempt: Round, flock: Int) {
  require 0 <= flock < attempt.field.flocks.size and not attempt.field.is_clear()
  claim with_sortie(attempt, flock).last_chain() == attempt.forecast(flock).chain
  claim identical(with_sortie(attempt, flock).field, attempt.forecast(flock).field)
}

pub proof fn undo_puts_everything_back(attempt: Round, flock: Int) {
  require 0 <= flock < attempt.field.flocks.size and not attempt.field.is_clear()
  claim identical(with_undo(with_sortie(attempt, flock)), attempt)
}

pub proof fn a_morning_is_picked_up_as_it_was_left(left: Round) {
  spec opened = Round.pick_up(left.challenge, left.to_keep())
  claim identical(opened, if left.field.is_clear() { Round(left.challenge) } else { left })
}
