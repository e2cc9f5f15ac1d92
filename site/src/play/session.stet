// The state of the puzzle that's being played.
import extra/undo
import ../rules/airfield { Airfield }
import ../rules/round { Round }

pub helper session(start: Airfield) {
  pub var attempt = Round(start)
  var history = undo.History<Round>.new()

  // The flock that the player is thinking of flushing.
  pub var aim: Int? = none

  pub live field = @attempt.field
  pub live can_undo = @history.can_undo()
  pub live is_won = @field.is_clear()

  // How the round would stand after a sortie at that flock.
  pub live forecast = if @is_won { none } else { @aim.map(flock => imagine(flock)) }
  pub live forecast_hops = @forecast?.last_chain() else []

  fn imagine(flock: Int) -> Round {
    var next = @attempt
    next.fly(flock)
    next
  }

  pub fn aim_at(flock: Int) { @aim = flock }

  pub fn look_away(flock: Int) {
    if @aim == flock { @aim = none }
  }

  pub fn fly(flock: Int) {
    @aim = none
    @history.change(edit @attempt, it => it.fly(flock))
  }

  pub fn take_back() {
    @aim = none
    @history.undo(edit @attempt)
  }

  pub fn start_over() {
    @aim = none
    @attempt = Round(start)
    @history.clear()
  }
}
