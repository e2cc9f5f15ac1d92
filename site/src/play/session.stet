// The state of the puzzle that's being played.
import extra/undo
import ../rules/airfield { Airfield }
import ../rules/round { Round }

pub helper session(start: Airfield) {
  pub var attempt = Round(start)
  var history = undo.History<Round>.new()

  pub live field = @attempt.field
  pub live can_undo = @history.can_undo()
  pub live is_won = @field.is_clear()

  pub fn fly(flock: Int) { @history.change(edit @attempt, it => it.fly(flock)) }

  pub fn take_back() { @history.undo(edit @attempt) }

  pub fn start_over() {
    @attempt = Round(start)
    @history.clear()
  }
}
