// Which flock the player is thinking of flushing. Its forecast shows unless birds are in the air.
import ../rules/round { Round }

pub helper aiming() {
  pub var flock: Int? = none

  // The flock that the mouse has last moved over, in this position.
  var pointed: Int? = none

  pub fn look_at(flock: Int) {
    claim never uses Round.fly

    @flock = flock
  }

  pub fn look_away(flock: Int) {
    if @flock == flock { @flock = none }
  }

  pub fn point_at(flock: Int) {
    look_at(flock)
    @pointed = flock
  }

  // A flock that moves from under a resting mouse mustn't take a key's forecast with it.
  pub fn point_away(flock: Int) {
    if @pointed == flock { look_away(flock) }
  }

  pub fn reset() {
    @flock = none
    @pointed = none
  }
}
