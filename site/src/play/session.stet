// The state of the puzzle that's being played.
import widgets/dialog
import ../rules/position { would_lose_game }
import ../rules/puzzle { Puzzle }
import ../rules/round { Round }
import ../rules/solver { Plan }
import ../sound
import ./aim { aiming }
import ./flight { flight_clock }
import ./kept { kept_sorties }

pub type Opening = fresh | picked_up | linked

fn opening_of(attempt: Round, linked: Plan) -> Opening {
  if not linked.is_empty() { :linked } else if attempt.sorties() > 0 { :picked_up } else { :fresh }
}

// Play starts after the `linked` sorties, or if there are none, the `keeper`'s. The round is kept,
// and `on.change` runs, as each sortie is launched or taken back. `on.clear` is given the round as
// soon as its last one is launched.
pub helper session(
  challenge: Puzzle,
  keeper: kept_sorties,
  linked: Plan,
  on.change,
  on.clear: Round,
) {
  pub var attempt = Round.pick_up(challenge, if linked.is_empty() { keeper.read() } else { linked })

  pub var opening = opening_of(@attempt, linked)
  pub var has_changed = false

  live is_at_link = @opening == :linked and not @has_changed

  // A shortest way to finish from here, if the player has asked for it.
  pub var hint: Plan? = none

  pub live aim = aiming()
  pub live flight = flight_clock()

  pub live field = @attempt.field
  pub live can_undo = @attempt.sorties() > 0
  pub live is_won = @field.is_clear() and not @flight.is_under_way
  pub live can_fly = not @field.is_clear() and not @flight.is_under_way

  // What a sortie at the flock that's aimed at would do.
  pub live forecast = if @can_fly {
    @aim.flock.map(flock => @attempt.forecast(flock))
  } else {
    none
  }

  pub live forecast_hops = @forecast?.chain else []

  // The birds in the air are those of the last sortie, and a hint is never left over.
  tested claim if @flight.sortie is some(playing) { playing.chain == @attempt.last_chain() }
  tested claim if @hint is some(plan) { plan == @attempt.hint() }

  // The board has a link's position exactly while the address does.
  tested claim @is_at_link == not linked.is_empty()
  tested claim if @is_at_link { @attempt.flown == linked }

  // After a tap in mid-flight, no forecast may be waiting at the landing for one more tap to fly.
  pub fn note_tap() {
    if @flight.is_under_way and @aim.flock is some(flock) { @aim.look_away(flock) }
  }

  // While birds are in the air, this only hurries them.
  pub fn fly(flock: Int) {
    if not @can_fly {
      @flight.hurry()
      return
    }

    if not await may_move() { return }
    calm_down()
    @attempt.fly(flock)
    note_change()
    if @field.is_clear() { on.clear(@attempt) }
    @flight.launch(@attempt.last_chain())
  }

  pub fn ask_for_hint() {
    if @field.is_clear() { return }
    calm_down()
    plan = @attempt.hint()
    @hint = plan
    @aim.look_at(plan[0])
  }

  pub fn take_back() {
    if not await may_move() { return }
    calm_down()
    if not @can_undo { return }
    @attempt.take_back()
    note_change()
  }

  pub fn start_over() {
    if not await may_move() { return }
    calm_down()
    if not @can_undo { return }
    @attempt.start_over()
    note_change()
  }

  // Every move is kept, so one from a link's position may need the player's consent.
  fn may_move() -> Bool {
    from_link = if @is_at_link { @attempt.flown } else { [] }
    if not would_lose_game(challenge, keeper.read(), from_link) { return true }
    is_agreed = await dialog.confirm(
      "Replace your own game?",
      detail: "You have this morning half played. If you play on from the link, your own sorties will be lost.",
      accept: "Replace it",
      decline: "Keep my game",
      is_destructive: true,
    )

    // As the question closes, a flock's button may get the focus back, and aim. That has to come
    // before the move, which drops the aim.
    await next_draw()
    is_agreed
  }

  fn note_change() {
    @has_changed = true
    keeper.keep(@attempt)
    on.change()
  }

  // Drops everything that was about the position that's being left.
  fn calm_down() {
    @flight.cut_short()
    @aim.reset()
    @hint = none
  }

  // The address may gain or lose a link's sorties while its puzzle stays open.
  task follow_address {
    restart on linked

    // A move takes them out of the address too, and then this is already the player's own game.
    if linked.is_empty() and not @is_at_link { return }
    calm_down()
    @attempt = Round.pick_up(challenge, if linked.is_empty() { keeper.read() } else { linked })
    @opening = opening_of(@attempt, linked)
    @has_changed = false
  }

  task announce_clearance {
    run while @is_won

    sound.chime()
  }
}
