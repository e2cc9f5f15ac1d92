// The game that's on the board, and the player's moves in it.
import widgets/dialog
import ../rules/puzzle { Puzzle }
import ../rules/round { Round }
import ../rules/solver { Plan }
import ../rules/source { Source, would_lose_game }
import ../sound
import ./aim { aiming }
import ./flight { flight_clock }
import ./kept { kept_sorties }

// A line that says where a position came from. It goes at the first move, but keeps its room.
pub data Greeting { text: Text, is_gone: Bool = false }

const picked_up = Greeting { text: "This morning was picked up where you left it." }
const from_link = Greeting { text: "This position came from a link." }

// `source` says whose game it is. A link's position becomes the player's own with their first move.
data OnBoard { source: Source, attempt: Round, greeting: Greeting? }

// `asked` is the game that the address asks for. `on.leave_link` has to take the link's sorties out
// of it. `on.clear` is given the round as soon as its last sortie is launched.
pub helper session(
  challenge: Puzzle,
  keeper: kept_sorties,
  asked: Source,
  on.leave_link,
  on.clear: Round,
) {
  var on_board = pick_up()

  // A shortest way to finish from here, if the player has asked for it.
  pub var hint: Plan? = none

  pub live aim = aiming()
  pub live flight = flight_clock()

  pub live attempt = @on_board.attempt
  pub live greeting = @on_board.greeting
  pub live field = @attempt.field
  pub live can_undo = @attempt.sorties() > 0
  pub live is_won = @field.is_clear() and not @flight.is_under_way
  pub live can_fly = not @field.is_clear() and not @flight.is_under_way

  // What a sortie at the flock that's aimed at would do.
  pub live forecast = if @can_fly { @aim.flock.map(it => @attempt.forecast(it)) } else { none }
  pub live forecast_hops = @forecast?.chain else []

  // The birds in the air are those of the last sortie, and a hint is never left over.
  tested claim if @flight.sortie is some(playing) { playing.chain == @attempt.last_chain() }
  tested claim if @hint is some(plan) { plan == @attempt.hint() }

  // The board has a link's position, and says so, exactly while the address does.
  tested claim @on_board.source == asked and (@greeting == from_link) == (asked is :link(_))
  tested claim if asked is :link(sorties) { @attempt.flown == sorties }

  fn pick_up() -> OnBoard {
    opened = Round.pick_up(challenge, if asked is :link(sorties) { sorties } else { keeper.read() })
    line: Greeting? = match asked {
      :link(_) => from_link
      :own_game if opened.sorties() > 0 => picked_up
      :own_game => none
    }

    OnBoard { source: asked, attempt: opened, greeting: line }
  }

  // Back, Forward and Mornings may ask for another game while its puzzle stays open. A move from a
  // link changes the address too, but to the game that's already here.
  task follow_address {
    restart on asked

    if asked == @on_board.source { return }
    calm_down()
    @on_board = pick_up()
  }

  // While birds are in the air, this only hurries them.
  pub fn fly(flock: Int) {
    if not @can_fly {
      @flight.hurry()
      return
    }

    if not await may_move() { return }
    calm_down()
    @on_board.attempt.fly(flock)
    keep_move()
    if @field.is_clear() { on.clear(@attempt) }
    @flight.launch(@attempt.last_chain())
  }

  pub fn take_back() { await go_back(Round.take_back) }

  pub fn start_over() { await go_back(Round.start_over) }

  // With no sortie to take back, this drops the hint but keeps nothing.
  fn go_back(rewind: fn(edit Round)) {
    if not await may_move() { return }
    calm_down()
    if not @can_undo { return }
    rewind(edit @on_board.attempt)
    keep_move()
  }

  pub fn ask_for_hint() {
    if @field.is_clear() { return }
    calm_down()
    plan = @attempt.hint()
    @hint = plan
    @aim.look_at(plan[0])
  }

  // Every move is kept, so one from a link's position may need the player's consent. The question
  // shows in the board's ConfirmDialog.
  fn may_move() -> Bool {
    if not would_lose_game(challenge, keeper.read(), @on_board.source) { return true }
    is_agreed = await dialog.confirm(
      "Replace your own game?",
      detail: "You have this morning half played. If you play on from the link, your own sorties will be lost.",
      accept: "Replace it",
      decline: "Keep my game",
      is_destructive: true,
    )

    // As the question closes, a flock's button may get the focus back, and aim. That has to come
    // before the move, which drops the aim.
    await next_draw()
    is_agreed
  }

  // Whatever was on the board is the player's own game from now on.
  fn keep_move() {
    keeper.keep(@attempt)
    if edit @on_board.greeting is some(line) { line.is_gone = true }
    if @on_board.source is :link(_) {
      @on_board.source = :own_game
      on.leave_link()
    }
  }

  // Drops everything that was about the position that's being left.
  fn calm_down() {
    @flight.cut_short()
    @aim.reset()
    @hint = none
  }

  task announce_clearance {
    run while @is_won

    sound.chime()
  }
}
