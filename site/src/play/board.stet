// One puzzle, with its picture, its score and its controls.
import icons { Icon }
import router
import widgets/dialog
import widgets/shortcuts
import ../help { Order }
import ../layout { Layout }
import ../maker/drafting { ChangeThisMorning }
import ../progress
import ../rules/address
import ../rules/choice { Choice }
import ../rules/morning { Morning }
import ../rules/puzzle { Puzzle }
import ../rules/round { Round }
import ../rules/source { Source }
import ../scene/map { AirfieldMap }
import ../sharing { CopyLink }
import ./commentary { Commentary, Tally }
import ./hint { Advice }
import ./kept { kept_sorties }
import ./parts { Feathers }
import ./roster { Roster }
import ./session { session }
import ./target { PictureTargets, drop_waiting_aim }

// A roster of up to this many flocks leaves room for the rules beneath it.
const short_roster = 5

// The strip has room for this many hops. A made morning's chain may have one for every flock.
const short_chain = 5

// The children say where to go next, and are shown once the runway is clear. `source` is the game
// that the address asks for.
pub view Board(
  choice: Choice,
  morning: Morning,
  challenge: Puzzle,
  caption: Str,
  source: Source,
  children: view(),
) {
  var keys = shortcuts.Listener()

  live keeper = kept_sorties(choice)
  live game = session(
    challenge,
    @keeper,
    source,
    on.leave_link: leave_link(),
    on.clear: progress.record(choice, value),
  )

  // Only the player's buttons and keys take a sortie back.
  claim never uses Round.take_back except [Controls, obey]
  claim never uses Round.start_over except [Controls, Clearance, obey]

  // Play has moved on from the link's position, so a reload mustn't go back to it.
  fn leave_link() {
    router.replace(address.link_to_puzzle(choice, morning.title))
  }

  fn obey(order: Order) {
    match order {
      :hint => @game.ask_for_hint()
      :undo => await @game.take_back()
      :restart => await @game.start_over()
    }

    // Enter flushes the row that has the focus, so that has to be the one whose forecast shows.
    if order == :hint and @game.hint is some(plan) {
      roster.focus_row(plan[0])
    } else if roster.focused_row() is some(flock) {
      @game.aim.look_at(flock)
    }
  }

  <Layout
    current={copy choice}
    class={if choice is :made(_) and morning.entries.size > short_chain { "tall-strip" }}
    on.keydown={if @keys.press(event, help.commands) is some(order) { await obey(order) }}
    on.pointerdown={drop_waiting_aim(@game, event)}
  >
    view heading() {
      <h2>{morning.title}</h2>
      <p class="caption">{caption}</p>
      <Advice brief={morning.brief} game={@game} par={challenge.par()}/>
      if @game.greeting is some(line) {
        <p class="picked-up" class.gone={line.is_gone} role="status">{line.text}</p>
      }
    }
    view picture() {
      <PictureTargets game={@game}>
        <AirfieldMap
          field={@game.field}
          forecast={@game.forecast_hops}
          sortie={@game.flight.sortie}
        />
      </PictureTargets>
    }
    view strip() {
      if @game.is_won {
        <Clearance game={@game} challenge={challenge}>children()</Clearance>
      } else {
        <Commentary game={@game}/>
      }
    }
    view desk() {
      <Controls game={@game} par={challenge.par()}/>
      <Roster game={@game}/>
      <div class="row extras">
        <ChangeThisMorning morning={morning}/>
        if choice is :made(lineup) { <CopyLink link={address.link_to(morning.title, lineup)}/> }
        <CopyLink
          label="Copy position"
          link={address.link_to_position(choice, morning.title, @game.attempt)}
        />
      </div>
      if morning.entries.size <= short_roster { <help.Rules/> }
      // This shows two questions: the session's about replacing a game, and ChangeThisMorning's
      // about replacing the draft.
      <dialog.ConfirmDialog/>
    }
  </Layout>
}

view Controls(game: session, par: Int) {
  <div class="controls">
    <dl class="score">
      <div>
        <dt>"Sorties"</dt>
        <dd class.over={game.attempt.sorties() > par}>{game.attempt.sorties()}</dd>
      </div>
      <div><dt>"Par"</dt><dd>{par}</dd></div>
    </dl>
    <button disabled={game.field.is_clear()} on.click={game.ask_for_hint()}>
      <Icon name={icons.lightbulb}/>"Hint"
    </button>
    <button disabled={not game.can_undo} on.click={await game.take_back()}>
      <Icon name={icons.undo_2}/>"Undo"
    </button>
    <button disabled={not game.can_undo} on.click={await game.start_over()}>
      <Icon name={icons.rotate_ccw}/>"Restart"
    </button>
  </div>
}

view Clearance(game: session, challenge: Puzzle, children: view()) {
  live sorties = game.attempt.sorties()
  live over_par = @sorties - challenge.par()

  <section class="clearance">
    <div class="award"><Feathers count={game.attempt.feathers()}/><Tally field={game.field}/></div>
    <div class="verdict">
      <h3>"Cleared for takeoff"</h3>
      <p>
        "{@sorties.with_noun("sortie", "sorties")}. "
        if @over_par == 0 { "It can't be done in fewer." } else { "That's {@over_par} over par." }
      </p>
    </div>
    <div class="row">
      <button on.click={await game.start_over()}>"Play again"</button>
      children()
    </div>
  </section>
}
