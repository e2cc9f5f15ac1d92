import ./session { session }

// The first move of a shortest plan from here, and whether that plan makes par.
pub view Hint(game: session, par: Int) {
  <div role="status">
    if game.hint is some(plan) {
      over_par = game.attempt.sorties() + plan.size - par
      <p class="hint">
        <strong>"Flush the {game.field.flocks[plan[0]].species.label}."</strong>
        " You can finish in {plan.size} more, "
        if over_par == 0 { "on par." } else { "{over_par} over par. Undo to do better." }
      </p>
    }
  </div>
}
