import ./session { session }

// The morning's brief, or a hint in its place. A hint is the first move of a shortest plan from
// here, and says whether that plan makes par.
pub view Advice(brief: Str, game: session, par: Int) {
  <div class="advice" role="status">
    <p class="brief" class.covered={game.hint is not none}>{brief}</p>
    if game.hint is some(plan) {
      over_par = game.attempt.sorties() + plan.size - par
      <p class="hint">
        <strong>"Flush the {game.field.flocks[plan[0]].species.label}."</strong>
        " You can finish in {plan.size} more, "
        if over_par == 0 { "on par." } else { "{over_par} over par. Undo to do better." }
      </p>
    }
  </div>
}
