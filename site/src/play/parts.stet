// Small pieces that several parts of the board use.
import icons { Icon }
import ../rules/flocks { Flock }
import ../rules/puzzle { max_feathers }
import ../scene/colors { color_of }
import ./session { session }

// A button that sends the falcon at a flock. Pointing at it, or focusing it, shows the forecast. A
// finger can't point, so its first tap shows the forecast and its second one flies.
pub view Target(game: session, flock: Int, children: view(), ...button) {
  // This is settled as the finger comes down, since the tap then focuses the button, and so aims.
  var is_first_tap = false

  fn press(by_keyboard: Bool) {
    if by_keyboard or not @is_first_tap { game.fly(flock) }
    if by_keyboard or @is_first_tap { game.aim_at(flock) }
  }

  <button
    type="button"
    class="plain"
    aria-label="Flush the {game.field.flocks[flock].species.label}"
    aria-disabled={game.is_won}
    on.pointermove={if not event.touch { game.aim_at(flock) }}
    on.pointerleave={if not event.touch { game.look_away(flock) }}
    on.focus={game.aim_at(flock)}
    on.blur={game.look_away(flock)}
    on.pointerdown={@is_first_tap = event.touch and game.aim != flock}
    on.click={press(event.click_count == 0)}
    ...
  >
    children()
  </button>
}

// A flock's size, on its color.
pub view Token(flock: Flock) {
  <span class="token" style.background-color={color_of(flock.species)}>{flock.size}</span>
}

pub view Feathers(count: Int) {
  <span class="feathers" role="img" aria-label="{count} of {max_feathers} feathers">
    for i in 0..max_feathers {
      <span class.earned={i < count}><Icon name={icons.feather}/></span>
    }
  </span>
}
