// Small pieces that several parts of the board use.
import icons { Icon }
import ../rules/flocks { Flock }
import ../rules/puzzle { max_feathers }
import ../scene/colors { color_of }
import ./session { session }

// A button that sends the falcon at a flock.
pub view Target(game: session, flock: Int, children: view(), ...button) {
  <button
    type="button"
    class="plain"
    aria-label="Flush the {game.field.flocks[flock].species.label}"
    aria-disabled={game.is_won}
    on.click={game.fly(flock)}
    ...
  >
    children()
  </button>
}

// A flock's size, on its color.
pub view Token(flock: Flock) {
  <span class="token" style.background-color={color_of(flock.species)}>{flock.size}</span>
}

pub view Feathers(count: Int) {
  <span class="feathers" role="img" aria-label="{count} of {max_feathers} feathers">
    for i in 0..max_feathers {
      <span class.earned={i < count}><Icon name={icons.feather}/></span>
    }
  </span>
}
