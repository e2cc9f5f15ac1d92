// Small pieces that several parts of the board use.
import icons { Icon }
import ../rules/flocks { Flock }
import ../rules/puzzle { max_feathers }
import ../scene/colors { color_of }

// A flock's size, on its color.
pub view Token(flock: Flock) {
  <span class="token" style.background-color={color_of(flock.species)}>{flock.size}</span>
}

pub view Feathers(count: Int) {
  <span class="feathers" role="img" aria-label="{count} of {max_feathers} feathers">
    for i in 0..max_feathers {
      <span class.earned={i < count}><Icon name={icons.feather}/></span>
    }
  </span>
}
