// Small pieces that several parts of the board use.
import icons { Icon }
import ../rules/daily
import ../rules/flocks { Flock }
import ../rules/puzzle { max_feathers }
import ../rules/round { Round }
import ../scene/colors { color_of }
import ./session { session }

type Press = key | click | first_tap | second_tap | tap_in_flight

// A stylus is treated just as a finger is, even if it can hover.
pub fn taps(pointer: PointerEvent) -> Bool { pointer.touch or pointer.pen }

// A button that sends the falcon at a flock. Pointing at it, or focusing it, shows the forecast. A
// finger can't point, so its first tap shows the forecast and its second one flies.
pub view Target(game: session, flock: Int, children: view(), ...button) {
  // This is settled as the finger comes down, since the tap then focuses the button, and so aims.
  var pointer_press = Press.click

  // Pointing, focusing and touching only aim. From here, the check also reaches the picking up of a
  // morning, and a date's trial runs.
  claim never uses Round.fly except [press, Round.pick_up, daily.morning_of]

  fn begin_press(is_tap: Bool) {
    @pointer_press = if not is_tap {
      :click
    } else if game.flight.is_under_way {
      :tap_in_flight
    } else if game.aim.flock == flock {
      :second_tap
    } else {
      :first_tap
    }
  }

  fn press(click_count: Int) {
    kind = if click_count == 0 { Press.key } else { @pointer_press }
    match kind {
      :tap_in_flight => game.flight.hurry()
      // A key or another finger may have flown the falcon since this one came down.
      :first_tap | :second_tap if game.flight.is_under_way => {
        game.flight.hurry()
        game.aim.look_away(flock)
      }
      :first_tap => game.aim.look_at(flock)
      // A double click is one sortie, even if the birds have already landed.
      :click if click_count == 2 => game.flight.hurry()
      :click | :second_tap => await game.fly(flock)
      :key => {
        // The mouse may have taken the forecast to another flock, and then a key looks first.
        if game.forecast is none or game.aim.flock == flock { await game.fly(flock) }
        game.aim.look_at(flock)
      }
    }
  }

  <button
    type="button"
    class="plain"
    aria-label="Flush the {game.field.flocks[flock].species.label}"
    aria-disabled={game.is_won}
    on.pointermove={if not taps(event) { game.aim.point_at(flock) }}
    on.pointerleave={if not taps(event) { game.aim.point_away(flock) }}
    on.focus={game.aim.look_at(flock)}
    on.blur={game.aim.look_away(flock)}
    on.pointerdown={begin_press(taps(event))}
    // This would give the button the focus, and so aim.
    on.mousedown={if @pointer_press == :tap_in_flight { event.prevent_default() }}
    on.click={await press(event.click_count)}
    ...
  >
    children()
  </button>
}

// A flock's size, on its color.
pub view Token(flock: Flock) {
  <span class="token" style.background-color={color_of(flock.species)}>{flock.size}</span>
}

pub view Feathers(count: Int) {
  <span class="feathers" role="img" aria-label="{count} of {max_feathers} feathers">
    for i in 0..max_feathers {
      <span class.earned={i < count}><Icon name={icons.feather}/></span>
    }
  </span>
}
