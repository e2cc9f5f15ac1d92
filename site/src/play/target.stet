// What a click, a tap or a key does on the picture and the roster.
//
// The mouse aims by pointing and the keyboard by its focus, so their press flies the falcon. A
// finger can't point, so its first tap aims and its second one flies.
//
// A tap in mid-flight only hurries the birds. It mustn't leave a flock aimed at, or the next tap
// would count as a second one. That takes three guards, since the aim can come at three times:
//
// 1. Before the tap, from a key or the mouse. `drop_waiting_aim` drops it as the finger comes down.
// 2. During the tap, as that focuses the button. `refuse_focus` stops it. Dropping the aim at the
//    click wouldn't do, since a stylus that slides off the button focuses it and never clicks.
// 3. With a flight that only began once the finger was down, which is too late for the other two.
//    `press` drops that one as the finger is lifted.
import ../rules/daily
import ../rules/round { Round }
import ../scene/geometry { spot }
import ./session { session }

type Press = key | click | first_tap | second_tap | tap_in_flight

// A stylus is treated just as a finger is, even if it can hover.
fn taps(pointer: PointerEvent) -> Bool { pointer.touch or pointer.pen }

// This is the first guard. The board calls it for a pointer that comes down anywhere on the page.
pub fn drop_waiting_aim(game: session, pointer: PointerEvent) {
  if taps(pointer) and game.flight.is_under_way and game.aim.flock is some(flock) {
    game.aim.look_away(flock)
  }
}

// A button that sends the falcon at a flock.
pub view Target(game: session, flock: Int, children: view(), ...button) {
  // This is settled as the finger comes down, since the tap then focuses the button, and so aims.
  var pointer_press = Press.click

  // Pointing, focusing and touching only aim. From here, the check also reaches the picking up of a
  // morning, and a date's trial runs.
  claim never uses Round.fly except [press, Round.pick_up, daily.morning_of]

  fn begin_press(pointer: PointerEvent) {
    @pointer_press = if not taps(pointer) {
      :click
    } else if game.flight.is_under_way {
      :tap_in_flight
    } else if game.aim.flock == flock {
      :second_tap
    } else {
      :first_tap
    }
  }

  // This is the second guard. A tap has a mousedown too, which is what gives the focus.
  fn refuse_focus(mouse_down: PointerEvent) {
    if @pointer_press == :tap_in_flight { mouse_down.prevent_default() }
  }

  fn press(click_count: Int) {
    kind = if click_count == 0 { Press.key } else { @pointer_press }
    match kind {
      :tap_in_flight => game.flight.hurry()
      // This is the third guard. A key or another finger has flown the falcon under this one.
      :first_tap | :second_tap if game.flight.is_under_way => {
        game.flight.hurry()
        game.aim.look_away(flock)
      }
      :first_tap => game.aim.look_at(flock)
      // A double click is one sortie, even if the birds have already landed.
      :click if click_count == 2 => game.flight.hurry()
      :click | :second_tap => await game.fly(flock)
      :key => {
        // The mouse may have taken the forecast to another flock, and then a key looks first.
        if game.forecast is none or game.aim.flock == flock { await game.fly(flock) }
        game.aim.look_at(flock)
      }
    }
  }

  <button
    type="button"
    class="plain"
    aria-label="Flush the {game.field.flocks[flock].species.label}"
    aria-disabled={game.is_won}
    on.pointermove={if not taps(event) { game.aim.point_at(flock) }}
    on.pointerleave={if not taps(event) { game.aim.point_away(flock) }}
    on.focus={game.aim.look_at(flock)}
    on.blur={game.aim.look_away(flock)}
    on.pointerdown={begin_press(event)}
    on.mousedown={refuse_focus(event)}
    on.click={await press(event.click_count)}
    ...
  >
    children()
  </button>
}

// The picture, which is the children, with a button over each flock. The keyboard and screen
// readers use the roster instead.
pub view PictureTargets(game: session, children: view()) {
  // Birds that have yet to land aren't under their buttons, so the whole picture hurries them.
  <div role="presentation" data-allow-double-press="" on.click={game.flight.hurry()}>
    children()
  </div>
  for i, flock in game.field.flocks key i {
    center = spot(game.field.place_of(i))
    <Target
      game={game}
      flock={i}
      class="on-map"
      data-target={flock.species.name}
      tabindex="-1"
      aria-hidden="true"
      style.left="{100.0 * center.x / geometry.width}%"
      style.top="{100.0 * center.y / geometry.height}%"
    ></Target>
  }
}
