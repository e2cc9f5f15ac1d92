// The strip under the picture, which spells out the chain that's forecast or that was last flown.
import ../rules/airfield { Airfield, Hop }
import ./parts { Token }
import ./session { session }

pub view Commentary(game: session) {
  <div class="commentary">
    if game.forecast is some(next) {
      flushed = next.field.flocks[next.chain[0].flock]
      <p>
        <strong>"If you flush the {flushed.species.label}"</strong>" "<Tally field={next.field}/>
      </p>
      <Chain hops={next.chain} field={next.field}/>
      <p class="touch-only">"Tap them again to fly."</p>
    } else if game.attempt.sorties() > 0 {
      <p>
        <strong>"Sortie {game.attempt.sorties()}"</strong>
        // A clearance is announced by its own panel, once the birds have landed.
        if not game.field.is_clear() { " " <Tally field={game.field}/> }
      </p>
      <Chain hops={game.attempt.last_chain()} field={game.field}/>
    } else {
      <p><strong>"The morning flight is waiting"</strong>" "<Tally field={game.field}/></p>
      <p class="mouse-only">
        "Point at a flock to see what it would do. Click it to fly the falcon."
      </p>
      <p class="touch-only">"Tap a flock to see what it would do."</p>
    }
  </div>
}

pub view Tally(field: Airfield) {
  <span class="tally" class.clear={field.is_clear()}>
    if field.is_clear() {
      "Runway clear"
    } else {
      "{field.runway_count().with_noun("flock", "flocks")} on the runway"
    }
  </span>
}

view Chain(hops: [Hop], field: Airfield) {
  <ol class="chain">
    for i, hop in hops key i {
      flock = field.flocks[hop.flock]
      <li class.runway={hop.to.is_runway()}>
        if i > 0 { <span class="bump">"bumps "</span> }
        <Token flock={flock}/>
        <span class="sr-only">" {flock.species.label}"</span>
        if hop.to == hop.from {
          " find no room, and stay at {hop.to.label}"
        } else if hop.to == flock.home() {
          " home to {hop.to.label}"
        } else {
          " to {hop.to.label}"
        }
      </li>
    }
  </ol>
}
