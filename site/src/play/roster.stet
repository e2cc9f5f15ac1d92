// Each flock, with its list of favorite places and who holds them now.
import icons { Icon }
import ../rules/airfield { Airfield, Hop }
import ../rules/flocks { home_rank }
import ../scene/colors { color_of }
import ./parts { Token }
import ./session { session }
import ./target { Target }

// There's a row for each flock, in order.
const rows = ".roster .entry"

pub fn focus_row(flock: Int) { Window.focus_match(rows, flock) }

pub fn focused_row() -> Int? {
  Window.find(rows, "").find_where(((_, has_focus)) => has_focus)
}

pub view Roster(game: session) {
  <ul class="roster" aria-label="The flocks and their favorite places">
    for i, flock in game.field.flocks key i {
      <li
        class.aimed={game.forecast_hops.first()?.flock == i}
        style.--flock={color_of(flock.species)}
      >
        <Target game={game} flock={i} class="entry" aria-describedby="size-{i} list-{i}">
          <span class="size" id="size-{i}"><Token flock={flock}/></span>
          <span class="name">
            {flock.species.label}
            if game.field.place_of(i).is_runway() { " " <em>"on the runway"</em> }
          </span>
          <span class="favorites" id="list-{i}">
            for rank in 0..flock.favorites.size {
              <Favorite field={game.field} flock={i} rank={rank} forecast={game.forecast_hops}/>
            }
          </span>
        </Target>
      </li>
    }
  </ul>
}

view Favorite(field: Airfield, flock: Int, rank: Int, forecast: [Hop]) {
  live place = field.flocks[flock].favorites[rank]
  live is_here = field.ranks[flock] == rank
  live is_next = forecast.any(hop => hop.flock == flock and hop.to == @place)

  if rank != home_rank { <Icon name={icons.chevron_right}/> }
  <span
    class="favorite"
    class.here={@is_here}
    class.next={@is_next}
    class.runway={@place.is_runway()}
  >
    if rank == home_rank { <Icon name={icons.house}/> }
    if @is_here { <span class="sr-only">"now at "</span> }
    {@place.label}
    if not @is_here and field.flock_at(@place) is some(holder) {
      <span class="sr-only">" held by "</span>
      <span class="holder"><Token flock={field.flocks[holder]}/></span>
    }
  </span>
}
