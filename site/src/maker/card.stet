// The fields for one flock of the draft.
import icons { Icon }
import ../rules/draft { Tweak }
import ../rules/flocks { Species, home_rank, max_gulls }
import ../rules/lineup { max_flocks, max_places, min_places }
import ../rules/places { Place }
import ../rules/setup { Entry }
import ../scene/colors { color_of }

// The next row takes the place of one that's removed, and a double click mustn't remove that too.
fn is_repeat(click: PointerEvent) -> Bool { click.click_count == 2 }

pub view FlockCard(entries: [Entry], index: Int, entry: Entry, on.tweak: Tweak, on.remove, ...div) {
  live name = entry.flock.species.label
  live places = entry.flock.favorites

  // While there's a species to spare, running through the options mustn't change other flocks.
  fn is_taken(species: Species) -> Bool {
    entries.size < max_flocks
      and species != entry.flock.species
      and entries.any(other => other.flock.species == species)
  }

  // The focus goes with the place, so that another press moves it on.
  fn move_up(rank: Int) {
    on.tweak(:move_up(rank))
    if rank - 1 != home_rank { Window.focus("up-{index}-{rank - 1}") }
  }

  <div
    class="flock"
    id="flock-{index}"
    tabindex="-1"
    role="group"
    aria-label={@name}
    style.--flock={color_of(entry.flock.species)}
    ...
  >
    <div class="fields">
      <label>
        <span>"Species"</span>
        <select
          aria-label="Species of the {@name}"
          value={entry.flock.species}
          on.change={on.tweak(:species(value))}
        >
          for species in Species.all {
            <option value={species.name} disabled={is_taken(species)}>{species.label}</option>
          }
        </select>
      </label>
      <label>
        <span>"Gulls"</span>
        <select
          aria-label="Gulls in the {@name}"
          value={entry.flock.size}
          on.change={on.tweak(:size(value))}
        >
          for size in 1..=max_gulls { <option value="{size}">{size}</option> }
        </select>
      </label>
      <label>
        <span>"Start"</span>
        <select
          aria-label="Start of the {@name}"
          value={entry.rank}
          on.change={on.tweak(:start(value))}
        >
          for rank, place in @places key rank { <option value="{rank}">{place.label}</option> }
        </select>
      </label>
    </div>
    <ol aria-label="Places of the {@name}">
      for rank, listed in @places key rank {
        position = if rank == home_rank { Text("Home") } else { "Place {rank + 1}" }
        <li>
          <span aria-hidden="true">{position}</span>
          <select
            aria-label="{position} of the {@name}"
            value={listed}
            on.change={on.tweak(:place(rank, value))}
          >
            for place in Place.all {
              <option value={place.name} disabled={place != listed and @places.has(place)}>
                {place.label}
              </option>
            }
          </select>
          <button
            class="ghost icon"
            id="up-{index}-{rank}"
            aria-label="Move {listed.label} up the list of the {@name}"
            disabled={rank == home_rank}
            on.click={move_up(rank)}
          >
            <Icon name={icons.arrow_up}/>
          </button>
          <button
            class="ghost icon"
            aria-label="Take {listed.label} off the list of the {@name}"
            disabled={@places.size == min_places}
            on.click={if not is_repeat(event) { on.tweak(:remove_place(rank)) }}
          >
            <Icon name={icons.x}/>
          </button>
        </li>
      }
    </ol>
    <div class="row">
      <button
        class="small"
        aria-label="Add a place for the {@name}"
        disabled={@places.size == max_places}
        on.click={on.tweak(:add_place)}
      >
        <Icon name={icons.plus}/>"Add a place"
      </button>
      <button
        class="ghost small end"
        aria-label="Remove the {@name}"
        disabled={entries.size == 1}
        on.click={if not is_repeat(event) { on.remove() }}
      >
        <Icon name={icons.trash_2}/>"Remove"
      </button>
    </div>
  </div>
}
