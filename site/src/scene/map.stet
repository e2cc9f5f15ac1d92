// The picture of the airfield, with the flocks on it.
import ../rules/airfield { Airfield, Hop }
import ../rules/flocks { Flock }
import ../rules/places { Place }
import ./arrows { Arrow }
import ./colors { color_of }
import ./figures
import ./geometry { formation, spot }
import ./landscape { Landscape }

pub view AirfieldMap(field: Airfield, forecast: [Hop]) {
  live aimed = forecast.first().map(hop => field.flocks[hop.flock])

  <svg viewBox="0 0 {geometry.width} {geometry.height}" role="img" aria-label="The airfield">
    <Landscape is_sun_up={field.is_clear()}/>
    <g transform="translate(110 556)"><figures.Falconer has_falcon={true}/></g>
    for i, flock in field.flocks key flock.species {
      <RestingFlock flock={flock} place={field.place_of(i)}/>
    }
    for place in Place.all if field.flocks.any(flock => flock.favorites.has(place)) {
      <Sign place={place} aimed={@aimed}/>
    }
    <g transform="translate(105 424)"><figures.Plane/></g>
    for hop in forecast key hop.flock {
      <Arrow hop={hop} color={color_of(field.flocks[hop.flock].species)}/>
    }
  </svg>
}

view RestingFlock(flock: Flock, place: Place) {
  <g
    class="flock"
    data-flock={flock.species.name}
    style.--flock={color_of(flock.species)}
    transform={spot(place).translation()}
  >
    <ellipse class="ground" rx="60" ry="20"/>
    for i, stand in formation(flock.size) key i {
      <g class="gull" transform={stand.translation()}><figures.StandingGull/></g>
    }
    <g transform="translate(0 -46)"><figures.SizeBadge flock={flock}/></g>
  </g>
}

// A place's name, which takes the color of the flock that's aimed at if it's on that flock's list.
view Sign(place: Place, aimed: Flock?) {
  live color = if aimed is some(flock) and flock.favorites.has(place) {
    some(color_of(flock.species))
  } else {
    none
  }

  live half_width = 10 + place.label.char_count() * 4

  <g transform="{spot(place).translation()} translate(0 32)">
    <g
      class="sign"
      class.listed={@color is not none}
      style.--flock={@color}
      class.runway={place.is_runway()}
    >
      <rect x={-@half_width} y="-10" width={2 * @half_width} height="20" rx="5"/>
      <text y="5">{place.label}</text>
    </g>
  </g>
}
