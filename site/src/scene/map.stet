// The picture of the airfield, with the flocks on it.
import ../rules/airfield { Airfield, Hop }
import ../rules/flocks { Flock }
import ../rules/places { Place }
import ../rules/setup { Entry }
import ./arrows { Arrow, shafts }
import ./birds { FlyingFlock, RestingFlock }
import ./colors { color_of }
import ./figures
import ./geometry { spot }
import ./landscape { Landscape }
import ./playback { Playback, Pose }

pub view AirfieldMap(field: Airfield, forecast: [Hop], sortie: Playback?) {
  live is_cleared = field.is_clear() and sortie is none
  live aimed = forecast.first().map(hop => field.flocks[hop.flock])
  live lines = shafts(field, forecast)

  <svg viewBox="0 0 {geometry.width} {geometry.height}" role="img" aria-label="The airfield">
    <Landscape is_sun_up={@is_cleared}/>
    <g transform={geometry.falconer.translation()}>
      <figures.Falconer has_falcon={sortie?.falcon() is none}/>
    </g>
    for i, hop in forecast key hop.flock {
      <Arrow points={@lines[i]} color={color_of(field.flocks[hop.flock].species)}/>
    }
    // The signs come after the arrows, so that they can always be read.
    for place in Place.all if field.flocks.any(flock => flock.favorites.has(place)) {
      <Sign place={place} aimed={@aimed}/>
    }
    for i, flock in field.flocks key i {
      settled = field.place_of(i)
      pose = sortie?.pose(i, settled) else Pose.resting(settled)
      if pose is :resting(place) { <RestingFlock flock={flock} place={place}/> }
    }
    <g transform={geometry.plane.translation()}>
      <g class="plane" class.departing={@is_cleared}><figures.Plane/></g>
    </g>
    if sortie is some(playing) { <InTheAir field={field} sortie={playing}/> }
  </svg>
}

// A draft's flocks at their starts, which they may share. Every place has its sign, to choose by.
pub view DraftMap(entries: [Entry], chosen: Int?) {
  live aimed = if chosen is some(index) { entries.get(index)?.flock } else { none }

  <svg viewBox="0 0 {geometry.width} {geometry.height}" role="img" aria-label="The airfield">
    <Landscape is_sun_up={false}/>
    <g transform={geometry.falconer.translation()}><figures.Falconer has_falcon/></g>
    for place in Place.all { <Sign place={place} aimed={@aimed}/> }
    for i, entry in entries key i {
      // Flocks that share a place stand side by side, so that each one's size shows.
      before = entries[..i].count(other => other.start() == entry.start())
      after = entries[i + 1..].count(other => other.start() == entry.start())
      <g transform="translate({18 * (before - after)} 0)">
        <RestingFlock flock={entry.flock} place={entry.start()}/>
      </g>
    }
    <g transform={geometry.plane.translation()}><figures.Plane/></g>
  </svg>
}

// Whatever is flying, which is drawn over everything else.
view InTheAir(field: Airfield, sortie: Playback) {
  for i, flock in field.flocks key i {
    if sortie.pose(i, field.place_of(i)) is :flying(hop, share) {
      <FlyingFlock flock={flock} hop={hop} share={share}/>
    }
  }
  if sortie.falcon() is some((position, heading)) {
    <g class="falcon" transform="{position.translation()} rotate({heading})">
      <figures.FlyingFalcon wingbeat={(sortie.seconds * 30.0).sin()}/>
    </g>
  }
}

// A place's name, which takes the color of the flock that's aimed at if it's on that flock's list.
view Sign(place: Place, aimed: Flock?) {
  live color = if aimed is some(flock) and flock.favorites.has(place) {
    some(color_of(flock.species))
  } else {
    none
  }

  live reach = geometry.sign_reach(place)

  <g transform={spot(place).plus(geometry.sign).translation()}>
    <g
      class="sign"
      class.listed={@color is not none}
      style.--flock={@color}
      class.runway={place.is_runway()}
    >
      <rect x={-@reach.x} y={-@reach.y} width={2.0 * @reach.x} height={2.0 * @reach.y} rx="5"/>
      <text y="5">{place.label}</text>
    </g>
  </g>
}
