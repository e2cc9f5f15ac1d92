// The flocks, on the ground and in the air.
import ../rules/airfield { Hop }
import ../rules/flocks { Flock }
import ../rules/places { Place }
import ./colors { color_of }
import ./figures
import ./geometry { formation, reach, spot }
import ./playback { flock_position, gull_position }

pub view RestingFlock(flock: Flock, place: Place) {
  <g
    class="resting"
    data-flock={flock.species.name}
    style.--flock={color_of(flock.species)}
    transform={spot(place).translation()}
  >
    if place.is_runway() { <ellipse class="alarm" rx={reach.x} ry={reach.y}/> }
    <ellipse class="ground" rx={reach.x} ry={reach.y}/>
    for i, stand in formation(flock.size) key i {
      facing = if (i + flock.size) % 3 == 0 { -1 } else { 1 }
      <g class="gull" transform="{stand.translation()} scale({facing} 1)">
        <g class="fidget" style.animation-delay="{-1700 * i - 900 * flock.size}ms">
          <figures.StandingGull/>
        </g>
      </g>
    }
    <SizeBadge flock={flock}/>
  </g>
}

pub view FlyingFlock(flock: Flock, hop: Hop, share: F64) {
  live facing = if spot(hop.to).x < spot(hop.from).x { -1 } else { 1 }

  <g class="flying" data-flock={flock.species.name} style.--flock={color_of(flock.species)}>
    for i, stand in formation(flock.size) key i {
      <g
        class="gull"
        transform="{gull_position(hop, share, i, stand).translation()} scale({@facing} 1)"
      >
        <figures.FlyingGull wingbeat={(share * 26.0 + F64(i) * 2.0).sin()}/>
      </g>
    }
    <g transform={flock_position(hop, share).translation()}><SizeBadge flock={flock}/></g>
  </g>
}

view SizeBadge(flock: Flock) {
  <g transform={geometry.badge.translation()}>
    <g class="size-badge">
      <circle r="14"/>
      <text y="6">{flock.size}</text>
    </g>
  </g>
}
