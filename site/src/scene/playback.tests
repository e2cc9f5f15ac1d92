import ../rules/airfield { Airfield }
import ../rules/season
import ../rules/setup { airfield_of }

// The places of the flocks that are on the ground.
fn resting(sortie: Playback, settled: Airfield) -> List<Place> {
  List
    .filled_by(settled.flocks.size, i => sortie.pose(i, settled.place_of(i)))
    .filter_map(pose => if pose is :resting(place) { some(place) } else { none })
}

fn places(field: Airfield) -> List<Place> {
  List.filled_by(field.flocks.size, i => field.place_of(i))
}

test "a sortie plays from the old places to the new, and two flocks never rest in one" {
  start = airfield_of(season.numbered(each(season.numbers)).entries)
  for flock in 0..start.flocks.size {
    var settled = copy start
    chain = settled.flush(flock)
    frames = List.filled_by(
      102,
      percent => resting(
        Playback { chain, seconds: duration(chain) * F64(percent) / 100.0 },
        settled,
      ),
    )
    expect frames.first() == places(start) and frames.last() == places(settled)
    expect frames.all(frame => Set.of(frame).size == frame.size)
  }
}

test "each gull of the largest flock flies from its old stand to its new one, within the picture" {
  hop = Hop { flock: 0, from: each(Place.all), to: each(Place.all) }
  for gull, stand in geometry.formation(12) {
    path = List.filled_by(41, step => gull_position(hop, F64(step) / 40.0, gull, stand))
    expect path[0].distance_to(spot(hop.from).plus(stand)) < 0.1
    expect path[40].distance_to(spot(hop.to).plus(stand)) < 0.1
    expect path.filter(at => at != at.in_frame()) == []
  }
}
