// A short way to write down an airfield.
import ./airfield { Airfield }
import ./flocks { Flock, GullCount, Species }
import ./places { Place }

pub data Entry { flock: Flock, rank: Int }

// A flock starts at home, unless `at` names another of its favorites.
pub fn flock(
  species: Species,
  size: GullCount,
  take favorites: List<Place>,
  at: Place? = none,
) -> Entry {
  rank = favorites.find(at else favorites[0]) else panic("a flock starts off its list")
  Entry { flock: Flock { species, size, favorites }, rank }
}

pub fn airfield_of(entries: [Entry]) -> Airfield {
  Airfield.of(entries.map(entry => entry.flock), entries.map(entry => entry.rank))
    else panic("two flocks share a place or a home")
}
