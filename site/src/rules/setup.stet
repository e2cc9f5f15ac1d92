// A short way to write down an airfield.
import ./airfield { Airfield, can_rest }
import ./flocks { Flock, GullCount, Species }
import ./places { Place }
import ./solver { has_room }

pub data Entry { flock: Flock, rank: Int }

pub fn Entry.start(self) -> Place { @flock.favorites[@rank] }

// A flock starts at home, unless `at` names another of its favorites.
pub fn flock(
  species: Species,
  size: GullCount,
  take favorites: List<Place>,
  at: Place? = none,
) -> Entry {
  rank = favorites.find(at else favorites[0]) else panic("a flock starts off its list")
  Entry { flock: Flock { species, size, favorites }, rank }
}

// Whether the flocks can start like that, and their runway can be cleared.
pub spec fn is_playable(entries: [Entry]) -> Bool {
  flocks = entries.map(entry => entry.flock)
  can_rest(flocks, entries.map(entry => entry.rank)) and has_room(flocks)
}

pub fn airfield_of(entries: [Entry]) -> Airfield {
  Airfield.of(entries.map(entry => entry.flock), entries.map(entry => entry.rank))
    else panic("two flocks share a place or a home")
}
