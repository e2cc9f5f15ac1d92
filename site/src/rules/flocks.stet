// What a flock is. Nothing here changes during a morning.
import ./places { Place }

pub table Species | label: Str {
  black_back      | "Black-backs"
  herring         | "Herring gulls"
  iceland         | "Iceland gulls"
  common          | "Common gulls"
  laughing        | "Laughing gulls"
  ring_bill       | "Ring-bills"
  kittiwake       | "Kittiwakes"
  little          | "Little gulls"
}

// Every gull is drawn, and a resting place has room for twelve.
pub const max_gulls = 12

pub type GullCount = Int where 1 <= it <= max_gulls

// A flock's favorite places are in order, and the first of them is its home.
pub data Flock { species: Species, size: GullCount, favorites: List<Place> }
  where favorites.size > 0

// A rank is a position on a flock's list of favorites.
pub const home_rank = 0

pub fn Flock.home(self) -> Place { @favorites[home_rank] }
