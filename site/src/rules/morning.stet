// A puzzle as it's written down, whether it's of the season, of a date or made by a player.
import ./puzzle { Puzzle }
import ./setup { Entry, airfield_of }

pub data Morning { title: Text, brief: Text, entries: List<Entry> }

pub fn Morning.puzzle(self) -> Puzzle {
  Puzzle.of(airfield_of(@entries)) else panic("a morning can't be cleared")
}
