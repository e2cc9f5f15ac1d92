// The morning that the player is making. It's always within the limits, but may have no par.
import json { Json }
import ./address { Title, max_title, shown_title, untitled }
import ./flocks { Flock, GullCount, Species, home_rank }
import ./lineup { Lineup, is_within_limits }
import ./morning { Morning }
import ./places { Place }
import ./season
import ./setup { Entry }

// The flocks are in the order they were added, so that none moves while it's being changed.
pub type Design { pub readonly title: Title, pub readonly entries: List<Entry> }
  claim is_within_limits(@entries)

pub Design is Json

pub fn Design.of(morning: Morning) -> Design {
  claim result.title == morning.title or (result.title == "" and morning.title == untitled)
  claim result.entries == morning.entries

  if not is_within_limits(morning.entries) { panic("a morning is outside the maker's limits") }

  // An untitled morning's field is left empty, ready to type in.
  title = if morning.title == untitled { Title("") } else { Title(morning.title) }
  Design { title, entries: morning.entries }
}

pub fn Design.is_same_morning(self, other: Design) -> Bool {
  shown_title(@title) == shown_title(other.title)
    and Lineup.of(@entries) == Lineup.of(other.entries)
}

// A change to one flock. The numbers are ranks on its list.
pub type Tweak =
  | species(Species)
  | size(GullCount)
  | start(Int)
  | place(Int, Place)
  | add_place
  | remove_place(Int)
  | move_up(Int)

pub type Change = title(Text) | add_flock | remove_flock(Int) | flock(Int, Tweak)

// A change that would go outside the limits does nothing.
fn Design.apply(edit self, change: Change) {
  claim if change is :title(_) { @entries == old @entries } else { @title == old @title }

  if change is :title(typed) { @title = fit_title(typed, @title) }
  if changed(@entries, change) is some(entries) and is_within_limits(entries) { @entries = entries }
}

// If it's too long, what was just typed or pasted is cut, and not the text that follows it.
fn fit_title(typed: Str, was: Title) -> Title {
  if Title.of(typed) is some(title) { return title }
  head = typed.common_prefix(was).size
  tail = typed[head..].common_suffix(was[head..])
  Title(typed.first_chars(max_title - tail.char_count()) + tail)
}

// Gives none if the flocks stay as they are. Another tab may have removed the one that's meant.
fn changed(entries: [Entry], change: Change) -> List<Entry>? {
  var next: List<Entry> = entries
  match change {
    :title(_) => return none
    :add_flock => {
      species = try Species.all.first_where(one => entries.all(it => it.flock.species != one))
      home = try quietest_first(entries).first()
      next.push(setup.flock(species, 1, [home, try refuge(entries, [home])]))
    }
    :remove_flock(index) => {
      _ = try entries.get(index)
      _ = next.remove(index)
    }
    :flock(index, tweak) => {
      entry = try entries.get(index)

      // With all eight species out, a flock can only change its own by swapping.
      if tweak is :species(one)
          and entries.find_where(it => it.flock.species == one) is some(other) {
        next[other].flock.species = entry.flock.species
      }

      next[index] = try tweaked(entry, tweak, entries)
    }
  }

  next
}

fn tweaked(entry: Entry, tweak: Tweak, entries: [Entry]) -> Entry? {
  var flock = entry.flock, places = entry.flock.favorites, start = entry.start()
  match tweak {
    :species(one) => flock.species = one
    :size(size) => flock.size = size
    :start(rank) => start = try places.get(rank)
    :place(rank, place) => {
      if (try places.get(rank)) == start { start = place }
      places[rank] = place
    }
    :add_place => places.push(try refuge(entries, places))
    :remove_place(rank) => {
      _ = try places.get(rank)
      _ = places.remove(rank)
    }
    :move_up(rank) => if 0 < rank < places.size { places.swap(rank - 1, rank) }
  }

  // A flock whose start has been taken off its list starts at home.
  rank = places.find(start) else home_rank
  Entry { flock: Flock { ..flock, favorites: places }, rank }
}

// New places are chosen so as to clash with the other flocks as seldom as they can.
fn quietest_first(entries: [Entry]) -> List<Place> {
  Place.all.sorted_by(
    place => (
      entries.any(it => it.flock.home() == place),
      entries.count(it => it.flock.favorites.has(place)),
    )
  )
}

fn refuge(entries: [Entry], listed: [Place]) -> Place? {
  quietest_first(entries).first_where(place => not place.is_runway() and not listed.has(place))
}

// `copied` is the morning that the draft last started from.
pub type Draft { pub readonly design: Design, copied: Design }

pub Draft is Json

pub fn Draft.new() -> Draft {
  first = Design.of(season.numbered(1))
  Draft { design: first, copied: first }
}

pub fn Draft.apply(edit self, change: Change) { @design.apply(change) }

// Whether starting from that morning would lose something that the player has made.
pub fn Draft.would_lose_edits(self, other: Design) -> Bool {
  not @design.is_same_morning(@copied) and not @design.is_same_morning(other)
}

// A draft that already is that morning stays as it is, so that its edits are still asked about.
pub fn Draft.start_from(edit self, other: Design) {
  claim @design.is_same_morning(other)

  if not @design.is_same_morning(other) { (@design, @copied) = (other, other) }
}
