// The flocks of a made morning, and whether they make a puzzle.
import ./flocks { Species }
import ./places { Place }
import ./puzzle { Puzzle }
import ./setup { Entry, is_playable }
import ./solver { has_room }

pub const max_flocks = 8
pub const min_places = 2
pub const max_places = 4

// Whether a flock lists two to four different places, and starts at one of them.
pub fn has_fair_list(entry: Entry) -> Bool {
  places = entry.flock.favorites
  min_places <= places.size <= max_places
    and 0 <= entry.rank < places.size
    and every j in 0..places.size {
      every i in 0..j { places[i] != places[j] }
    }
}

pub fn is_within_limits(entries: [Entry]) -> Bool {
  1 <= entries.size <= max_flocks and entries.all(has_fair_list) and every j in 0..entries.size {
    every i in 0..j { entries[i].flock.species != entries[j].flock.species }
  }
}

// The largest flock comes first, and ties go by species.
fn roster_key(entry: Entry) -> (Int, Int) { (-Int(entry.flock.size), Int(entry.flock.species)) }

// The flocks and their starts are all that makes a made morning the puzzle that it is. They're in
// roster order, so that a kept sortie means the same flock, whichever link opens it.
pub type Lineup { pub readonly entries: List<Entry> }
  claim is_within_limits(@entries)
  claim every i in 1..@entries.size { roster_key(@entries[i - 1]) < roster_key(@entries[i]) }

pub fn Lineup.of(entries: [Entry]) -> Lineup? {
  claim (result is not none) == is_within_limits(entries)
  claim if result is some(lineup) { is_permutation(lineup.entries, entries) }

  if not is_within_limits(entries) { return none }
  Lineup { entries: entries.sorted_by(roster_key) }
}

pub proof fn order_makes_no_difference(one: Lineup, other: Lineup) {
  claim is_permutation(one.entries, other.entries) == (one == other)

  if is_permutation(one.entries, other.entries) {
    permutation_sorted(one.entries, other.entries, (a, b) => roster_key(a) < roster_key(b))
  }
}

pub type Flaw =
  | listed_home(lister: Species, owner: Species, place: Place)
  | shared_start(one: Species, other: Species, place: Place)
  | already_clear
  | no_room

pub fn Flaw.reason(self) -> Text {
  match self {
    :listed_home(lister, owner, place) =>
      "The {lister.label} list {place.label}, which is the home of the {owner.label}."
    :shared_start(one, other, place) =>
      "The {one.label} and the {other.label} both start at {place.label}."
    :already_clear => "The runway is already clear."
    :no_room => "The runway can't be cleared."
  }
}

pub type Verdict = playable(Puzzle) | flawed(Flaw)

spec fn lists_home(lister: Entry, owner: Entry) -> Bool {
  lister.flock.species != owner.flock.species and lister.flock.favorites.has(owner.flock.home())
}

spec fn share_start(one: Entry, other: Entry) -> Bool {
  one.flock.species != other.flock.species and one.start() == other.start()
}

// Gives the puzzle, or the first reason why there's none.
pub fn Lineup.judge(self) -> Verdict {
  spec is_home_listed = any one in @entries {
    any other in @entries { lists_home(one, other) }
  }

  spec is_start_shared = any one in @entries {
    any other in @entries { share_start(one, other) }
  }

  spec is_clear = every entry in @entries { not entry.start().is_runway() }
  spec flocks = @entries.map(entry => entry.flock)
  claim match result {
    :flawed(:listed_home(lister, owner, place)) => any one in @entries {
      any other in @entries {
        lists_home(one, other)
          and (one.flock.species, other.flock.species, other.flock.home()) == (lister, owner, place)
      }
    }
    :flawed(:shared_start(first, second, place)) => not is_home_listed and any one in @entries {
      any other in @entries {
        share_start(one, other)
          and (one.flock.species, other.flock.species, one.start()) == (first, second, place)
      }
    }
    :flawed(:already_clear) => not is_home_listed and not is_start_shared and is_clear
    :flawed(:no_room) =>
      not is_home_listed and not is_start_shared and not is_clear and not has_room(flocks)
    :playable(puzzle) =>
      puzzle.start.flocks == flocks and puzzle.start.ranks == @entries.map(entry => entry.rank)
  }

  // No puzzle is refused, and none hands out feathers for nothing.
  claim (result is :playable(_)) == (is_playable(@entries) and not is_clear)
  claim if result is :playable(puzzle) { not puzzle.start.is_clear() and puzzle.par() > 0 }
  claim never panics

  for i, lister in @entries {
    invariant every one in @entries[..i] {
      every other in @entries { not lists_home(one, other) }
    }

    for j, owner in @entries {
      invariant every other in @entries[..j] { not lists_home(lister, other) }

      if i != j and lister.flock.favorites.has(owner.flock.home()) {
        return :flawed(:listed_home(lister.flock.species, owner.flock.species, owner.flock.home()))
      }
    }
  }

  for i, one in @entries {
    invariant every a in @entries[..i] {
      every b in @entries { not share_start(a, b) }
    }

    for j, other in @entries {
      invariant every b in @entries[..j] { not share_start(one, b) }

      if i != j and one.start() == other.start() {
        return :flawed(:shared_start(one.flock.species, other.flock.species, one.start()))
      }
    }
  }

  start = setup.airfield_of(@entries)
  if start.is_clear() { return :flawed(:already_clear) }
  :playable(Puzzle.of(start) else return :flawed(:no_room))
}
