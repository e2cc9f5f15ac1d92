// Makes a new morning for each date. The same date gives everyone the same one.
//
// Links and feathers are kept by date, so no change here may alter a morning. For the same reason,
// this only uses the draws that `random` promises to keep the same between releases.
import random { Rng }
import time { Date }
import ./airfield { Airfield }
import ./dull
import ./flocks { Flock, GullCount, Species, home_rank }
import ./morning { Morning }
import ./places { Place }
import ./puzzle { Puzzle }
import ./round { Round }
import ./setup { Entry, is_playable }

const flock_count = 6
const revisions = 60
const shortest_par = 3
const longest_par = 6

const weekdays: List<Text> = [
  "Monday", "Tuesday", "Wednesday", "Thursday", "Friday", "Saturday", "Sunday",
]

// Starts with a dull morning, and keeps each random change that doesn't make it duller.
pub fn morning_of(date: Date) -> Morning {
  claim is_playable(result.entries)
  claim 3 <= result.puzzle().par() <= 6
  claim never panics

  var rng = random.new(date.day_number())
  refuges = rng.sample(Place.all.filter(place => not place.is_runway()), flock_count)
  var best = Morning {
    title: "{weekdays[date.weekday() - 1]}'s gulls",
    brief: "New flocks blow in every day, and everyone gets the same ones. Can you make par?",
    entries: first_draft(edit rng, refuges),
  }

  proof refuges_make_room(best.entries, refuges)
  first_puzzle = best.puzzle()
  proof dull.has_fair_par(first_puzzle)
  var best_interest = interest(first_puzzle) else panic("the first draft is too short or too long")
  for revision in 0..revisions {
    invariant is_sound(best.entries, refuges)
    invariant shortest_par <= best.puzzle().par() <= longest_par

    var draft = best
    revise(edit rng, edit draft.entries, revision % flock_count, refuges)
    proof refuges_make_room(draft.entries, refuges)
    draft_interest = interest(draft.puzzle()) else continue
    if draft_interest >= best_interest { (best, best_interest) = (draft, draft_interest) }
  }

  proof refuges_make_room(best.entries, refuges)
  best
}

// There's a refuge for each flock, and they're different places off the runway.
spec fn are_refuges(refuges: [Place]) -> Bool {
  refuges.size == flock_count and every i in 0..flock_count {
    not refuges[i].is_runway() and every j in 0..flock_count { i == j or refuges[i] != refuges[j] }
  }
}

// A flock's list has its refuge, and no stretch of runway but its home.
spec fn has_refuge(entry: Entry, refuge: Place) -> Bool {
  favorites = entry.flock.favorites
  0 <= entry.rank < favorites.size
    and favorites.has(refuge)
    and every rank in 0..favorites.size { favorites[rank].is_runway() == (rank == home_rank) }
}

spec fn are_apart(one: Entry, other: Entry) -> Bool {
  one.flock.home() != other.flock.home()
    and one.flock.favorites[one.rank] != other.flock.favorites[other.rank]
}

// What every draft keeps to.
spec fn is_sound(entries: [Entry], refuges: [Place]) -> Bool {
  are_refuges(refuges)
    and entries.size == flock_count
    and (every i in 0..flock_count { has_refuge(entries[i], refuges[i]) })
    and every i in 0..flock_count {
      every j in 0..flock_count { i == j or are_apart(entries[i], entries[j]) }
    }
}

// With each flock at its refuge, the runway would be clear.
proof fn refuges_make_room(entries: [Entry], refuges: [Place]) {
  require is_sound(entries, refuges)
  claim is_playable(entries)

  flocks = entries.map(entry => entry.flock)
  ranks = range_list(0, flock_count).map(i => entries[i].flock.favorites.find(refuges[i]) else 0)
  prove every i in 0..flock_count { flocks[i].favorites[ranks[i]] == refuges[i] }
  prove Airfield.of(flocks, ranks) is some(goal) and goal.is_clear()
}

fn first_draft(edit rng: Rng, refuges: [Place]) -> List<Entry> {
  proved require are_refuges(refuges)
  claim is_sound(result, refuges)
  claim every entry in result { entry.rank == home_rank and entry.flock.favorites.size == 2 }
  claim never panics

  homes = rng.sample(Place.all.filter(place => place.is_runway()), flock_count)
  species = rng.sample(Species.all, flock_count).sorted_by(one => Int(one))
  sizes = rng.sample(List.filled_by(11, i => i + 2), flock_count).sorted().reversed()
  List.filled_by(flock_count, i => setup.flock(species[i], sizes[i], [homes[i], refuges[i]]))
}

// Gives one flock a new list, and a new place to start that no other flock has.
fn revise(edit rng: Rng, edit entries: List<Entry>, index: Int, refuges: [Place]) {
  proved require is_sound(entries, refuges) and 0 <= index < flock_count
  claim is_sound(entries, refuges)
  claim never panics

  refuge = refuges[index]
  var haunts = rng.sample(refuges.filter(place => place != refuge), 1 + rng.below(2)) + [refuge]
  rng.shuffle(edit haunts)
  flock = Flock { ..entries[index].flock, favorites: [entries[index].flock.home()] + haunts }
  rank = rng.below(flock.favorites.size)
  is_taken = entries.any(other => other.flock.favorites[other.rank] == flock.favorites[rank])
  entries[index] = Entry { flock, rank: if is_taken { home_rank } else { rank } }
}

// A good morning has long chains, and needs a sortie or two that only prepare for a later one.
fn interest(puzzle: Puzzle) -> Int? {
  claim (result is not none) == (shortest_par <= puzzle.par() <= longest_par)
  claim never panics

  if not (shortest_par <= puzzle.par() <= longest_par) { return none }

  var attempt = Round(puzzle)
  for flock in puzzle.solution { attempt.fly(flock) }
  bumps = attempt.chains.sum(chain => chain.size - 1)

  // There are only a few chains, so the score can't overflow.
  prove attempt.chains.size <= longest_par
  prove -longest_par <= bumps <= longest_par * Size.largest()
  preparations = puzzle.par() - puzzle.start.runway_count()
  3 * min(preparations, 2) + bumps + attempt.last_chain().size
}
