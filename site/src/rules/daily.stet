// Makes a new morning for each date. The same date gives everyone the same one.
import random { Rng }
import time { Date }
import ./flocks { Flock, GullCount, Species, home_rank }
import ./places { Place }
import ./round { Round }
import ./season { Morning }
import ./setup { Entry }

const flock_count = 6
const revisions = 60
const shortest_par = 3
const longest_par = 6

const weekdays: List<Text> = [
  "Monday", "Tuesday", "Wednesday", "Thursday", "Friday", "Saturday", "Sunday",
]

// Starts with a dull morning, and keeps each random change that doesn't make it duller.
pub fn morning_of(date: Date) -> Morning {
  var rng = random.new(date.day_number())
  refuges = rng.sample(Place.all.filter(place => not place.is_runway()), flock_count)
  var best = Morning {
    title: "{weekdays[date.weekday() - 1]}'s gulls",
    brief: "New flocks blow in every day, and everyone gets the same ones. Can you make par?",
    entries: first_draft(edit rng, refuges),
  }

  var best_interest = interest(best)
  for revision in 0..revisions {
    var draft = best
    revise(edit rng, edit draft.entries, revision % flock_count, refuges)
    draft_interest = interest(draft)
    if draft_interest >= best_interest { (best, best_interest) = (draft, draft_interest) }
  }

  best
}

// Each flock has a refuge of its own, which stays on its list, so the runway can always be cleared.
fn first_draft(edit rng: Rng, refuges: [Place]) -> List<Entry> {
  homes = rng.sample(Place.all.filter(place => place.is_runway()), flock_count)
  species = rng.sample(Species.all, flock_count).sorted_by(one => Int(one))
  sizes = rng.sample(List.filled_by(11, i => i + 2), flock_count).sorted().reversed()
  List.filled_by(flock_count, i => setup.flock(species[i], sizes[i], [homes[i], refuges[i]]))
}

// Gives one flock a new list, and a new place to start that no other flock has.
fn revise(edit rng: Rng, edit entries: List<Entry>, index: Int, refuges: [Place]) {
  refuge = refuges[index]
  var haunts = rng.sample(refuges.filter(place => place != refuge), rng.between(1, 2)) + [refuge]
  rng.shuffle(edit haunts)
  flock = Flock { ..entries[index].flock, favorites: [entries[index].flock.home()] + haunts }
  rank = rng.below(flock.favorites.size)
  is_taken = entries.any(other => other.flock.favorites[other.rank] == flock.favorites[rank])
  entries[index] = Entry { flock, rank: if is_taken { home_rank } else { rank } }
}

// A good morning has long chains, and needs a sortie or two that only prepare for a later one.
fn interest(morning: Morning) -> Int {
  puzzle = morning.puzzle()
  if not (shortest_par <= puzzle.par() <= longest_par) { return -1 }

  var attempt = Round(puzzle.start)
  for flock in puzzle.solution { attempt.fly(flock) }
  bumps = attempt.chains.sum(chain => chain.size - 1)
  preparations = puzzle.par() - puzzle.start.runway_count()
  3 * min(preparations, 2) + bumps + attempt.last_chain().size
}
