// How a link spells the sorties that lead to a position, as in `common_kittiwakes_end`.
import ./airfield { Airfield }
import ./puzzle { Puzzle }
import ./round { Round, is_unfinished }
import ./solver { Plan, is_plan, played }
import ./wording { cut_short, last_word, read_species, species_word }

spec fn words_of(start: Airfield, plan: [Int]) -> [[u8]] {
  require is_plan(start, plan)

  plan.map(flock => species_word(start.flocks[flock].species).bytes) + [last_word.bytes]
}

pub spec fn spelling_of(start: Airfield, plan: [Int]) -> [u8] {
  require is_plan(start, plan)

  words_of(start, plan).join("_")
}

// Whether `text` spells some sorties that can be flown from `start`, and never clear the runway.
pub spec fn is_spelled(start: Airfield, plan: [Int], text: [u8]) -> Bool {
  not plan.is_empty() and is_unfinished(start, plan) and text == spelling_of(start, plan)
}

// A link can only tell flocks apart by their species.
spec fn has_no_species_twice(start: Airfield) -> Bool {
  every j in 0..start.flocks.size {
    every i in 0..j { start.flocks[i].species != start.flocks[j].species }
  }
}

// Gives none if there's no sortie yet, or the runway is clear.
pub fn spell_sorties(attempt: Round) -> Text? {
  claim (result is none) == (attempt.flown.is_empty() or attempt.field.is_clear())
  claim if result is some(text) { is_spelled(attempt.challenge.start, attempt.flown, text) }

  if attempt.flown.is_empty() or attempt.field.is_clear() { return none }
  var words = List<Text>()
  for flock in attempt.flown {
    words.push(species_word(attempt.field.flocks[flock].species))
  }

  words.push(last_word)
  words.join("_")
}

pub table SortieFault | reason: Str {
  unfinished          | cut_short
  no_sorties          | "The link to a position has no sorties in it."
  unknown_quarry      | "A sortie in the link doesn't name a species."
  absent_quarry       | "The link flushes a species that isn't in this morning."
  cleared             | "The link's sorties clear the runway, which leaves nothing to play."
}

pub fn read_sorties(challenge: Puzzle, text: Str) -> Plan {
  spec start = challenge.start

  // Sorties that leave something to play are read back as they were flown.
  claim every plan: Plan {
    if has_no_species_twice(start) and is_spelled(start, plan, text) { succeeds and result == plan }
  }

  // Nothing else is read.
  claim if succeeds { is_spelled(start, result, text) }

  words = text.split('_').list()
  prove every meant: Plan {
    if is_spelled(start, meant, text) { words == words_of(start, meant) }
  }

  if words.last() != last_word { fail SortieFault.unfinished }
  var plan = Plan()
  for i, word in words[..words.size - 1] {
    invariant plan.size == i and is_plan(start, plan)
    invariant every meant: Plan {
      if has_no_species_twice(start) and is_spelled(start, meant, text) { plan == meant[..i] }
    }

    species = read_species(word) else fail SortieFault.unknown_quarry
    flock = challenge.start.flocks.find_where(one => one.species == species)
      else fail SortieFault.absent_quarry
    plan.push(flock)
  }

  prove words == words_of(start, plan)
  if plan.is_empty() { fail SortieFault.no_sorties }
  if Round.pick_up(challenge, plan).flown.is_empty() { fail SortieFault.cleared }
  plan
}

// The page opens a link by picking up the sorties that were read.
pub proof fn a_link_shows_what_its_sorties_give(challenge: Puzzle, text: Str) {
  claim if read_sorties(challenge, text) returns plan {
    shown = Round.pick_up(challenge, plan)
    shown.flown == plan
      and identical(shown.field, played(challenge.start, plan))
      and shown.feathers() == 0
  }
}

pub proof fn a_friend_sees_the_round_that_was_copied(copied: Round) {
  claim if has_no_species_twice(copied.challenge.start) and spell_sorties(copied) is some(text) {
    read_sorties(copied.challenge, text) returns plan
      and identical(Round.pick_up(copied.challenge, plan), copied)
  }
}

// With `read_sorties`' claims, this says that sorties which are cut short are never read.
pub proof fn no_sorties_begin_others(start: Airfield, short: [Int], whole: [Int], rest: [u8]) {
  require is_plan(start, short) and is_plan(start, whole) and not short.is_empty()
  claim rest.is_empty() or spelling_of(start, short) + rest != spelling_of(start, whole)

  wording.nothing_follows_the_end(
    words_of(start, short)[..short.size],
    words_of(start, whole)[..whole.size],
    rest,
  )
}
