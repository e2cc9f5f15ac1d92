// How a link spells the sorties that lead to a position, as in `common_kittiwakes_end`.
import ./airfield { Airfield }
import ./puzzle { Puzzle }
import ./round { Round, is_unfinished }
import ./solver { Plan, is_plan }
import ./spelling { Misspelling, last_word, read_species, species_word }

spec fn words_of(start: Airfield, plan: [Int]) -> [[u8]] {
  require is_plan(start, plan)

  plan.map(flock => species_word(start.flocks[flock].species).bytes) + [last_word.bytes]
}

pub spec fn spelling_of(start: Airfield, plan: [Int]) -> [u8] {
  require is_plan(start, plan)

  words_of(start, plan).join("_")
}

// Whether `text` spells some sorties that can be flown from `start`, and never clear the runway.
pub spec fn is_spelled(start: Airfield, plan: [Int], text: [u8]) -> Bool {
  not plan.is_empty() and is_unfinished(start, plan) and text == spelling_of(start, plan)
}

// A link can only tell flocks apart by their species.
spec fn has_no_species_twice(start: Airfield) -> Bool {
  every j in 0..start.flocks.size {
    every i in 0..j { start.flocks[i].species != start.flocks[j].species }
  }
}

// Gives none if there's no sortie yet, or the runway is clear.
pub fn spell_sorties(attempt: Round) -> Text? {
  claim (result is none) == (attempt.flown.is_empty() or attempt.field.is_clear())
  claim if result is some(text) { is_spelled(attempt.challenge.start, attempt.flown, text) }

  if attempt.flown.is_empty() or attempt.field.is_clear() { return none }
  var words = List<Text>()
  for flock in attempt.flown {
    words.push(species_word(attempt.field.flocks[flock].species))
  }

  words.push(last_word)
  words.join("_")
}

pub fn read_sorties(challenge: Puzzle, text: Str) -> Plan {
  spec start = challenge.start

  // Sorties that leave something to play are read back as they were flown.
  claim every plan: Plan {
    if has_no_species_twice(start) and is_spelled(start, plan, text) { succeeds and result == plan }
  }

  // Nothing else is read.
  claim if succeeds { is_spelled(start, result, text) }

  words = text.split('_').list()
  if words.last() != last_word { fail Misspelling.unfinished }
  var plan = Plan()
  for word in words[..words.size - 1] {
    species = read_species(word) else fail Misspelling.unknown_quarry
    flock = challenge.start.flocks.find_where(one => one.species == species)
      else fail Misspelling.absent_quarry
    plan.push(flock)
  }

  if plan.is_empty() { fail Misspelling.no_sorties }
  if Round.pick_up(challenge, plan).flown.is_empty() { fail Misspelling.cleared }
  plan
}
