// The sorties of each unfinished puzzle, which are kept in the browser.
import json { Json }
import storage
import ../rules/choice { Choice }
import ../rules/round { Round }
import ../rules/solver { Plan }

// The flock that each sortie flushed, by its position in the roster.
pub data Kept is Json { sorties: Plan }

// One notice is enough, for all the puzzles, until a save has worked again.
var has_warned = false

// Each puzzle has its own key, so neither damage nor another tab's save can reach the others.
pub helper kept_sorties(choice: Choice) {
  var shows_notice = not @has_warned

  live key = "falconer-sorties/{choice.saved_name()}"
  live saved = storage.slot(@key, Kept { sorties: [] }, shows_notice: @shows_notice)

  // The slot wouldn't do, since it may have slept through another tab's save, or hold one that
  // failed.
  pub fn read() -> Plan {
    text = Storage.get(:local, @key) else return []
    json.try_decode<Kept>(text)?.sorties else []
  }

  pub fn keep(attempt: Round) { save(@saved, @key, attempt) }
}

// This is outside the helper so that the page's claim about saving can name it.
pub fn save(slot: storage.slot<Kept>, key: Str, attempt: Round) {
  // If the save fails, what was there mustn't be picked up, since the player has moved on.
  _ = Storage.set(:local, key, none)
  slot.set(Kept { sorties: attempt.to_keep() })
  @has_warned = slot.has_failed
}
