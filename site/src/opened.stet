// The made mornings that this browser has opened.
//
// Each has its own key, so neither damage nor another tab's save can reach the others.
import json { Json }
import storage
import ./rules/address { Title }
import ./rules/lineup { Lineup }
import ./rules/spelling { read_flocks, spell }

const prefix = "falconer-made/"

type Par = Int where it > 0

// Turns count up with each opening. The time wouldn't do, since a clock can be put back.
pub data Opening is Json { title: Title, par: Par, turn: u32 }

pub data Listed { key storage_key: Text, lineup: Lineup, opening: Opening }

fn key_of(lineup: Lineup) -> Text { prefix + spell(lineup) }

fn read_entry(key: Str) -> Listed? {
  lineup = read_flocks(try key.strip_prefix(prefix)) catch _ { return none }
  if key != key_of(lineup) { return none }
  opening = try json.try_decode<Opening>(try Storage.get(:local, key))
  Listed { storage_key: key, lineup, opening }
}

// Those that can be read, latest first.
fn read_all() -> List<Listed> {
  Storage.keys(:local).filter_map(key => read_entry(key)).sorted_by(it => -Int(it.opening.turn))
}

pub helper made_mornings() {
  pub var listed = read_all()

  live other_tabs = storage.watch(prefix, on.outside_change: @listed = read_all())

  pub fn remove(entry: Listed) {
    unlist(entry)
    @listed = read_all()
  }
}

// Puts a morning at the top of the list as it opens.
pub view NoteOpening(title: Title, lineup: Lineup, par: Int) {
  // If storage is full, the first sortie says so.
  live slot = storage.slot<Opening?>(key_of(lineup), none, shows_notice: false)

  task note_opening {
    restart on title

    list(@slot, title, par)
  }
}

// These two are outside the views so that the page's claim about saving can name them.
pub fn list(slot: storage.slot<Opening?>, title: Title, par: Par) {
  turn = read_all().filter_map(it => it.opening.turn.checked_add(1)).max() else 0
  slot.set(Opening { title, par, turn })
}

pub fn unlist(entry: Listed) { _ = Storage.set(:local, entry.storage_key, none) }
