// The player's logbook, which is kept in the browser.
import storage
import ./rules/choice { Choice }
import ./rules/logbook { Logbook }
import ./rules/round { Round }

const logbook_key = "falconer-logbook"

// This reads all of the text or none of it. If it's none, the next save keeps that text aside.
live saved = storage.slot(logbook_key, Logbook())

// The same text as it stands, for the entries that can still be read. This is never written.
live saved_text = storage.slot(logbook_key, Text(), from_text: as_it_stands)

// The damaged text whose warning was dismissed.
live dismissed = storage.slot<Text?>("falconer-dismissed-damage", none, shows_notice: false)

live salvaged = Logbook.salvage(@saved_text.value)

pub live book = @saved.value.joined(@salvaged)
pub live warns_of_damage = @saved.is_unreadable and @dismissed.value != @saved_text.value

fn as_it_stands(text: Str) -> Text? { text }

pub fn record(choice: Choice, attempt: Round) {
  // A tab that has been asleep may not have heard of the latest text.
  @saved_text.read_again()
  readable = @salvaged
  @saved.change(it => {
    it = it.joined(readable)
    it.record(choice, attempt)
  })
}

pub fn dismiss_warning() { @dismissed.set(@saved_text.value) }
