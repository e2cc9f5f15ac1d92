// The player's logbook, which is kept in the browser.
import storage
import ./rules/logbook { Choice, Logbook }
import ./rules/round { Round }

live saved = storage.slot("falconer-logbook", Logbook())

pub live book = @saved.value

pub fn record(choice: Choice, attempt: Round) { @saved.change(it => it.record(choice, attempt)) }
