// The player's draft, which is kept in the browser.
import storage
import ../rules/draft { Change, Draft }

live saved = storage.slot("falconer-draft", Draft())

pub live design = @saved.value.design

pub fn change(wanted: Change) { @saved.change(it => it.apply(wanted)) }
