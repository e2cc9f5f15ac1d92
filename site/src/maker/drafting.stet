// The player's draft, which is kept in the browser.
import icons { Icon }
import router
import storage
import widgets/dialog
import ../rules/address
import ../rules/draft { Change, Design, Draft }
import ../rules/morning { Morning }

live saved = storage.slot("falconer-draft", Draft())

pub live design = @saved.value.design

pub fn change(wanted: Change) { @saved.change(it => it.apply(wanted)) }

pub fn replace_with(other: Design) { @saved.change(it => it.start_from(other)) }

pub view ChangeThisMorning(morning: Morning) {
  action copy_to_draft(other: Design) {
    skip if running

    // A tab that has been asleep may not have heard of the latest edits.
    @saved.read_again()
    if @saved.value.would_lose_edits(other) {
      is_agreed = await dialog.confirm(
        "Replace your draft?",
        detail: "Your changes to “{address.shown_title(@design.title)}” will be lost.",
        accept: "Replace it",
        decline: "Keep my draft",
        is_destructive: true,
      )
      if not is_agreed { return }
    }

    replace_with(other)
    router.push("/?make")
  }

  <button on.click={copy_to_draft(Design.of(morning))}>
    <Icon name={icons.pencil}/>"Change this morning"
  </button>
}
