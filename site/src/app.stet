// The Airfield Falconer. The address says which puzzle is open, so any of them can be shared.
import router
import widgets/dialog
import ./maker/drafting
import ./maker/maker { Maker }
import ./opened
import ./play/kept
import ./play/target { Target }
import ./progress
import ./refusal { Refusal }
import ./rules/address
import ./rules/daily
import ./rules/draft { Draft }
import ./rules/logbook { Logbook }
import ./rules/round { Round }
import ./rules/source
import ./screens { PuzzleScreen }
import ./sound { Speaker, WebAudio }

with Speaker = WebAudio {}

// Only a flock's button flies the falcon, apart from the sorties that are flown again to pick a
// morning up, and the trial runs that make a date's morning.
claim never uses Round.fly except [Target, Round.pick_up, daily.morning_of]

// Feathers only come from a round that's handed to `progress.record`.
claim never uses Logbook.record except [progress.record]

// An edited draft is only replaced once the player has agreed.
claim never uses Draft.start_from except [drafting.replace_with]

claim before drafting.replace_with(other) {
  Draft.would_lose_edits(other: other) returned false or dialog.confirm returned true
}

// Sorties are only kept once it's been found that no other game would be lost, or the player
// agrees.
claim before kept.save(_, _, _) {
  source.would_lose_game returned false or dialog.confirm returned true
}

claim never uses Storage.set except [
  progress.record,
  progress.dismiss_warning,
  kept.save,
  drafting.change,
  drafting.replace_with,
  opened.list,
  opened.unlist,
  sound.toggle,
]

view Page() at "/" {
  // This is fixed as the page opens, so that clearing a morning doesn't whisk it away.
  var first_morning = progress.book.morning_to_play()

  // Back may wake a page that the browser had put away whole. That opens its puzzle again too.
  var wakings = 0

  task notice_waking {
    loop {
      await Window.wait_for(["pagehide"])
      await Window.wait_for(["pageshow"])
      @wakings += 1
    }
  }

  live visit = address.visit_of(router.url, @first_morning)

  match @visit.route {
    :play(request) => <PuzzleScreen
      key={(request.choice.saved_name(), @wakings)}
      request={request}
      source={@visit.source}
    />
    :maker => <Maker/>
    :refused(reason) => <Refusal
      reason={reason}
      on.leave={@first_morning = progress.book.morning_to_play()}
    />
  }
}
