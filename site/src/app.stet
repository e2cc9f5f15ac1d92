// The Airfield Falconer. The address says which puzzle is open, so any of them can be shared.
import time { Date }
import ./play/kept
import ./play/parts { Target }
import ./progress
import ./rules/daily
import ./rules/logbook { Choice, Logbook }
import ./rules/round { Round }
import ./rules/season
import ./screens { DailyMorning, SeasonMorning }
import ./sound { Speaker, WebAudio }

with Speaker = WebAudio {}

// Only a flock's button flies the falcon, apart from the sorties that are flown again to pick a
// morning up, and the trial runs that make a date's morning.
claim never uses Round.fly except [Target, Round.pick_up, daily.morning_of]

// Feathers only come from a round that's handed to `progress.record`.
claim never uses Logbook.record except [progress.record]

claim never uses Storage.set except [
  progress.record,
  progress.dismiss_warning,
  kept.save,
  sound.toggle,
]

view Page(morning: Text = "", day: Text = "") at "/" {
  // This is fixed as the page opens, so that clearing a morning doesn't whisk it away.
  var first_choice = Choice.morning(progress.book.morning_to_play())

  // Back may wake a page that the browser had put away whole. That opens its puzzle again too.
  var wakings = 0

  task notice_waking {
    loop {
      await Window.wait_for(["pagehide"])
      await Window.wait_for(["pageshow"])
      @wakings += 1
    }
  }

  match read_choice(morning, day) else @first_choice {
    :morning(number) => <SeasonMorning key={(number, @wakings)} number={number}/>
    :day(date) => <DailyMorning key={(date.day_number(), @wakings)} date={date}/>
  }
}

// The puzzle that the address asks for, if there is such a one.
fn read_choice(morning: Str, day: Str) -> Choice? {
  if Date.parse(day) is some(date) { return Choice.day(date) }
  Choice.morning(try season.Number.of(try morning.to_int()))
}
