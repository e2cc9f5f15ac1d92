// The Airfield Falconer. The address says which puzzle is open, so any of them can be shared.
import icons { Icon }
import locale
import time { Date }
import ./picker { Picker }
import ./progress
import ./rules/logbook { Choice }
import ./rules/season
import ./screens { DailyMorning, SeasonMorning }

var today = local_date()

fn local_date() -> Date { locale.local_date(Clock.now()) else time.date(Clock.now()) }

// A tab may be left open overnight.
task follow_the_date {
  loop {
    await sleep(1m)
    @today = local_date()
  }
}

view Page(morning: Text = "", day: Text = "") at "/" {
  // This is fixed as the page opens, so that clearing a morning doesn't whisk it away.
  var first_choice = Choice.morning(progress.book.morning_to_play())
  var is_picking = false

  live choice = read_choice(morning, day) else @first_choice

  <div class="page dark">
    <header>
      <h1><img src="/icon.svg" alt=""/>"The Airfield Falconer"</h1>
      <button class="ghost" aria-label="Mornings" on.click={@is_picking = true}>
        <Icon name={icons.layout_grid}/><span class="wide-only">"Mornings"</span>
      </button>
      <a class="button ghost" aria-label="Today" href="?day={@today}">
        <Icon name={icons.sunrise}/><span class="wide-only">"Today"</span>
      </a>
    </header>
    match @choice {
      :morning(number) => <SeasonMorning key={number} number={number} today={@today}/>
      :day(date) => <DailyMorning key={date.day_number()} date={date}/>
    }
    if @is_picking {
      <Picker current={@choice} today={@today} on.close={@is_picking = false}/>
    }
  </div>
}

// The puzzle that the address asks for, if there is such a one.
fn read_choice(morning: Str, day: Str) -> Choice? {
  if Date.parse(day) is some(date) { return Choice.day(date) }
  Choice.morning(try season.Number.of(try morning.to_int()))
}
