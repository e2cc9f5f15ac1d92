import icons { Icon }
import ./picker { Picker }
import ./play/board { Board }
import ./progress
import ./rules/logbook { Choice }
import ./rules/season

view Page(morning: Text = "") at "/" {
  // This is fixed as the page opens, so that clearing a morning doesn't whisk it away.
  var first_choice = Choice.morning(progress.book.morning_to_play())
  var is_picking = false

  live choice = read_choice(morning) else @first_choice

  <div class="page dark">
    <header>
      <h1><img src="/icon.svg" alt=""/>"The Airfield Falconer"</h1>
      <button class="ghost" aria-label="Mornings" on.click={@is_picking = true}>
        <Icon name={icons.layout_grid}/><span class="wide-only">"Mornings"</span>
      </button>
    </header>
    match @choice {
      :morning(number) => <SeasonMorning key={number} number={number}/>
    }
    if @is_picking {
      <Picker current={@choice} on.close={@is_picking = false}/>
    }
  </div>
}

// The puzzle that the address asks for, if there is such a one.
fn read_choice(morning: Str) -> Choice? {
  Choice.morning(try season.Number.of(try morning.to_int()))
}

view SeasonMorning(number: season.Number) {
  <Board
    morning={season.numbered(number)}
    caption="Morning {number} of {season.length}"
    on.clear={progress.record(:morning(number), value)}
  >
    if number < season.length {
      <a class="button primary" href="?morning={number + 1}" autofocus>
        "Next morning"<Icon name={icons.arrow_right}/>
      </a>
    }
  </Board>
}
