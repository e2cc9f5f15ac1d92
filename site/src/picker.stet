// The dialog for choosing a morning.
import icons { Icon }
import time { Date }
import widgets/dialog
import ./calendar
import ./opened { made_mornings }
import ./play/parts { Feathers }
import ./progress
import ./rules/address
import ./rules/choice { Choice }
import ./rules/puzzle { max_feathers }
import ./rules/season

const recent_days = 6

pub view Picker(current: Choice?, today: Date, on.close) {
  <dialog.Dialog class="picker" aria-label="Mornings" on.close={on.close()}>
    <header>
      <h2>"Mornings"</h2>
      <p class="total">
        "{progress.book.season_total()} of {season.length * max_feathers} feathers"
      </p>
      <button class="ghost icon" aria-label="Close" on.click={on.close()}>
        <Icon name={icons.x}/>
      </button>
    </header>
    <div class="mornings">
      for number in season.numbers {
        <a
          href="?morning={number}"
          aria-current={if current == :morning(number) { "page" }}
          on.click={on.close()}
        >
          <span class="numeral">{number}</span>
          <Feathers count={progress.book.feathers(:morning(number))}/>
          <span class="title">{season.numbered(number).title}</span>
        </a>
      }
    </div>
    <h3>"A new morning every day"</h3>
    <div class="mornings days">
      for days_ago in 0..recent_days {
        date = today.plus_days(-days_ago) else continue
        <a
          href="?day={date}"
          aria-current={if current == :day(date) { "page" }}
          on.click={on.close()}
        >
          <span class="numeral">{date.day}</span>
          <Feathers count={progress.book.feathers(:day(date))}/>
          <span class="title">
            if days_ago == 0 { "Today" } else { {calendar.caption_of(date)} }
          </span>
        </a>
      }
    </div>
    <MadeMornings current={current} on.choose={on.close()}/>
  </dialog.Dialog>
}

view MadeMornings(current: Choice?, on.choose) {
  live made = made_mornings()

  <h3>"Made mornings"</h3>

  // This takes the focus when a row is removed.
  <div tabindex="-1" class="made">
    if @made.listed.is_empty() {
      <p>"Those that you make or are sent show here once you've opened them."</p>
    }
    <ul class="mornings">
      for entry in @made.listed {
        title = address.shown_title(entry.opening.title)
        <li>
          <a
            href={address.link_to(title, entry.lineup)}
            aria-current={if current == :made(entry.lineup) { "page" }}
            on.click={on.choose()}
          >
            <span class="title">{title}</span>
            <span class="par">"Par {entry.opening.par}"</span>
            <Feathers count={progress.book.feathers(:made(entry.lineup))}/>
          </a>
          <button class="ghost icon" aria-label="Remove {title}" on.click={@made.remove(entry)}>
            <Icon name={icons.trash_2}/>
          </button>
        </li>
      }
    </ul>
  </div>
}
