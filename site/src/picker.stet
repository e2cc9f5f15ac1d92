// The dialog for choosing a morning.
import icons { Icon }
import widgets/dialog
import ./play/parts { Feathers }
import ./progress
import ./rules/logbook { Choice }
import ./rules/puzzle { max_feathers }
import ./rules/season

pub view Picker(current: Choice, on.close) {
  <dialog.Dialog class="picker" aria-label="Mornings" on.close={on.close()}>
    <header>
      <h2>"Mornings"</h2>
      <p class="total">
        "{progress.book.season_total()} of {season.length * max_feathers} feathers"
      </p>
      <button class="ghost icon" aria-label="Close" on.click={on.close()}>
        <Icon name={icons.x}/>
      </button>
    </header>
    <div class="mornings">
      for number in season.numbers {
        <a
          href="?morning={number}"
          aria-current={if current == :morning(number) { "page" }}
          on.click={on.close()}
        >
          <span class="numeral">{number}</span>
          <Feathers count={progress.book.feathers(:morning(number))}/>
          <span class="title">{season.numbered(number).title}</span>
        </a>
      }
    </div>
  </dialog.Dialog>
}
