// The bar along the top of the page, with its warning and the dialogs that it opens.
import icons { Icon }
import ./calendar
import ./help { Help }
import ./picker { Picker }
import ./progress
import ./rules/choice { Choice }
import ./sound

pub view Masthead(current: Choice?) {
  var is_picking = false
  var is_helping = false

  <header>
    <h1><img src="/icon.svg" alt=""/>"The Airfield Falconer"</h1>
    <button class="ghost" aria-label="Mornings" on.click={@is_picking = true}>
      <Icon name={icons.layout_grid}/><span class="wide-only">"Mornings"</span>
    </button>
    <a class="button ghost" aria-label="Today" href="?day={calendar.today}">
      <Icon name={icons.sunrise}/><span class="wide-only">"Today"</span>
    </a>
    <a class="button ghost" aria-label="Make" href="?make">
      <Icon name={icons.pencil}/><span class="wide-only">"Make"</span>
    </a>
    <button class="ghost" aria-label="Rules" on.click={@is_helping = true}>
      <Icon name={icons.circle_question_mark}/><span class="wide-only">"Rules"</span>
    </button>
    <button
      class="ghost"
      aria-label={if sound.is_on { "Turn sound off" } else { "Turn sound on" }}
      on.click={sound.toggle()}
    >
      <Icon name={if sound.is_on { icons.volume_2 } else { icons.volume_x }}/>
    </button>
  </header>
  if progress.warns_of_damage {
    <div class="alert warning" role="alert">
      <p>"Some of your feathers couldn't be read."</p>
      <button class="small" on.click={progress.dismiss_warning()}>"Dismiss"</button>
    </div>
  }
  if @is_picking {
    <Picker current={current} today={calendar.today} on.close={@is_picking = false}/>
  }
  if @is_helping { <Help on.close={@is_helping = false}/> }
}
