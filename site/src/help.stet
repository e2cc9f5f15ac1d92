// The rules and the keys, as the player is told them.
import icons { Icon }
import widgets/dialog
import widgets/shortcuts { Command }

pub type Order = hint | undo | restart

pub const commands: List<Command<Order>> = [
  Command { id: Order.hint, label: "Get a hint", keys: "h" },
  Command { id: Order.undo, label: "Undo a sortie", keys: "u" },
  Command { id: Order.restart, label: "Restart the morning", keys: "r" },
]

pub view Rules() {
  <ol class="rules">
    <li>
      "A flushed flock takes the "
      <b>"next place on its list"</b>
      " that's empty or held by a smaller flock."
    </li>
    <li>"The smaller flock is " <b>"bumped"</b> ", and does the same in turn."</li>
    <li>"A flock that runs out of places " <b>"goes home"</b> ", to the first on its list."</li>
  </ol>
}

pub view Help(on.close) {
  <dialog.Dialog aria-label="How to play" on.close={on.close()}>
    <header>
      <h2>"How to play"</h2>
      <button class="ghost icon" aria-label="Close" on.click={on.close()}>
        <Icon name={icons.x}/>
      </button>
    </header>
    <p>
      "Settle every flock on the grass, the roofs or the shore, so that the morning flight can leave. "
      "Each sortie of your falcon flushes one flock. A flock's number is how many gulls it has."
    </p>
    <Rules/>
    <p>
      "Par is the fewest sorties that can do it. Make par for three feathers, or come within two of it "
      "for two. The falcon never catches anyone."
    </p>
    <shortcuts.Sheet commands={commands}/>
  </dialog.Dialog>
}
