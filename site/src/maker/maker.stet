// The screen for making a morning.
import icons { Icon }
import router
import ../layout { Layout }
import ../rules/address { max_title, untitled }
import ../rules/lineup { Lineup, max_flocks }
import ../scene/map { DraftMap }
import ../sharing { CopyLink }
import ./card { FlockCard }
import ./drafting

pub view Maker() {
  // The flock whose card last had the focus.
  var chosen: Int? = none

  // The solver can take a moment, so it doesn't follow the title.
  live entries = drafting.design.entries
  live lineup = Lineup.of(@entries) else panic("a draft is always within the limits")
  live verdict = @lineup.judge()
  live link = if @verdict is :playable(_) {
    some(address.link_to(drafting.design.title, @lineup))
  } else {
    none
  }

  fn add_flock() {
    drafting.change(:add_flock)
    Window.focus("flock-{@entries.size - 1}")
  }

  <Layout current={none} class="long-desk">
    view heading() {
      <h2>"Make a morning"</h2>
      <label class="title">
        "Title"
        <input
          placeholder={untitled}
          autocomplete="off"
          aria-describedby="title-limit"
          value={Text(drafting.design.title)}
          on.input={drafting.change(:title(value))}
        />
      </label>
      <small id="title-limit">"Up to {max_title} characters"</small>
    }
    view picture() { <DraftMap entries={@entries} chosen={@chosen}/> }
    view strip() {
      <div class="outcome">
        match @verdict {
          :playable(puzzle) => <p class="verdict par">"Par {puzzle.par()}"</p>
          :flawed(flaw) => <p class="verdict">{flaw.reason()}</p>
        }
        <div class="row">
          <button
            class="primary"
            disabled={@link is none}
            on.click={if @link is some(link) { router.push(link) }}
          >
            <Icon name={icons.play}/>"Play"
          </button>
          <CopyLink link={@link}/>
        </div>
      </div>
    }
    view desk() {
      // This takes the focus when a flock is removed.
      <div class="cards" tabindex="-1">
        for i, entry in @entries key i {
          <FlockCard
            entries={@entries}
            index={i}
            entry={entry}
            on.focusin={@chosen = i}
            on.tweak={drafting.change(:flock(i, value))}
            on.remove={drafting.change(:remove_flock(i))}
          />
        }
      </div>
      <button disabled={@entries.size == max_flocks} on.click={add_flock()}>
        <Icon name={icons.plus}/>"Add a flock"
      </button>
    }
  </Layout>
}
