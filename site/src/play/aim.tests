// Whose forecast shows, as the keys are used.
import test_tabs { css, wait }
import ../helpers { quiet_tab }
import ./model { ModelFlock, Quarry, fourth_morning, is_model_clear, model_flush }

with test_tabs

type Key = tab_to(Quarry) | enter | h | u | r
type Keys = List<Key> where it.size <= 12

test "on the keyboard, the forecast is always for the row that Enter would flush" (keys: Keys) {
  set_time_limit(120s)
  tab = quiet_tab("/?morning=4")
  tab.set_frame_rate(2)
  rows = fourth_morning.map(flock => "Flush the {flock.name}")
  tab.focus(rows[2])
  var flocks = fourth_morning, earlier = List<List<ModelFlock>>(), focus = 2
  for key in keys {
    match key {
      :tab_to(row) => {
        tab.focus(rows[row])
        focus = row
      }
      :enter => {
        tab.press("enter")
        wait(8s)
        earlier.push(flocks)
        _ = model_flush(edit flocks, focus)
      }
      :h => {
        tab.press("h")
        focus = rows.find_where(row => tab.has_text(css(".hint"), row)) else panic("no hint")
      }
      :u => {
        tab.press("u")
        if earlier.pop() is some(before) { flocks = before }
      }
      :r => {
        tab.press("r")
        (flocks, earlier) = (fourth_morning, [])
      }
    }

    expect tab.texts(css(".here")) == flocks.map(flock => "now at {flock.at}")

    // A clearance takes the focus to its own panel.
    if is_model_clear(flocks) { return }
    var imagined = copy flocks
    expect tab.is_focused(rows[focus]) and tab.is_visible("If you flush the {flocks[focus].name}")
    expect tab.texts(css(".chain li")) == model_flush(edit imagined, focus)
  }
}

// The browser says that the pointer has left a flock when it's the flock that moved.
test "a mouse that's resting on the picture doesn't take away a key's forecast" {
  tab = quiet_tab("/?morning=4", is_reduced: true)
  tab.press_in("Flush the Herring gulls", "enter")
  tab.hover(css("[data-target=herring]"))
  tab.press(each("u", "r"))
  wait(1s)
  expect tab.is_visible("If you flush the Herring gulls")
}
