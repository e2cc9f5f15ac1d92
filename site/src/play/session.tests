// Generated games in one tab, compared with the plain model.
import test_tabs { css, wait }
import ../helpers { fly, quiet_tab, saved_logbook, score }
import ./model { ModelFlock, Quarry, fourth_morning, is_model_clear, model_flush }

with test_tabs

type Step = flush(Quarry) | point(Quarry) | hint | undo | restart | pause
type Steps = List<Step> where it.size <= 12

// Takes the steps on the page and in the model, and compares them after each.
fn check_play(steps: [Step], is_reduced: Bool) {
  tab = quiet_tab("/?morning=4", is_reduced: is_reduced)
  var flocks = fourth_morning, earlier = List<List<ModelFlock>>(), best = 0
  for step in steps {
    match step {
      :flush(i) => if not is_model_clear(flocks) {
        earlier.push(flocks)
        chain = model_flush(edit flocks, i)
        fly(tab, [flocks[i].name])
        tab.hover(css("h1"))
        expect is_model_clear(flocks) or tab.texts(css(".chain li")) == chain
      }
      :point(i) => if not is_model_clear(flocks) {
        var imagined = copy flocks
        chain = model_flush(edit imagined, i)
        tab.hover("Flush the {flocks[i].name}")
        expect tab.texts(css(".chain li")) == chain
        tab.hover(css("h1"))
      }
      :hint => tab.press("h")
      :undo => {
        tab.press("u")
        if earlier.pop() is some(before) { flocks = before }
      }
      :restart => {
        tab.press("r")
        (flocks, earlier) = (fourth_morning, [])
      }
      :pause => wait(2m)
    }

    sorties = earlier.size
    if is_model_clear(flocks) {
      best = max(best, if sorties == 2 { 3 } else if sorties <= 4 { 2 } else { 1 })
    }

    expect tab.texts(css(".here")) == flocks.map(flock => "now at {flock.at}")
    expect score(tab) == "Sorties {sorties}, par 2"
    expect tab.is_visible("Cleared for takeoff") == is_model_clear(flocks)
    expect saved_logbook(tab)
      == if best > 0 { some(`{"best":{"morning 4":` + "{best}}}") } else { none }
  }
}

// Reduced motion needs a real browser, which is too slow for so many games. The next test has it.
test "whatever the player does, the page agrees with a plain model" (steps: Steps) {
  set_time_limit(120s)
  check_play(steps, false)
}

test "so it does when a clearance is undone, bettered and then done worse" {
  set_time_limit(120s)
  slow: List<Step> = [:point(1), :flush(1), :hint, :flush(2), :pause, :flush(0), :flush(2)]
  check_play(
    slow + [:undo, :point(2), :restart, :flush(0), :flush(1), :hint, :restart] + slow,
    each(false, true),
  )
}
