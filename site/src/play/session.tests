import test_tabs { BrowserTab, css, open_tab, wait }
import ../helpers {
  choose, common_link, copy_position, fly, fourth_key, from_link, picked_up, question, quiet_tab,
  saved_logbook, score,
}

with test_tabs

test "the flocks fly in turn, and the plane waits until the last has landed" {
  tab = open_tab("/")
  tab.click("Flush the Herring gulls")
  wait(300ms)
  expect tab.count(css(".falcon")) == 1 and tab.count(css(".perched-falcon")) == 0
  expect tab.attribute(css("[data-flock=herring]"), "transform") == "translate(530.0 410.0)"
  wait(800ms)
  for size in ["9", "6", "3"] {
    expect tab.texts(css(".flying .size-badge")) == [size]
    expect tab.count(css(".departing")) == 0 and not tab.is_visible("Cleared for takeoff")
    wait(700ms)
  }

  expect tab.attribute(css("[data-flock=kittiwake]"), "transform") == "translate(520.0 658.0)"
  expect tab.count(css(".falcon")) == 0 and tab.count(css(".perched-falcon")) == 1
  expect tab.count(css(".departing")) == 1 and tab.is_visible("Cleared for takeoff")
}

test "nothing says that the runway is clear until the birds have landed, but it already counts" {
  tab = quiet_tab("/?morning=1")
  tab.click("Flush the Herring gulls")
  for _ in 0..5 {
    wait(500ms)
    expect not tab.has_text(css("body"), "Runway clear")
    expect saved_logbook(tab) == `{"best":{"morning 1":3}}`
  }

  wait(1s)
  expect tab.count(css(".flying")) == 0 and tab.is_visible("Runway clear")
}

test "all eighteen gulls are drawn in every frame" {
  set_time_limit(120s)
  tab = open_tab("/")
  always(
    () => tab.count(css(".gull")) == 18,
    () => {
      tab.click("Flush the Herring gulls")
      wait(4s)
    },
  )
}

test "a second click hurries the birds along, and isn't another sortie" {
  tab = open_tab("/")
  tab.double_click("Flush the Kittiwakes")
  wait(600ms)
  expect score(tab) == "Sorties 1, par 1"
  expect tab.attribute(css("[data-flock=kittiwake]"), "transform") == "translate(520.0 658.0)"
}

test "Undo or Restart in mid-flight puts every flock back" {
  tab = open_tab("/")
  tab.click("Flush the Herring gulls")
  wait(1500ms)
  tab.click(each("Undo", "Restart"))
  expect tab.count(css(".resting")) == 3
  wait(5s)
  expect tab.attribute(css("[data-flock=herring]"), "transform") == "translate(530.0 410.0)"
  expect tab.texts(css(".tally")) == ["1 flock on the runway"]
}

test "with reduced motion the flocks land at once, and the next click is another sortie" {
  tab = open_tab("/")
  tab.set_reduced_motion(true)
  tab.click("Flush the Kittiwakes")
  expect tab.attribute(css("[data-flock=kittiwake]"), "transform") == "translate(520.0 658.0)"
  expect tab.count(css(".falcon")) == 0
  tab.click("Flush the Kittiwakes")
  expect score(tab) == "Sorties 2, par 1"
  tab.click("Undo")
  expect tab.texts(css(".here"))[2] == "now at Jetty"
}

test "with or without motion, only a clearance is saved, and with the feathers that it shows" {
  set_time_limit(120s)
  tab = quiet_tab("/", is_reduced: each(false, true))
  (wasted, feathers) = each((0, 3), (1, 2), (3, 1))
  for _ in 0..wasted { fly(tab, ["Kittiwakes"]) }

  // A forecast of a clear runway isn't a clearance, and nor is a hint.
  tab.hover("Flush the Herring gulls")
  tab.click("Hint")
  expect tab.texts(css(".tally")) == ["Runway clear"] and saved_logbook(tab) is none

  fly(tab, ["Herring gulls"])
  expect tab.count(css(".award .earned")) == feathers
  expect saved_logbook(tab) == `{"best":{"morning 1":` + "{feathers}}}"
}

test "a sortie that was taken back doesn't cost a feather" {
  tab = quiet_tab("/", is_reduced: each(false, true))
  fly(tab, ["Kittiwakes"])
  tab.click(each("Undo", "Restart"))
  fly(tab, ["Herring gulls"])
  expect saved_logbook(tab) == `{"best":{"morning 1":3}}`
}

// A plain model of the fourth morning, written from the brief. It shares no code with the game.
data ModelFlock { name: Text, size: Int, list: List<Text>, at: Text }

const fourth_morning: List<ModelFlock> = [
  ModelFlock { name: "Herring gulls", size: 8, list: ["Runway A", "Dunes", "Café"], at: "Dunes" },
  ModelFlock { name: "Common gulls", size: 7, list: ["Runway F", "Clover"], at: "Runway F" },
  ModelFlock { name: "Kittiwakes", size: 5, list: ["Runway B", "Clover", "Dunes"], at: "Clover" },
]

// Gives the chain in the page's words.
fn model_flush(edit flocks: List<ModelFlock>, index: Int) -> List<Text> {
  flier = copy flocks[index]
  rank = flier.list.find(flier.at) else panic("a flock is off its list")
  open = flier.list[rank + 1..].first_where(
    place => not flocks.any(other => other.at == place and other.size >= flier.size)
  )
  to: Text = open else flier.list[0]
  bumped = flocks.find_where(other => other.at == to and other.name != flier.name)
  flocks[index].at = to
  how = if to == flier.at {
    "find no room, and stay at"
  } else if open is none {
    "home to"
  } else {
    "to"
  }

  line = "{flier.size} {flier.name} {how} {to}"
  next = bumped else return [line]
  rest = model_flush(edit flocks, next)
  [line, "bumps {rest[0]}"] + rest[1..]
}

fn is_model_clear(flocks: [ModelFlock]) -> Bool {
  not flocks.any(flock => flock.at.starts_with("Runway"))
}

type Quarry = Int where 0 <= it < 3
type Step = flush(Quarry) | point(Quarry) | hint | undo | restart | pause
type Steps = List<Step> where it.size <= 12

// Takes the steps on the page and in the model, and compares them after each.
fn check_play(steps: [Step], is_reduced: Bool) {
  tab = quiet_tab("/?morning=4", is_reduced: is_reduced)
  var flocks = fourth_morning, earlier = List<List<ModelFlock>>(), best = 0
  for step in steps {
    match step {
      :flush(i) => if not is_model_clear(flocks) {
        earlier.push(flocks)
        chain = model_flush(edit flocks, i)
        fly(tab, [flocks[i].name])
        tab.hover(css("h1"))
        expect is_model_clear(flocks) or tab.texts(css(".chain li")) == chain
      }
      :point(i) => if not is_model_clear(flocks) {
        var imagined = copy flocks
        chain = model_flush(edit imagined, i)
        tab.hover("Flush the {flocks[i].name}")
        expect tab.texts(css(".chain li")) == chain
        tab.hover(css("h1"))
      }
      :hint => tab.press("h")
      :undo => {
        tab.press("u")
        if earlier.pop() is some(before) { flocks = before }
      }
      :restart => {
        tab.press("r")
        (flocks, earlier) = (fourth_morning, [])
      }
      :pause => wait(2m)
    }

    sorties = earlier.size
    if is_model_clear(flocks) {
      best = max(best, if sorties == 2 { 3 } else if sorties <= 4 { 2 } else { 1 })
    }

    expect tab.texts(css(".here")) == flocks.map(flock => "now at {flock.at}")
    expect score(tab) == "Sorties {sorties}, par 2"
    expect tab.is_visible("Cleared for takeoff") == is_model_clear(flocks)
    expect saved_logbook(tab)
      == if best > 0 { some(`{"best":{"morning 4":` + "{best}}}") } else { none }
  }
}

// Reduced motion needs a real browser, which is too slow for so many games. The next test has it.
test "whatever the player does, the page agrees with a plain model" (steps: Steps) {
  set_time_limit(120s)
  check_play(steps, false)
}

test "so it does when a clearance is undone, bettered and then done worse" {
  set_time_limit(120s)
  slow: List<Step> = [:point(1), :flush(1), :hint, :flush(2), :pause, :flush(0), :flush(2)]
  check_play(
    slow + [:undo, :point(2), :restart, :flush(0), :flush(1), :hint, :restart] + slow,
    each(false, true),
  )
}

type Key = tab_to(Quarry) | enter | h | u | r
type Keys = List<Key> where it.size <= 12

test "on the keyboard, the forecast is always for the row that Enter would flush" (keys: Keys) {
  set_time_limit(120s)
  tab = quiet_tab("/?morning=4")
  tab.set_frame_rate(2)
  rows = fourth_morning.map(flock => "Flush the {flock.name}")
  tab.focus(rows[2])
  var flocks = fourth_morning, earlier = List<List<ModelFlock>>(), focus = 2
  for key in keys {
    match key {
      :tab_to(row) => {
        tab.focus(rows[row])
        focus = row
      }
      :enter => {
        tab.press("enter")
        wait(8s)
        earlier.push(flocks)
        _ = model_flush(edit flocks, focus)
      }
      :h => {
        tab.press("h")
        focus = rows.find_where(row => tab.has_text(css(".hint"), row)) else panic("no hint")
      }
      :u => {
        tab.press("u")
        if earlier.pop() is some(before) { flocks = before }
      }
      :r => {
        tab.press("r")
        (flocks, earlier) = (fourth_morning, [])
      }
    }

    expect tab.texts(css(".here")) == flocks.map(flock => "now at {flock.at}")

    // A clearance takes the focus to its own panel.
    if is_model_clear(flocks) { return }
    var imagined = copy flocks
    expect tab.is_focused(rows[focus]) and tab.is_visible("If you flush the {flocks[focus].name}")
    expect tab.texts(css(".chain li")) == model_flush(edit imagined, focus)
  }
}

// The browser says that the pointer has left a flock when it's the flock that moved.
test "a mouse that's resting on the picture doesn't take away a key's forecast" {
  tab = quiet_tab("/?morning=4", is_reduced: true)
  tab.press_in("Flush the Herring gulls", "enter")
  tab.hover(css("[data-target=herring]"))
  tab.press(each("u", "r"))
  wait(1s)
  expect tab.is_visible("If you flush the Herring gulls")
}

type Move =
  | flush(Quarry)
  | undo
  | restart
  | reload
  | look_at_another
  | fill_or_empty_storage
  | open_others_link

// A move is made in the first tab or the second. `agrees` is the answer, if there's a question.
data Turn { is_second: Bool, move: Move, agrees: Bool }

type Turns = List<Turn> where it.size <= 8

data ModelTab { flown: List<Int> = [], is_picked_up: Bool = false, is_linked: Bool = false }

fn model_after(flown: [Int]) -> List<ModelFlock> {
  var flocks = fourth_morning
  for index in flown { _ = model_flush(edit flocks, index) }
  flocks
}

fn can_copy(model: ModelTab) -> Bool {
  not model.flown.is_empty() and not is_model_clear(model_after(model.flown))
}

fn expect_to_show(tab: BrowserTab, model: ModelTab) {
  expect tab.texts(css(".here")) == model_after(model.flown).map(flock => "now at {flock.at}")
  expect score(tab) == "Sorties {model.flown.size}, par 2"
  expect tab.is_visible(picked_up) == model.is_picked_up
  expect tab.is_visible(from_link) == model.is_linked
  expect tab.is_disabled("Copy position") != can_copy(model)
}

fn check_two_tabs(turns: [Turn]) {
  tabs = [quiet_tab("/?morning=4"), open_tab("/?morning=4")]
  var models = [ModelTab {}, ModelTab {}], kept = List<Int>(), is_full = false
  for Turn { is_second, move, agrees } in turns {
    which = if is_second { 1 } else { 0 }
    tab = tabs[which]
    var flown = copy models[which].flown
    match move {
      :flush(i) => if not is_model_clear(model_after(flown)) {
        fly(tab, [fourth_morning[i].name])
        flown.push(i)
      }
      :undo => {
        tab.press("u")
        _ = flown.pop()
      }
      :restart => {
        tab.press("r")
        flown.clear()
      }
      :reload => tab.reload()
      :look_at_another => {
        choose(tab, 1)
        expect score(tab) == "Sorties 0, par 1"
        tab.back()
      }
      :fill_or_empty_storage => {
        is_full = not is_full
        for each_tab in tabs { each_tab.set_storage_full(is_full) }
      }
      :open_others_link => if can_copy(models[1 - which]) {
        tab.visit(copy_position(tabs[1 - which]))
        flown = copy models[1 - which].flown
        models[which] = ModelTab { flown, is_linked: true }
      }
    }

    if move is :reload | :look_at_another and not models[which].is_linked {
      models[which] = ModelTab { flown: kept, is_picked_up: not kept.is_empty() }
    } else if flown != models[which].flown {
      is_asked = models[which].is_linked and not kept.is_empty() and kept != models[which].flown
      expect tab.is_visible(question) == is_asked
      if is_asked {
        tab.click(if agrees { "Replace it" } else { "Keep my game" })
        wait(8s)
      }

      if agrees or not is_asked {
        kept = if is_full or is_model_clear(model_after(flown)) { [] } else { flown }
        models[which] = ModelTab { flown }
      }
    }

    for i, each_tab in tabs { expect_to_show(each_tab, models[i]) }
  }

  expect_to_show(open_tab("/?morning=4"), ModelTab { flown: kept, is_picked_up: kept.size > 0 })
}

test "two tabs play apart, and a puzzle opens as its latest change left it" (turns: Turns) {
  set_time_limit(120s)
  check_two_tabs(turns)
}

// Few drawn games get this far. The last flush of the Common gulls would clear the runway.
test "so they do when one has played on from the link that the other is looking at" {
  set_time_limit(120s)
  (move, agrees) = (each(Move.undo, :restart, :flush(2), :flush(1)), each(false, true))
  moves: List<(Bool, Move)> = [
    (false, :flush(0)),
    (true, :open_others_link),
    (false, :flush(0)),
    (true, move),
    (true, :undo),
  ]
  check_two_tabs(moves.map(((is_second, made)) => Turn { is_second, move: made, agrees }))
}

type Errand =
  | back
  | forward
  | choose
  | reload
  | open_link(Quarry)
  | undo(agrees: Bool)
  | flush(agrees: Bool)
  | play_elsewhere

type Errands = List<Errand> where it.size <= 8

const links: List<(Text, List<Int>)> = [
  ("common_end", [1]),
  ("common_kittiwakes_end", [1, 2]),
  ("kittiwakes_end", [2]),
]

// The history has each address's sorties, and none for the player's own. Only the Kittiwakes are
// flushed, which never clears the runway.
test "by any route, the board has the address's sorties, or else my own game" (errands: Errands) {
  set_time_limit(120s)
  tab = quiet_tab(common_link)
  var history: List<List<Int>> = [[1]], at = 0, own = List<Int>()
  for errand in [Errand.choose, :flush(true), :back] + errands {
    linked = copy history[at]
    var goes_to: List<Int>? = none
    match errand {
      :back => if at > 0 {
        tab.back()
        at -= 1
      }
      :forward => if at + 1 < history.size {
        tab.forward()
        at += 1
      }
      :choose => if not linked.is_empty() {
        choose(tab, 4)
        goes_to = []
      }
      :reload => tab.reload()
      :open_link(i) => if links[i].1 != linked {
        tab.visit("/?morning=4&sorties={links[i].0}")
        goes_to = links[i].1
      }
      :undo(agrees) | :flush(agrees) => {
        var flown = if linked.is_empty() { copy own } else { copy linked }
        if errand is :undo(_) {
          tab.press("u")
          _ = flown.pop()
        } else {
          fly(tab, ["Kittiwakes"])
          flown.push(2)
        }

        is_asked = not linked.is_empty() and not own.is_empty() and own != linked
        expect tab.is_visible(question) == is_asked
        if is_asked {
          tab.click(if agrees { "Replace it" } else { "Keep my game" })
          wait(8s)
        }

        if agrees or not is_asked { (own, history[at]) = (flown, []) }
      }
      :play_elsewhere => if not linked.is_empty() {
        own = [0, 2]
        tab.store(:local, fourth_key, `{"sorties":[0,2]}`, is_heard: false)
      }
    }

    if goes_to is some(sorties) {
      at += 1
      history.truncate(at)
      history.push(sorties)
    }

    is_own = history[at].is_empty()
    shown = if is_own { copy own } else { copy history[at] }
    expect (tab.address() == "/?morning=4") == is_own
    expect tab.is_visible(from_link) != is_own
    expect tab.texts(css(".here")) == model_after(shown).map(flock => "now at {flock.at}")
    expect score(tab) == "Sorties {shown.size}, par 2"
  }
}
