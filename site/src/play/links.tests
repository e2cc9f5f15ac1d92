// Links to a position, in this order: copying one, opening it, playing on from it, the question
// that a move may ask, and the ways back to my own game. refusal.tests has those that are refused.
import test_tabs { BrowserTab, css, open_tab, wait }
import ../helpers {
  after_common, after_herring, at_friends_link, at_start, choose, common_link, copy_link,
  copy_position, fly, fourth_key, friends_link, from_link, picked_up, position, question, quiet_tab,
  saved_logbook, score, tea, tea_reversed, total,
}
import ./model { Quarry, model_after }

with test_tabs

test "Copy position has every sortie, even one that lands where it was" {
  tab = open_tab("/?morning=4")
  fly(tab, ["Common gulls", "Kittiwakes"])
  link = copy_position(tab)
  expect link == friends_link
  expect position(open_tab(link, browser: "friend")) == at_friends_link
}

test "Copy position names the morning at /, and needs a sortie and a runway that isn't clear" {
  tab = open_tab("/")
  expect tab.is_disabled("Copy position")
  fly(tab, ["Kittiwakes", "Kittiwakes"])
  tab.click("Undo")
  expect copy_position(tab) == "/?morning=1&sorties=kittiwakes_end" and tab.address() == "/"
  tab.click("Flush the Herring gulls")
  expect tab.is_disabled("Copy position") and not tab.is_visible("Copied")
  wait(8s)
  expect tab.is_visible("Cleared for takeoff") and tab.is_disabled("Copy position")
  tab.click("Undo")
  expect not tab.is_disabled("Copy position") and not tab.is_visible("Copied")
}

test "a link opens at its position, saves nothing, and Undo goes back through its sorties" {
  tab = open_tab(friends_link)
  expect position(tab) == at_friends_link and score(tab) == "Sorties 2, par 2"
  expect tab.is_visible(from_link) and tab.count(css(".flying, .falcon, .hint")) == 0
  expect tab.stored_keys(:local).is_empty()
  tab.click("Undo")
  tab.click("Undo")
  expect position(tab) == at_start and not tab.is_visible(from_link)
}

test "a link's sorties count toward the hint and the feathers" {
  tab = open_tab(common_link)
  tab.click("Hint")
  expect tab.texts(css(".hint"))
    == ["Flush the Herring gulls. You can finish in 2 more, 1 over par. Undo to do better."]
  expect tab.is_visible(from_link)
  fly(tab, ["Herring gulls"])
  expect not tab.is_visible(from_link)
  fly(tab, ["Kittiwakes"])
  expect tab.is_visible("3 sorties. That's 1 over par.") and tab.count(css(".award .earned")) == 2
  expect total(tab) == "2 of 54 feathers"
}

test "a date's position opens, and is copied without a sortie that's undone" {
  tab = open_tab("/?day=2027-01-08&sorties=herring_little_herring_end")
  expect position(tab) == "3: Hay, Runway C, Runway E, Hangar, Clover, Café"
  expect score(tab) == "Sorties 3, par 6"
  tab.click("Undo")
  expect copy_position(tab) == "/?day=2027-01-08&sorties=herring_little_end"
}

test "Restart goes to the morning's start, and not to the link's position" {
  tab = open_tab("/?morning=18&sorties=black-backs_ring-bills_end")
  expect position(tab) == "2: Radar, Runway B, Rocks, Café, Runway C, Runway A, Runway F, Tower"
  tab.click("Restart")
  expect position(tab).starts_with("0: Runway E, ") and not tab.is_visible(from_link)
}

test "a made morning's position opens, and Copy link still gives its start" {
  tab = open_tab("/?title=Tea&flocks={tea_reversed}&sorties=kittiwakes_end")
  expect tab.texts(css(".heading h2")) == ["Tea"] and position(tab) == "1: Dunes, Café, Runway F"
  expect copy_link(tab) == "/?title=Tea&flocks={tea}"
  expect copy_position(tab) == "/?title=Tea&flocks={tea}&sorties=kittiwakes_end"
  fly(tab, ["Common gulls"])
  expect tab.count(css(".award .earned")) == 3
  expect saved_logbook(tab) == `{"best":{"made ` + tea + `":3}}`
}

test "a link outranks what's kept, and looking at it leaves that as it was" {
  tab = open_tab("/?morning=4")
  fly(tab, ["Herring gulls"])
  tab.visit(common_link)
  tab.reload()
  expect position(tab) == after_common
  expect tab.texts(css(".picked-up")) == [from_link]
  tab.visit("/?morning=4")
  expect position(tab) == after_herring
  expect tab.texts(css(".picked-up")) == [picked_up]
}

test "play from a link is kept, and a reload doesn't go back to the link's position" {
  set_time_limit(120s)
  (puzzle, sorties) = each(
    ("/?morning=4", "common_kittiwakes_end"),
    ("/?day=2027-01-08", "herring_little_end"),
    ("/?title=Tea&flocks={tea}", "common_common_end"),
  )
  tab = quiet_tab("{puzzle}&sorties={sorties}")
  (button, count) = each(("Flush the Herring gulls", "3: "), ("Undo", "1: "), ("Restart", "0: "))
  tab.click(button)
  left = position(tab)
  expect left.starts_with(count) and tab.address() == puzzle
  tab.reload()
  expect position(tab) == left and not tab.is_visible(from_link)
}

test "the first sortie from a link plays out, and moves neither the roster nor the focus" {
  set_time_limit(120s)
  tab = open_tab(common_link)
  tab.resize(each(320, 1280), 600)
  tab.focus("Flush the Herring gulls")
  roster = tab.bounding_box(css(".roster"))
  tab.press("enter")
  wait(1s)
  expect tab.count(css(".flying")) == 1 and not tab.is_visible(from_link)
  expect tab.is_focused("Flush the Herring gulls") and tab.bounding_box(css(".roster")) == roster
}

// A tab that has a sortie of its own kept, and is looking at a link with two others.
fn tab_at_friends_link() -> BrowserTab {
  tab = open_tab("/?morning=4")
  fly(tab, ["Herring gulls"])
  tab.visit(friends_link)
  tab
}

test "a move from a link asks before it replaces my sorties, and declining changes nothing" {
  set_time_limit(120s)
  tab = tab_at_friends_link()
  for move in ["Undo", "Restart", "u", "r", "Flush the Herring gulls"] {
    if move.size == 1 { tab.press(move) } else { tab.click(move) }
    expect tab.is_visible(question)
    if move == "u" { tab.press("escape") } else { tab.click("Keep my game") }
    expect position(tab) == at_friends_link and tab.is_visible(from_link)
    expect tab.address() == friends_link and not tab.is_visible(question)
  }

  tab.visit("/?morning=4")
  expect position(tab) == after_herring
}

test "once I agree, the move is made and kept, and the next one doesn't ask" {
  tab = tab_at_friends_link()
  tab.click("Flush the Herring gulls")
  tab.click("Replace it")
  expect position(tab) == "3: Café, Clover, Runway B" and tab.address() == "/?morning=4"
  tab.reload()
  expect position(tab) == "3: Café, Clover, Runway B"
  tab.click("Undo")
  expect position(tab) == at_friends_link and not tab.is_visible(question)
}

test "a clearance from a link earns nothing until I agree, and then leaves no sorties kept" {
  tab = open_tab("/?morning=4")
  fly(tab, ["Common gulls"])
  tab.visit("/?morning=4&sorties=herring_end")
  fly(tab, ["Common gulls"])
  expect tab.is_visible(question)
  tab.click("Keep my game")
  expect total(tab) == "0 of 54 feathers"
  fly(tab, ["Common gulls"])
  tab.click("Replace it")
  expect position(tab) == "2: Café, Clover, Dunes" and total(tab) == "3 of 54 feathers"
  tab.reload()
  expect position(tab) == at_start
}

test "a made morning's link asks about my game, whatever its title and the order of its flocks" {
  tab = open_tab("/?title=Tea&flocks={tea}")
  fly(tab, ["Kittiwakes"])
  tab.visit("/?title=Other&flocks={tea_reversed}&sorties=herring_herring_end")
  expect position(tab) == "2: Clover, Runway A, Runway F"
  tab.click("Undo")
  expect tab.is_visible(question)
  tab.click("Replace it")
  expect position(tab) == "1: Clover, Café, Runway F"
  expect tab.address() == "/?title=Other&flocks={tea}"
  tab.reload()
  expect position(tab) == "1: Clover, Café, Runway F" and tab.is_visible(picked_up)
}

test "the keys do nothing under the question, and agreeing replaces what's been kept since" {
  first = tab_at_friends_link()
  first.click("Undo")
  asking = first.screen()
  for key in ["h", "u", "r"] {
    first.press(key)
    expect first.screen() == asking
      and first.is_visible(question)
      and first.count(css(".hint")) == 0
  }

  second = open_tab("/?morning=4")
  fly(second, ["Kittiwakes"])
  expect position(second) == "2: Café, Runway F, Dunes"
  first.click("Replace it")
  expect position(first) == after_common and not first.is_visible(question)
  expect position(second) == "2: Café, Runway F, Dunes"
  second.reload()
  expect position(second) == after_common and second.is_visible(picked_up)
}

test "Change this morning from a link asks nothing, copies the start and leaves both games" {
  tab = open_tab("/?morning=4")
  fly(tab, ["Herring gulls"])
  tab.visit(common_link)
  tab.click("Change this morning")
  expect tab.count(css("dialog")) == 0 and tab.texts(css(".verdict")) == ["Par 2"]
  starts = tab.texts(css("[aria-label^='Start of'] option:checked"))
  expect starts == ["Dunes", "Runway F", "Clover"]
  tab.back()
  expect position(tab) == after_common and tab.is_visible(from_link)
  tab.visit("/?morning=4")
  expect position(tab) == after_herring and tab.is_visible(picked_up)
}

test "a link only asks if other sorties are kept at the moment of the move" {
  set_time_limit(120s)
  tab = open_tab(common_link)
  fly(tab, ["Kittiwakes"])
  expect position(tab) == at_friends_link and not tab.is_visible(question)
  tab.visit(friends_link)
  tab.click("Undo")
  expect position(tab) == after_common and not tab.is_visible(question)
  tab.visit(common_link)
  fly(open_tab("/?morning=4"), ["Herring gulls"])
  tab.click("Undo")
  expect tab.is_visible(question)
}

test "a link sees what's kept even if its tab slept, and doesn't ask about what can't be picked up" {
  tab = open_tab(friends_link)
  (sorties, asks) =
    each(("[0]", true), ("[1]", true), ("[1,2]", false), ("[0,1]", false), ("7", false))
  tab.store(:local, fourth_key, `{"sorties":` + sorties + "}", is_heard: false)
  tab.click("Restart")
  expect tab.is_visible(question) == asks
    and position(tab) == if asks { at_friends_link } else { at_start }
}

test "a hint and its forecast outlast a question that's declined, and the focus stays" {
  tab = tab_at_friends_link()
  tab.click("Hint")
  before = tab.screen()
  tab.press(each("u", "r"))
  tab.click("Keep my game")
  expect tab.screen() == before and tab.is_focused("Hint") and tab.count(css(".hint")) == 1
}

test "after a key's move is agreed to, the focused row shows its forecast for the new position" {
  tab = tab_at_friends_link()
  tab.focus("Flush the Kittiwakes")
  (key, forecast) = each(
    ("u", "find no room, and stay at"),
    ("r", "home to"),
    ("enter", "find no room, and stay at"),
  )
  tab.press(key)
  tab.press_in("Replace it", "enter")
  wait(8s)
  expect tab.is_focused("Flush the Kittiwakes") and tab.is_visible("If you flush the Kittiwakes")
  expect tab.texts(css(".chain li")) == ["5 Kittiwakes {forecast} Runway B"]
}

test "a sortie that's agreed to by touch leaves no forecast for one more tap to fly" {
  tab = tab_at_friends_link()
  for _ in 0..2 { tab.tap("Flush the Kittiwakes") }
  wait(1s)
  tab.tap("Replace it")
  wait(8s)
  tab.tap("Flush the Kittiwakes")
  expect position(tab) == "3: Dunes, Clover, Runway B"
}

test "neither a double click nor a held key answers the question" {
  tab = tab_at_friends_link()
  if each(false, true) {
    tab.double_click(each("Undo", "Flush the Herring gulls", css("[data-target=kittiwake]")))
  } else {
    tab.focus("Undo")
    tab.key_down("enter")
    for _ in 0..3 { tab.key_repeat("enter") }
    tab.key_up("enter")
  }

  expect tab.is_visible(question) and position(tab) == at_friends_link
}

test "leaving with the question open declines it" {
  tab = open_tab("/?morning=4")
  fly(tab, ["Herring gulls"])
  tab.visit(friends_link)
  choose(tab, each(1, 4))
  tab.back()
  tab.click("Restart")
  expect tab.is_visible(question)
  tab.forward()
  expect tab.count(css("dialog")) == 0 and position(open_tab("/?morning=4")) == after_herring
}

test "a game that couldn't be saved isn't asked about from a link, and opens fresh after it" {
  tab = quiet_tab(friends_link)
  choose(tab, 4)
  tab.set_storage_full(true)
  fly(tab, ["Herring gulls"])
  tab.back()
  if each(false, true) {
    tab.click("Undo")
    expect position(tab) == after_common and not tab.is_visible(question)
  } else {
    tab.forward()
    expect position(tab) == at_start
  }
}

test "Mornings and Forward lead from a link to my own game, and Back brings the link's again" {
  tab = open_tab(common_link)
  choose(tab, 4)
  expect position(tab) == at_start and not tab.is_visible(from_link)
  fly(tab, ["Herring gulls"])
  tab.click("Hint")
  tab.back()
  expect position(tab) == after_common and tab.is_visible(from_link)
  expect tab.count(css(".hint")) == 0
  tab.click("Hint")
  tab.forward()
  expect position(tab) == after_herring and tab.count(css(".hint")) == 0
  expect tab.texts(css(".picked-up")) == [picked_up]
  fly(tab, ["Common gulls"])
  expect tab.count(css(".award .earned")) == 3
}

test "Back to a link leaves none of my own birds in the air" {
  tab = open_tab(common_link)
  choose(tab, 4)
  tab.click("Flush the Kittiwakes")
  expect tab.count(css(".falcon")) == 1
  tab.back()
  expect position(tab) == after_common and tab.count(css(".flying, .falcon")) == 0
}

test "Today leads from a link to my own game" {
  tab = open_tab("/")
  tab.click("Today")
  first = tab.texts(css(".name"))[0].replace(" on the runway", "")
  fly(tab, [first])
  link = copy_position(tab)
  fly(tab, [first])
  own = position(tab)
  tab.visit(link)
  expect position(tab).starts_with("1: ") and own.starts_with("2: ")
  tab.click("Today")
  expect position(tab) == own
  tab.reload()
  expect position(tab) == own
}

test "so does a made morning's row in Mornings" {
  tab = open_tab("/?title=Tea&flocks={tea}")
  fly(tab, ["Kittiwakes"])
  tab.visit("/?title=Tea&flocks={tea}&sorties=common_common_end")
  tab.click("Mornings")
  tab.click(css(".made a"))
  expect position(tab) == "1: Dunes, Café, Runway F" and not tab.is_visible(from_link)
}

type Errand =
  | back
  | forward
  | choose
  | reload
  | open_link(Quarry)
  | undo(agrees: Bool)
  | flush(agrees: Bool)
  | play_elsewhere

type Errands = List<Errand> where it.size <= 8

const links: List<(Text, List<Int>)> = [
  ("common_end", [1]),
  ("common_kittiwakes_end", [1, 2]),
  ("kittiwakes_end", [2]),
]

// The history has each address's sorties, and none for the player's own. Only the Kittiwakes are
// flushed, which never clears the runway.
test "by any route, the board has the address's sorties, or else my own game" (errands: Errands) {
  set_time_limit(120s)
  tab = quiet_tab(common_link)
  var history: List<List<Int>> = [[1]], at = 0, own = List<Int>()
  for errand in [Errand.choose, :flush(true), :back] + errands {
    linked = copy history[at]
    var goes_to: List<Int>? = none
    match errand {
      :back => if at > 0 {
        tab.back()
        at -= 1
      }
      :forward => if at + 1 < history.size {
        tab.forward()
        at += 1
      }
      :choose => if not linked.is_empty() {
        choose(tab, 4)
        goes_to = []
      }
      :reload => tab.reload()
      :open_link(i) => if links[i].1 != linked {
        tab.visit("/?morning=4&sorties={links[i].0}")
        goes_to = links[i].1
      }
      :undo(agrees) | :flush(agrees) => {
        var flown = if linked.is_empty() { copy own } else { copy linked }
        if errand is :undo(_) {
          tab.press("u")
          _ = flown.pop()
        } else {
          fly(tab, ["Kittiwakes"])
          flown.push(2)
        }

        is_asked = not linked.is_empty() and not own.is_empty() and own != linked
        expect tab.is_visible(question) == is_asked
        if is_asked {
          tab.click(if agrees { "Replace it" } else { "Keep my game" })
          wait(8s)
        }

        if agrees or not is_asked { (own, history[at]) = (flown, []) }
      }
      :play_elsewhere => if not linked.is_empty() {
        own = [0, 2]
        tab.store(:local, fourth_key, `{"sorties":[0,2]}`, is_heard: false)
      }
    }

    if goes_to is some(sorties) {
      at += 1
      history.truncate(at)
      history.push(sorties)
    }

    is_own = history[at].is_empty()
    shown = if is_own { copy own } else { copy history[at] }
    expect (tab.address() == "/?morning=4") == is_own
    expect tab.is_visible(from_link) != is_own
    expect tab.texts(css(".here")) == model_after(shown).map(flock => "now at {flock.at}")
    expect score(tab) == "Sorties {shown.size}, par 2"
  }
}
