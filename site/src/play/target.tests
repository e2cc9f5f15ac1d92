import test_tabs { BrowserTab, css, open_tab, wait }
import ../helpers { after_common, position, quiet_tab, score }

with test_tabs

test "with reduced motion, a double click is still one sortie" {
  tab = open_tab("/?morning=4")
  tab.set_reduced_motion(true)
  tab.double_click("Flush the Herring gulls")
  expect score(tab) == "Sorties 1, par 2"
}

type Gesture = click | double_click | two_taps | enter | space | held_enter

fn make(gesture: Gesture, tab: BrowserTab, button: Str) {
  match gesture {
    :click => tab.click(button)
    :double_click => tab.double_click(button)
    :two_taps => for _ in 0..2 { tab.tap(button) }
    :enter => tab.press_in(button, "enter")
    :space => tab.press_in(button, "space")
    :held_enter => {
      tab.focus(button)
      tab.key_down("enter")
      for _ in 0..3 { tab.key_repeat("enter") }
      tab.key_up("enter")
    }
  }
}

// These kittiwakes find no room, so their button in the picture stays under the pointer.
test "each way of flying the falcon is exactly one sortie, with or without motion" {
  set_time_limit(120s)
  tab = open_tab("/?morning=16")
  tab.set_reduced_motion(each(false, true))
  make(each(Gesture.all), tab, each("Flush the Kittiwakes", css("[data-target=kittiwake]")))
  expect score(tab) == "Sorties 1, par 5"
}

test "a double click on a flock in the picture hurries it" {
  tab = open_tab("/")
  tab.double_click(css("[data-target=kittiwake]"))
  wait(600ms)
  expect tab.count(css(".falcon")) == 0 and score(tab) == "Sorties 1, par 1"
}

test "one tap on the roster hurries the birds" {
  tab = open_tab("/")
  for _ in 0..3 { tab.tap("Flush the Kittiwakes") }
  wait(600ms)
  expect tab.count(css(".falcon")) == 0 and score(tab) == "Sorties 1, par 1"
}

// At this moment the first flock has landed, the second is flying and the third is waiting. Left
// alone, they'd take another 1.3 seconds.
test "a press on any flock, wherever it's drawn, hurries the sortie and isn't another" {
  set_time_limit(120s)
  tab = open_tab("/?morning=9")
  tab.click("Flush the Black-backs")
  wait(1700ms)
  (area, drawn) = each(
    (".picture", "[data-flock=black_back]"),
    (".picture", "[data-flock=herring]"),
    (".picture", "[data-flock=common]"),
    (".roster", ".roster li:first-child"),
  )
  (frame, flock) = (tab.bounding_box(css(area)), tab.bounding_box(css(drawn)))
  (x, y) = (flock.x - frame.x + flock.width / 2.0, flock.y - frame.y + flock.height / 2.0)
  is_finger = each(false, true)
  if is_finger {
    tab.finger_down(css(area), x, y)
    tab.finger_up()
  } else {
    tab.point_at(css(area), x, y)
    tab.pointer_down()
    tab.pointer_up()
  }

  expect tab.count(css(".flying")) > 0
  wait(500ms)
  expect tab.count(css(".flying")) == 0 and score(tab) == "Sorties 1, par 3"
}

test "if the mouse is on another flock, a key first shows the focused row's forecast" {
  tab = quiet_tab("/?morning=4")
  tab.focus("Flush the Kittiwakes")
  tab.hover(each("Flush the Herring gulls", css("[data-target=herring]")))
  key = each("enter", "space")
  tab.press(key)
  expect score(tab) == "Sorties 0, par 2"
  expect tab.texts(css(".chain li")) == ["5 Kittiwakes home to Runway B"]

  tab.press(key)
  expect score(tab) == "Sorties 1, par 2"
  expect tab.texts(css(".here")) == ["now at Dunes", "now at Runway F", "now at Runway B"]
}

test "a tap that hurries the birds picks no flock, so flying again takes two more" {
  tab = open_tab("/?morning=4")
  for _ in 0..2 { tab.tap("Flush the Common gulls") }
  wait(1s)
  tab.tap("Flush the Herring gulls")
  wait(1s)
  expect position(tab) == after_common and tab.count(css(".flying, .arrow")) == 0
  tab.tap("Flush the Herring gulls")
  expect position(tab) == after_common
  expect tab.is_visible("If you flush the Herring gulls")
  tab.tap("Flush the Herring gulls")
  expect position(tab) == "2: Café, Clover, Runway B"
}

// A key leaves its row's forecast waiting for the landing, and so does a mouse that has moved.
test "however a flight began, and wherever and whenever it's tapped, two more taps fly again" {
  set_time_limit(120s)
  tab = quiet_tab("/?morning=4")
  tab.set_frame_rate(4)
  (row, gesture) = ("Flush the Common gulls", each(Gesture.two_taps, :enter, :click))
  make(gesture, tab, row)
  wait(600ms)
  if gesture == :click { tab.point_at(row, 30.0, 10.0) }
  tapped = each(row, "Flush the Kittiwakes", css("[data-target=common]"), css(".picture"))
  is_lifted_late = each(false, true)
  tab.finger_down(tapped, 20.0, 20.0)
  if is_lifted_late { wait(2s) }
  expect (tab.count(css(".flying, .falcon")) == 0) == is_lifted_late
  tab.finger_up()
  wait(1s)
  expect position(tab) == after_common and tab.count(css(".flying, .arrow")) == 0

  again = if tapped == css(".picture") { row } else { tapped }
  tab.tap(again)
  expect position(tab).starts_with("1: ") and tab.count(css(".arrow")) > 0
  tab.tap(again)
  expect position(tab).starts_with("2: ")
}

test "a finger that came down before the flight only hurries it, if it's lifted during it" {
  tab = open_tab("/?morning=4")
  tab.focus("Flush the Common gulls")
  row = each("Flush the Common gulls", "Flush the Kittiwakes")
  tab.finger_down(row, 20.0, 20.0)
  tab.press("enter")
  tab.finger_up()
  wait(1s)
  expect position(tab) == after_common and tab.count(css(".flying, .arrow")) == 0
}

test "a tap on Hint in mid-flight lands the birds, and one tap then flies the hint" {
  tab = open_tab("/?morning=4")
  for _ in 0..2 { tab.tap("Flush the Common gulls") }
  wait(1s)
  expect tab.count(css(".flying")) == 1
  tab.tap("Hint")
  expect position(tab) == after_common and tab.count(css(".flying, .falcon")) == 0
  expect tab.texts(css(".hint"))
    == ["Flush the Herring gulls. You can finish in 2 more, 1 over par. Undo to do better."]
  expect tab.is_visible("If you flush the Herring gulls")
  tab.tap("Flush the Herring gulls")
  expect position(tab) == "2: Café, Clover, Runway B"
}
