import test_tabs { BrowserTab, css, open_tab, wait }

with test_tabs

test "with reduced motion, a double click is still one sortie" {
  tab = open_tab("/?morning=4")
  tab.set_reduced_motion(true)
  tab.double_click("Flush the Herring gulls")
  expect tab.texts(css(".score dd")) == ["1", "2"]
}

type Gesture = click | double_click | two_taps | enter | space | held_enter

fn make(gesture: Gesture, tab: BrowserTab, button: Str) {
  match gesture {
    :click => tab.click(button)
    :double_click => tab.double_click(button)
    :two_taps => for _ in 0..2 { tab.tap(button) }
    :enter => tab.press_in(button, "enter")
    :space => tab.press_in(button, "space")
    :held_enter => {
      tab.focus(button)
      tab.key_down("enter")
      for _ in 0..3 { tab.key_repeat("enter") }
      tab.key_up("enter")
    }
  }
}

// These kittiwakes find no room, so their button in the picture stays under the pointer.
test "each way of flying the falcon is exactly one sortie, with or without motion" {
  set_time_limit(120s)
  tab = open_tab("/?morning=16")
  tab.set_reduced_motion(each(false, true))
  make(each(Gesture.all), tab, each("Flush the Kittiwakes", css("[data-target=kittiwake]")))
  expect tab.texts(css(".score dd")) == ["1", "5"]
}

test "a double click on a flock in the picture hurries it" {
  tab = open_tab("/")
  tab.double_click(css("[data-target=kittiwake]"))
  wait(600ms)
  expect tab.count(css(".falcon")) == 0 and tab.texts(css(".score dd")) == ["1", "1"]
}

test "one tap on the roster hurries the birds" {
  tab = open_tab("/")
  for _ in 0..3 { tab.tap("Flush the Kittiwakes") }
  wait(600ms)
  expect tab.count(css(".falcon")) == 0 and tab.texts(css(".score dd")) == ["1", "1"]
}
