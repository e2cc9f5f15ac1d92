import test_tabs { open_tab, wait }

test "sound stays off once it has been turned off" with test_tabs {
  tab = open_tab("/")
  tab.click("Turn sound off")
  tab.reload()
  tab.click("Turn sound on")
  expect tab.is_visible("Turn sound off")
}

type Silence {}

Silence is Speaker {
  fn play(self, _pitch: F64, _delay: F64, _length: F64) {}
}

test "a chain's notes rise and a clearance chimes, unless sound is off"
    with test_tabs, Speaker = Silence {} {
  tab = open_tab("/")
  is_off = each(false, true)
  if is_off { tab.click("Turn sound off") }
  tab.click("Flush the Herring gulls")
  wait(10s)
  heard = Speaker.play.calls.map(call => call.args.pitch)
  expect heard == if is_off { [] } else { [392.0, 440.0, 523.3, 523.3, 659.3, 784.0, 1046.5] }
}
