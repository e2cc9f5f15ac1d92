import json
import test_tabs { BrowserTab, css, open_blank_tab, open_tab }
import ./helpers {
  choose, fly, follow_hints, quiet_tab, saved_logbook, store_logbook, total, turn_sound_off,
}
import ./rules/puzzle { FeatherCount }

with test_tabs

test "with or without motion, only a clearance is saved, and with the feathers that it shows" {
  set_time_limit(120s)
  tab = quiet_tab("/", is_reduced: each(false, true))
  (wasted, feathers) = each((0, 3), (1, 2), (3, 1))
  for _ in 0..wasted { fly(tab, ["Kittiwakes"]) }

  // A forecast of a clear runway isn't a clearance, and nor is a hint.
  tab.hover("Flush the Herring gulls")
  tab.click("Hint")
  expect tab.texts(css(".tally")) == ["Runway clear"] and saved_logbook(tab) is none

  fly(tab, ["Herring gulls"])
  expect tab.count(css(".award .earned")) == feathers
  expect saved_logbook(tab) == `{"best":{"morning 1":` + "{feathers}}}"
}

test "a sortie that was taken back doesn't cost a feather" {
  tab = quiet_tab("/", is_reduced: each(false, true))
  fly(tab, ["Kittiwakes"])
  tab.click(each("Undo", "Restart"))
  fly(tab, ["Herring gulls"])
  expect saved_logbook(tab) == `{"best":{"morning 1":3}}`
}

test "the logbook keeps the best result for each morning" {
  tab = open_tab("/?morning=4")
  fly(tab, ["Common gulls", "Kittiwakes", "Herring gulls", "Kittiwakes"])
  expect tab.is_visible("4 sorties. That's 2 over par.") and tab.count(css(".award .earned")) == 2
  choose(tab, 1)
  fly(tab, ["Herring gulls"])
  tab.click("Play again")
  fly(tab, ["Kittiwakes", "Herring gulls"])
  tab.reload()
  tab.click("Mornings")
  expect tab.is_visible("5 of 54 feathers")
  expect tab.count(css("a[href='?morning=1'] .earned")) == 3
  expect tab.count(css("a[href='?morning=4'] .earned")) == 2
}

test "a clearance counts even if the player leaves before the birds have landed" {
  tab = open_tab("/")
  tab.click("Flush the Herring gulls")
  choose(tab, 7)
  expect tab.is_visible("Dead heat") and tab.count(css(".resting")) == 4
  tab.click("Mornings")
  expect tab.is_visible("3 of 54 feathers") and tab.count(css("a[aria-current] .earned")) == 0
}

test "two tabs add to one logbook" {
  (first, second) = (open_tab("/"), open_tab("/?morning=4"))
  fly(second, ["Herring gulls"])
  first.click("Flush the Herring gulls")
  second.click("Flush the Common gulls")
  first.click("Mornings")
  expect first.is_visible("6 of 54 feathers")
}

test "a tab that slept through another's clearances keeps their feathers" {
  tab = open_tab("/")
  store_logbook(tab, `{"best":{"morning 4":2}}`, is_heard: false)
  fly(tab, ["Herring gulls"])
  expect saved_logbook(tab) == `{"best":{"morning 4":2,"morning 1":3}}`
}

test "the game goes on when nothing can be saved" {
  tab = open_tab("/")
  tab.set_storage_full(true)
  fly(tab, ["Herring gulls"])
  expect tab.is_visible("Cleared for takeoff")
}

const warning = "Some of your feathers couldn't be read."

fn open_with(logbook_text: Str) -> BrowserTab {
  tab = open_blank_tab()
  store_logbook(tab, logbook_text)
  tab.visit("/")
  tab
}

fn set_aside(tab: BrowserTab) -> Text? { tab.stored(:local, "{helpers.logbook_key}.unread") }

fn eight_feathers_and(third: Str) -> Text {
  `{"best":{"morning 1":3,"morning 2":3,"morning 3":` + third + `,"morning 4":2}}`
}

test "one damaged entry costs no other feather, and the page says so until the next save" {
  damaged = eight_feathers_and(each("99", `"three"`))
  tab = open_with(damaged)
  expect total(tab) == "8 of 54 feathers"
  expect tab.is_visible("Morning 3 of 18") and tab.is_visible(warning)
  expect saved_logbook(tab) == damaged

  follow_hints(tab)
  expect not tab.is_visible(warning)
  tab.reload()
  expect total(tab) == "11 of 54 feathers" and not tab.is_visible(warning)
  expect set_aside(tab) == damaged
}

test "a logbook that can't be read at all starts empty, and the page says so" {
  damaged = each(`{"best":`, "", "[3]", `{"best":3}`)
  tab = open_with(damaged)
  expect total(tab) == "0 of 54 feathers" and tab.is_visible(warning)
  fly(tab, ["Herring gulls"])
  expect total(tab) == "3 of 54 feathers" and not tab.is_visible(warning)
  expect set_aside(tab) == damaged
}

test "a damaged logbook leads to the first morning" {
  tab = open_tab(each("/", "/?utm_source=x"))
  store_logbook(tab, `{"best":{"morning 1":99}}`)
  tab.reload()
  expect tab.is_visible("First light")
}

test "a dismissed warning stays away until there's other damage, and the logbook is left alone" {
  damaged = eight_feathers_and("99")
  tab = open_with(damaged)
  tab.click("Dismiss")
  expect not tab.is_visible(warning)
  tab.click("Today")
  expect not tab.is_visible(warning)
  tab.reload()
  expect not tab.is_visible(warning) and total(tab) == "8 of 54 feathers"
  expect saved_logbook(tab) == damaged

  store_logbook(tab, eight_feathers_and("-1"))
  expect tab.is_visible(warning)
}

test "a damaged logbook that can't be saved keeps its feathers, and its warning until dismissed" {
  tab = open_with(eight_feathers_and("99"))
  turn_sound_off(tab)
  tab.set_storage_full(true)
  follow_hints(tab)
  expect total(tab) == "11 of 54 feathers" and tab.is_visible(warning)
  tab.click(css(".alert.warning button"))
  expect not tab.is_visible(warning)
  tab.reload()
  expect total(tab) == "8 of 54 feathers"
}

test "a repeated name, or an entry that's huge or deep, costs no other feather" {
  deep = "[".repeat(500) + "]".repeat(500)
  tab = open_with(eight_feathers_and(each(`99,"morning 1":1`, "1e999", "9".repeat(40), deep)))
  expect total(tab) == "8 of 54 feathers" and tab.is_visible(warning)
}

type Entry = absent | won(FeatherCount) | out_of_range(Int) | other(json.Sample)

// What's saved for the entry, and the feathers that it stands for, if it can be read.
fn written(entry: Entry) -> (Text?, Int?) {
  match entry {
    :absent => (none, 0)
    :won(count) => ("{count}", count)
    :out_of_range(n) => ("{n}", if 0 <= n <= 3 { some(n) } else { none })
    :other(:int(n)) => written(:out_of_range(n))
    :other(:float(x)) => ("{x.to_int() else 0}.5", none)
    :other(sample) => (sample.tree().json(), none)
  }
}

// A test's clock starts on 2027-03-01, so Mornings lists that date.
const puzzles: List<Text> = ["morning 2", "morning 18", "day 2027-03-01", "morning 7"]

fn feathers_shown(tab: BrowserTab) -> List<Int> {
  tab.click("Mornings")
  shown = puzzles.map(name => tab.count(css("dialog a[href='?{name.replace(" ", "=")}'] .earned")))
  tab.click("Close")
  shown
}

test "whatever is damaged, just the readable feathers show, before and after a save" (
  entries: [Entry; 4],
  is_heard: Bool,
) {
  set_time_limit(120s)
  var members = List<Text>()
  for i, entry in entries {
    if written(entry).0 is some(value) { members.push("{json.quote(puzzles[i])}:{value}") }
  }

  text = `{"best":{` + members.join(",") + "}}"
  readable = entries.map(entry => written(entry).1 else 0)
  is_damaged = entries.any(entry => written(entry).1 is none)

  // A tab that's asleep doesn't hear of the text, and only meets it as it saves.
  tab = open_with("\{}")
  store_logbook(tab, text, is_heard: is_heard)
  if is_heard {
    expect feathers_shown(tab) == readable and tab.is_visible(warning) == is_damaged
  }

  fly(tab, ["Herring gulls"])
  tab.reload()
  expect feathers_shown(tab) == readable and not tab.is_visible(warning)
  expect set_aside(tab) == if is_damaged { some(text) } else { none }
}
