import test_tabs { css, open_tab, wait }
import ./helpers {
  after_common, after_herring, at_friends_link, at_start, choose, common_link, copy_link,
  copy_position, fly, friends_link, from_link, picked_up, position, quiet_tab, saved_logbook, score,
  tea, tea_reversed, total,
}

with test_tabs

test "a link opens at its position, saves nothing, and Undo goes back through its sorties" {
  tab = open_tab(friends_link)
  expect position(tab) == at_friends_link and score(tab) == "Sorties 2, par 2"
  expect tab.is_visible(from_link) and tab.count(css(".flying, .falcon, .hint")) == 0
  expect tab.stored_keys(:local).is_empty()
  tab.click("Undo")
  tab.click("Undo")
  expect position(tab) == at_start and not tab.is_visible(from_link)
}

test "a link's sorties count toward the hint and the feathers" {
  tab = open_tab(common_link)
  tab.click("Hint")
  expect tab.texts(css(".hint"))
    == ["Flush the Herring gulls. You can finish in 2 more, 1 over par. Undo to do better."]
  expect tab.is_visible(from_link)
  fly(tab, ["Herring gulls"])
  expect not tab.is_visible(from_link)
  fly(tab, ["Kittiwakes"])
  expect tab.is_visible("3 sorties. That's 1 over par.") and tab.count(css(".award .earned")) == 2
  expect total(tab) == "2 of 54 feathers"
}

test "a date's position opens, and is copied without a sortie that's undone" {
  tab = open_tab("/?day=2027-01-08&sorties=herring_little_herring_end")
  expect position(tab) == "3: Hay, Runway C, Runway E, Hangar, Clover, Café"
  expect score(tab) == "Sorties 3, par 6"
  tab.click("Undo")
  expect copy_position(tab) == "/?day=2027-01-08&sorties=herring_little_end"
}

test "Restart goes to the morning's start, and not to the link's position" {
  tab = open_tab("/?morning=18&sorties=black-backs_ring-bills_end")
  expect position(tab) == "2: Radar, Runway B, Rocks, Café, Runway C, Runway A, Runway F, Tower"
  tab.click("Restart")
  expect position(tab).starts_with("0: Runway E, ") and not tab.is_visible(from_link)
}

test "a made morning's position opens, and Copy link still gives its start" {
  tab = open_tab("/?title=Tea&flocks={tea_reversed}&sorties=kittiwakes_end")
  expect tab.texts(css(".heading h2")) == ["Tea"] and position(tab) == "1: Dunes, Café, Runway F"
  expect copy_link(tab) == "/?title=Tea&flocks={tea}"
  expect copy_position(tab) == "/?title=Tea&flocks={tea}&sorties=kittiwakes_end"
  fly(tab, ["Common gulls"])
  expect tab.count(css(".award .earned")) == 3
  expect saved_logbook(tab) == `{"best":{"made ` + tea + `":3}}`
}

test "a link outranks what's kept, and looking at it leaves that as it was" {
  tab = open_tab("/?morning=4")
  fly(tab, ["Herring gulls"])
  tab.visit(common_link)
  tab.reload()
  expect position(tab) == after_common
  expect tab.texts(css(".picked-up")) == [from_link]
  tab.visit("/?morning=4")
  expect position(tab) == after_herring
  expect tab.texts(css(".picked-up")) == [picked_up]
}

test "Mornings and Forward lead from a link to my own game, and Back brings the link's again" {
  tab = open_tab(common_link)
  choose(tab, 4)
  expect position(tab) == at_start and not tab.is_visible(from_link)
  fly(tab, ["Herring gulls"])
  tab.click("Hint")
  tab.back()
  expect position(tab) == after_common and tab.is_visible(from_link)
  expect tab.count(css(".hint")) == 0
  tab.click("Hint")
  tab.forward()
  expect position(tab) == after_herring and tab.count(css(".hint")) == 0
  expect tab.texts(css(".picked-up")) == [picked_up]
  fly(tab, ["Common gulls"])
  expect tab.count(css(".award .earned")) == 3
}

test "Back to a link leaves none of my own birds in the air" {
  tab = open_tab(common_link)
  choose(tab, 4)
  tab.click("Flush the Kittiwakes")
  expect tab.count(css(".falcon")) == 1
  tab.back()
  expect position(tab) == after_common and tab.count(css(".flying, .falcon")) == 0
}

test "Today leads from a link to my own game" {
  tab = open_tab("/")
  tab.click("Today")
  first = tab.texts(css(".name"))[0].replace(" on the runway", "")
  fly(tab, [first])
  link = copy_position(tab)
  fly(tab, [first])
  own = position(tab)
  tab.visit(link)
  expect position(tab).starts_with("1: ") and own.starts_with("2: ")
  tab.click("Today")
  expect position(tab) == own
  tab.reload()
  expect position(tab) == own
}

test "so does a made morning's row in Mornings" {
  tab = open_tab("/?title=Tea&flocks={tea}")
  fly(tab, ["Kittiwakes"])
  tab.visit("/?title=Tea&flocks={tea}&sorties=common_common_end")
  tab.click("Mornings")
  tab.click(css(".made a"))
  expect position(tab) == "1: Dunes, Café, Runway F" and not tab.is_visible(from_link)
}

test "play from a link is kept, and a reload doesn't go back to the link's position" {
  set_time_limit(120s)
  (puzzle, sorties) = each(
    ("/?morning=4", "common_kittiwakes_end"),
    ("/?day=2027-01-08", "herring_little_end"),
    ("/?title=Tea&flocks={tea}", "common_common_end"),
  )
  tab = quiet_tab("{puzzle}&sorties={sorties}")
  (button, count) = each(("Flush the Herring gulls", "3: "), ("Undo", "1: "), ("Restart", "0: "))
  tab.click(button)
  left = position(tab)
  expect left.starts_with(count) and tab.address() == puzzle
  tab.reload()
  expect position(tab) == left and not tab.is_visible(from_link)
}

test "the first sortie from a link plays out, and moves neither the roster nor the focus" {
  set_time_limit(120s)
  tab = open_tab(common_link)
  tab.resize(each(320, 1280), 600)
  tab.focus("Flush the Herring gulls")
  roster = tab.bounding_box(css(".roster"))
  tab.press("enter")
  wait(1s)
  expect tab.count(css(".flying")) == 1 and not tab.is_visible(from_link)
  expect tab.is_focused("Flush the Herring gulls") and tab.bounding_box(css(".roster")) == roster
}

test "Copy position has every sortie, even one that lands where it was" {
  tab = open_tab("/?morning=4")
  fly(tab, ["Common gulls", "Kittiwakes"])
  link = copy_position(tab)
  expect link == friends_link
  expect position(open_tab(link, browser: "friend")) == at_friends_link
}

test "Copy position names the morning at /, and needs a sortie and a runway that isn't clear" {
  tab = open_tab("/")
  expect tab.is_disabled("Copy position")
  fly(tab, ["Kittiwakes", "Kittiwakes"])
  tab.click("Undo")
  expect copy_position(tab) == "/?morning=1&sorties=kittiwakes_end" and tab.address() == "/"
  tab.click("Flush the Herring gulls")
  expect tab.is_disabled("Copy position") and not tab.is_visible("Copied")
  wait(8s)
  expect tab.is_visible("Cleared for takeoff") and tab.is_disabled("Copy position")
  tab.click("Undo")
  expect not tab.is_disabled("Copy position") and not tab.is_visible("Copied")
}

test "only the button whose link is on the clipboard says that it's copied" {
  tab = open_tab("/?flocks={tea}&sorties=kittiwakes_end")
  tab.click("Copy link")
  expect tab.texts(css(".copied")).join("|") == "Copied|"
  tab.click("Copy position")
  expect tab.texts(css(".copied")).join("|") == "|Copied"
}
