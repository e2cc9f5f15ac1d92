// Generated games in two tabs that share their storage, compared with the plain model.
import test_tabs { BrowserTab, css, open_tab, wait }
import ../helpers { choose, copy_position, fly, from_link, picked_up, question, quiet_tab, score }
import ./model { Quarry, fourth_morning, is_model_clear, model_after }

with test_tabs

type Move =
  | flush(Quarry)
  | undo
  | restart
  | reload
  | look_at_another
  | fill_or_empty_storage
  | open_others_link

// A move is made in the first tab or the second. `agrees` is the answer, if there's a question.
data Turn { is_second: Bool, move: Move, agrees: Bool }

type Turns = List<Turn> where it.size <= 8

data ModelTab { flown: List<Int> = [], is_picked_up: Bool = false, is_linked: Bool = false }

fn can_copy(model: ModelTab) -> Bool {
  not model.flown.is_empty() and not is_model_clear(model_after(model.flown))
}

fn expect_to_show(tab: BrowserTab, model: ModelTab) {
  expect tab.texts(css(".here")) == model_after(model.flown).map(flock => "now at {flock.at}")
  expect score(tab) == "Sorties {model.flown.size}, par 2"
  expect tab.is_visible(picked_up) == model.is_picked_up
  expect tab.is_visible(from_link) == model.is_linked
  expect tab.is_disabled("Copy position") != can_copy(model)
}

fn check_two_tabs(turns: [Turn]) {
  tabs = [quiet_tab("/?morning=4"), open_tab("/?morning=4")]
  var models = [ModelTab {}, ModelTab {}], kept = List<Int>(), is_full = false
  for Turn { is_second, move, agrees } in turns {
    which = if is_second { 1 } else { 0 }
    tab = tabs[which]
    var flown = copy models[which].flown
    match move {
      :flush(i) => if not is_model_clear(model_after(flown)) {
        fly(tab, [fourth_morning[i].name])
        flown.push(i)
      }
      :undo => {
        tab.press("u")
        _ = flown.pop()
      }
      :restart => {
        tab.press("r")
        flown.clear()
      }
      :reload => tab.reload()
      :look_at_another => {
        choose(tab, 1)
        expect score(tab) == "Sorties 0, par 1"
        tab.back()
      }
      :fill_or_empty_storage => {
        is_full = not is_full
        for each_tab in tabs { each_tab.set_storage_full(is_full) }
      }
      :open_others_link => if can_copy(models[1 - which]) {
        tab.visit(copy_position(tabs[1 - which]))
        flown = copy models[1 - which].flown
        models[which] = ModelTab { flown, is_linked: true }
      }
    }

    if move is :reload | :look_at_another and not models[which].is_linked {
      models[which] = ModelTab { flown: kept, is_picked_up: not kept.is_empty() }
    } else if flown != models[which].flown {
      is_asked = models[which].is_linked and not kept.is_empty() and kept != models[which].flown
      expect tab.is_visible(question) == is_asked
      if is_asked {
        tab.click(if agrees { "Replace it" } else { "Keep my game" })
        wait(8s)
      }

      if agrees or not is_asked {
        kept = if is_full or is_model_clear(model_after(flown)) { [] } else { flown }
        models[which] = ModelTab { flown }
      }
    }

    for i, each_tab in tabs { expect_to_show(each_tab, models[i]) }
  }

  expect_to_show(open_tab("/?morning=4"), ModelTab { flown: kept, is_picked_up: kept.size > 0 })
}

test "two tabs play apart, and a puzzle opens as its latest change left it" (turns: Turns) {
  set_time_limit(120s)
  check_two_tabs(turns)
}

// Few drawn games get this far. The last flush of the Common gulls would clear the runway.
test "so they do when one has played on from the link that the other is looking at" {
  set_time_limit(120s)
  (move, agrees) = (each(Move.undo, :restart, :flush(2), :flush(1)), each(false, true))
  moves: List<(Bool, Move)> = [
    (false, :flush(0)),
    (true, :open_others_link),
    (false, :flush(0)),
    (true, move),
    (true, :undo),
  ]
  check_two_tabs(moves.map(((is_second, made)) => Turn { is_second, move: made, agrees }))
}
