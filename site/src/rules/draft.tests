import time
import ./daily
import ./helpers { layout }
import ./season

fn fourth_after(changes: [Change]) -> Draft {
  var draft = Draft()
  draft.start_from(Design.of(season.numbered(4)))
  for change in changes { draft.apply(change) }
  draft
}

fn lines(changes: [Change]) -> List<Text> {
  layout(Morning { title: "", brief: "", entries: fourth_after(changes).design.entries })
}

fn herring_after(tweaks: [Tweak]) -> Text { lines(tweaks.map(it => Change.flock(0, it)))[0] }

test herring_after {
  []                                         => "8 herring at dunes: runway_a dunes cafe"
  [:size(12), :species(:little), :start(2)]  => "12 little at cafe: runway_a dunes cafe"
  [:place(1, :hay)]                          => "8 herring at hay: runway_a hay cafe"
  [:place(0, :hay)]                          => "8 herring at dunes: hay dunes cafe"
  [:add_place, :add_place]                   => "8 herring at dunes: runway_a dunes cafe hangar"
  [:remove_place(0), :remove_place(0)]       => "8 herring at dunes: dunes cafe"
  [:remove_place(1)]                         => "8 herring at runway_a: runway_a cafe"
  [:move_up(1), :move_up(2)]                 => "8 herring at dunes: dunes cafe runway_a"
  [:place(0, :cafe), :start(3), :move_up(0)] => "8 herring at dunes: runway_a dunes cafe"
}

test "flocks can be added up to eight, and removed down to one" {
  expect lines([:add_flock])[3] == "1 black_back at runway_c: runway_c hangar"
  expect lines(List.filled(9, Change.add_flock)).size == 8
  expect lines(List.filled(9, Change.remove_flock(0)))
    == ["5 kittiwake at clover: runway_b clover dunes"]
}

test "taking another flock's species swaps the two" {
  expect lines([:flock(0, :species(:common))])[..2]
    == ["8 common at dunes: runway_a dunes cafe", "7 herring at runway_f: runway_f clover"]
}

test "a title is cut to 40 characters, where it was typed" {
  full = Title("é".repeat(40))
  expect fit_title("é".repeat(41), "Tea") == full and fit_title("è" + full, full) == full
  expect fit_title("Tea {"x".repeat(50)}time", "Tea time") == "Tea {"x".repeat(32)}time"
}

test "only replacing edits needs asking about" {
  (first, fourth) = (Design.of(season.numbered(1)), Design.of(season.numbered(4)))
  expect not Draft().would_lose_edits(fourth) and not fourth_after([]).would_lose_edits(first)
  expect not fourth_after([:add_flock, :remove_flock(3)]).would_lose_edits(first)

  var edited = fourth_after([each(Change.title("Tea"), Change.flock(2, :size(9)))])
  expect edited.would_lose_edits(first) and edited.would_lose_edits(fourth)
  own = copy edited.design
  expect not edited.would_lose_edits(own)
  edited.start_from(own)
  expect edited.would_lose_edits(first)
}

test "every morning of the season, and of a week of dates, is within the maker's limits" {
  dates = List.filled_by(7, i => time.Date.parse("2027-01-0{i + 1}") else panic("no date"))
  for morning in season.numbers.map(season.numbered) + dates.map(daily.morning_of) {
    expect Design.of(morning).entries == morning.entries
  }
}

test "whatever is changed, a draft can be saved, and its link opens it or says why not" (
  changes: List<Change>,
) {
  draft = fourth_after(changes)
  expect json.try_decode<Draft>(json.encode(draft)) == draft

  made = Lineup.of(draft.design.entries) else panic("the draft is outside the limits")
  match (address.route_of(address.link_to(draft.design.title, made), 1), made.judge()) {
    (:play(request), :playable(own)) => {
      expect shown_title(request.title) == shown_title(draft.design.title)
      expect request.choice == :made(made) and request.prepare().challenge == own
    }
    (:refused(reason), :flawed(flaw)) => expect reason == flaw.reason()
    else => panic("the link and the maker disagree")
  }
}
