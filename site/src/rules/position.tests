import time { Date }
import ./daily
import ./season

// Its flocks are the Herring gulls, the Common gulls and the Kittiwakes. The first two, in that
// order, clear the runway.
fn on_fourth_morning(text: Str) -> Plan { read_sorties(season.numbered(4).puzzle(), text) }

test on_fourth_morning {
  "common_kittiwakes_end"     => [1, 2]
  "common_herring_end"        => [1, 0]
  ""                          => fails :unfinished
  "common"                    => fails :unfinished
  "common_en"                 => fails :unfinished
  "common_end_"               => fails :unfinished
  "end"                       => fails :no_sorties
  "_end"                      => fails :unknown_quarry
  "Common_end"                => fails :unknown_quarry
  "common__end"               => fails :unknown_quarry
  "common_end_end"            => fails :unknown_quarry
  "kittiwake_end"             => fails :unknown_quarry
  "little_end"                => fails :absent_quarry
  "herring_common_end"        => fails :cleared
  "herring_common_common_end" => fails :cleared
}

fn played_round(challenge: Puzzle, picks: [u8]) -> Round {
  var attempt = Round(challenge)
  for pick in picks { attempt.fly(Int(pick) % challenge.start.flocks.size) }
  attempt
}

test "only a round that has begun, and isn't cleared, is spelled" {
  fourth = season.numbered(4).puzzle()
  expect spell_sorties(played_round(fourth, [1, 2])) == "common_kittiwakes_end"
  expect spell_sorties(played_round(fourth, [])) is none
  expect spell_sorties(played_round(fourth, [0, 1])) is none
}

test "no morning of the season or of a month of dates has a species twice" {
  first = Date.parse("2027-01-01") else panic("there's no such date")
  dates = List.filled_by(31, i => first.plus_days(i) else panic("there's no such date"))
  mornings = season.numbers.map(season.numbered) + dates.map(daily.morning_of)
  for morning in mornings {
    expect Set.of(morning.entries.map(entry => entry.flock.species)).size == morning.entries.size
  }
}
