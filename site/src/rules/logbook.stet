// The most feathers that the player has won on each puzzle. This is all that the page saves of
// play.
import json { Json }
import time { Date }
import ./puzzle { FeatherCount }
import ./round { Round }
import ./season

// Which puzzle is meant.
pub type Choice = morning(season.Number) | day(Date)

fn Choice.saved_name(self) -> Text {
  match self {
    :morning(number) => "morning {number}"
    :day(date) => "day {date}"
  }
}

pub type Logbook { best: Map<Text, FeatherCount> = Map() }
  // Playing never costs a feather that was already won.
  claim every method {
    every name, won in old @best { (@best.get(name) else 0) >= won }
  }

pub Logbook is Json

pub fn Logbook.new() -> Logbook {
  claim every choice: Choice { result.feathers(choice) == 0 }

  Logbook {}
}

pub fn Logbook.feathers(self, choice: Choice) -> FeatherCount {
  @best.get(choice.saved_name()) else 0
}

pub fn Logbook.record(edit self, choice: Choice, attempt: Round) {
  claim @feathers(choice) == max(attempt.feathers(), old @feathers(choice))

  // No other puzzle gains or loses a feather.
  claim every other: Choice {
    other == choice or @feathers(other) == (old self).feathers(other)
  }

  // Nothing is written for a runway that isn't clear, or under any other name.
  claim attempt.field.is_clear() or identical(self, old self)
  claim every name, won in @best { name == choice.saved_name() or (old @best).get(name) == won }

  if attempt.feathers() > @feathers(choice) { @best[choice.saved_name()] = attempt.feathers() }
}

pub fn Logbook.season_total(self) -> Int {
  season.numbers.sum(number => @feathers(:morning(number)))
}

// The first morning that hasn't been cleared, or once they all have, the first with fewest
// feathers.
pub fn Logbook.morning_to_play(self) -> season.Number {
  claim every number in season.numbers {
    (@feathers(:morning(result)), result) <= (@feathers(:morning(number)), number)
  }

  season.numbers.min_by(number => @feathers(:morning(number))) else panic("the season is empty")
}
