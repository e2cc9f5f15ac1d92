// The most feathers that the player has won on each puzzle.
import json { Json }
import ./choice { Choice, no_two_puzzles_share_a_name }
import ./puzzle { FeatherCount }
import ./round { Round }
import ./season

pub type Logbook { best: Map<Text, FeatherCount> = Map() }
  // Playing never costs a feather that was already won.
  claim every method {
    every name, won in old @best { (@best.get(name) else 0) >= won }
  }

pub Logbook is Json

pub fn Logbook.new() -> Logbook {
  claim every choice: Choice { result.feathers(choice) == 0 }

  Logbook {}
}

// The entries of a saved logbook that can be read, even if others can't.
pub fn Logbook.salvage(text: Str) -> Logbook {
  var book = Logbook()
  options = json.Options { allow_duplicates: true, keep_deeper_raw: true }
  doc = json.parse_with(text, options) catch _ { return book }
  for entry in doc.at("best").as_object() else json.no_members {
    won = json.try_decode<FeatherCount>(entry.value.json()) else continue
    book.keep_better(entry.name, won)
  }

  book
}

// Has each puzzle's better score from the two.
pub fn Logbook.joined(take self, other: Logbook) -> Logbook {
  claim every choice: Choice {
    result.feathers(choice) == max(@feathers(choice), other.feathers(choice))
  }

  spec own = self
  var book = self
  for name, won in other.best {
    invariant every key: Text {
      book.feathers_under(key)
        == max(own.feathers_under(key), if _rest.has(key) { 0 } else { other.feathers_under(key) })
    }

    book.keep_better(name, won)
  }

  book
}

fn Logbook.keep_better(edit self, name: Str, won: FeatherCount) {
  if won > @feathers_under(name) { @best[name] = won }
}

fn Logbook.feathers_under(self, name: Str) -> FeatherCount { @best.get(name) else 0 }

pub fn Logbook.feathers(self, choice: Choice) -> FeatherCount {
  @feathers_under(choice.saved_name())
}

pub fn Logbook.record(edit self, choice: Choice, attempt: Round) {
  claim @feathers(choice) == max(attempt.feathers(), old @feathers(choice))

  // No other puzzle gains or loses a feather.
  claim every other: Choice {
    other == choice or @feathers(other) == (old self).feathers(other)
  }

  // Nothing is written for a runway that isn't clear, or under any other name.
  claim attempt.field.is_clear() or identical(self, old self)
  claim every name, won in @best { name == choice.saved_name() or (old @best).get(name) == won }

  prove every other: Choice { other == choice or other.saved_name() != choice.saved_name() } by {
    no_two_puzzles_share_a_name(other, choice)
  }

  @keep_better(choice.saved_name(), attempt.feathers())
}

pub fn Logbook.season_total(self) -> Int {
  season.numbers.sum(number => @feathers(:morning(number)))
}

// The first morning that hasn't been cleared, or once they all have, the first with fewest
// feathers.
pub fn Logbook.morning_to_play(self) -> season.Number {
  claim every number in season.numbers {
    (@feathers(:morning(result)), result) <= (@feathers(:morning(number)), number)
  }

  season.numbers.min_by(number => @feathers(:morning(number))) else panic("the season is empty")
}
