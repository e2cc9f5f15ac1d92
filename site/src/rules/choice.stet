// Which puzzle is meant, in an address, in Mornings and in whatever is saved.
import time { Date }
import ./lineup { Lineup }
import ./season
import ./spelling

pub type Choice = morning(season.Number) | day(Date) | made(Lineup)

pub fn Choice.saved_name(self) -> Text {
  match self {
    :morning(number) => "morning {number}"
    :day(date) => "day {date}"
    :made(lineup) => "made {spelling.spell(lineup)}"
  }
}

pub proof fn no_two_puzzles_share_a_name(one: Choice, other: Choice) {
  claim one == other or one.saved_name() != other.saved_name()

  if (one, other) is (:made(first), :made(second)) {
    spelling.no_two_lineups_are_spelled_alike(first, second)
  }
}
