// The board, set up for a morning of the season, a day's puzzle or a made morning.
import icons { Icon }
import time { Date }
import ./calendar
import ./opened { NoteOpening }
import ./play/board { Board }
import ./rules/address { Title }
import ./rules/daily
import ./rules/lineup { Lineup }
import ./rules/morning { Morning }
import ./rules/puzzle { Puzzle }
import ./rules/season
import ./rules/source { Source }

pub view SeasonMorning(number: season.Number, source: Source) {
  live morning = season.numbered(number)
  live challenge = @morning.puzzle()

  <Board
    morning={@morning}
    challenge={@challenge}
    caption="Morning {number} of {season.length}"
    choice={:morning(number)}
    source={source}
  >
    if number < season.length {
      <Onward href="?morning={number + 1}">"Next morning"</Onward>
    } else {
      <Onward href="?day={calendar.today}">"Today's gulls"</Onward>
    }
  </Board>
}

pub view DailyMorning(date: Date, source: Source) {
  live morning = daily.morning_of(date)
  live challenge = @morning.puzzle()

  <Board
    morning={@morning}
    challenge={@challenge}
    caption={calendar.caption_of(date)}
    choice={:day(date)}
    source={source}
  >
    if date.plus_days(-1) is some(day_before) {
      <Onward href="?day={day_before}">"The day before"</Onward>
    }
  </Board>
}

pub view MadeMorning(title: Title, lineup: Lineup, challenge: Puzzle, source: Source) {
  live morning = Morning {
    title: address.shown_title(title),
    brief: "These flocks were placed by hand. Can you make par?",
    entries: lineup.entries,
  }

  <NoteOpening title={title} lineup={lineup} par={challenge.par()}/>
  <Board
    morning={@morning}
    challenge={challenge}
    caption="Made by a player"
    choice={:made(lineup)}
    source={source}
  >
    <Onward href="?make">"Make your own"</Onward>
  </Board>
}

view Onward(children: view(), ...a) {
  <a class="button primary" autofocus ...>children()<Icon name={icons.arrow_right}/></a>
}
