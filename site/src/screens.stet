// The board, set up for a morning of the season or for a day's puzzle.
import icons { Icon }
import locale
import time { Date }
import ./calendar
import ./play/board { Board }
import ./rules/daily
import ./rules/season

pub view SeasonMorning(number: season.Number) {
  <Board
    morning={season.numbered(number)}
    caption="Morning {number} of {season.length}"
    choice={:morning(number)}
  >
    if number < season.length {
      <Onward href="?morning={number + 1}">"Next morning"</Onward>
    } else {
      <Onward href="?day={calendar.today}">"Today's gulls"</Onward>
    }
  </Board>
}

pub view DailyMorning(date: Date) {
  live morning = daily.morning_of(date)

  <Board morning={@morning} caption={locale.date(date)} choice={:day(date)}>
    if date.plus_days(-1) is some(day_before) {
      <Onward href="?day={day_before}">"The day before"</Onward>
    }
  </Board>
}

view Onward(children: view(), ...a) {
  <a class="button primary" autofocus ...>children()<Icon name={icons.arrow_right}/></a>
}
