// The board, set up for a morning of the season, a day's puzzle or a made morning.
import icons { Icon }
import ./calendar
import ./opened { NoteOpening }
import ./play/board { Board }
import ./rules/address { Request }
import ./rules/choice { Choice }
import ./rules/season
import ./rules/source { Source }

pub view PuzzleScreen(request: Request, source: Source) {
  live prepared = request.prepare()

  if request.choice is :made(lineup) {
    <NoteOpening title={request.title} lineup={lineup} par={@prepared.challenge.par()}/>
  }
  <Board
    choice={request.choice}
    morning={@prepared.morning}
    challenge={@prepared.challenge}
    caption={caption_of(request.choice)}
    source={source}
  >
    match request.choice {
      :morning(number) => if number < season.length {
        <Onward href="?morning={number + 1}">"Next morning"</Onward>
      } else {
        <Onward href="?day={calendar.today}">"Today's gulls"</Onward>
      }
      :day(date) => if date.plus_days(-1) is some(day_before) {
        <Onward href="?day={day_before}">"The day before"</Onward>
      }
      :made(_) => <Onward href="?make">"Make your own"</Onward>
    }
  </Board>
}

fn caption_of(choice: Choice) -> Text {
  match choice {
    :morning(number) => "Morning {number} of {season.length}"
    :day(date) => calendar.caption_of(date)
    :made(_) => "Made by a player"
  }
}

view Onward(children: view(), ...a) {
  <a class="button primary" autofocus ...>children()<Icon name={icons.arrow_right}/></a>
}
