// Today's date, where the player is, and how a date is written for them.
import locale
import time { Date }

pub var today = local_date()

fn local_date() -> Date { locale.local_date(Clock.now()) else time.date(Clock.now()) }

// A tab may be left open overnight.
task follow_the_date {
  loop {
    await sleep(1m)
    @today = local_date()
  }
}

// A browser writes the year 0000 as 1 BC, but without the BC.
pub fn caption_of(date: Date) -> Text {
  if date.year == 0 { "{date}" } else { locale.date(date) }
}
