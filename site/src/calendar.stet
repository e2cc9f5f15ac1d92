// Today's date, where the player is.
import locale
import time { Date }

pub var today = local_date()

fn local_date() -> Date { locale.local_date(Clock.now()) else time.date(Clock.now()) }

// A tab may be left open overnight.
task follow_the_date {
  loop {
    await sleep(1m)
    @today = local_date()
  }
}
