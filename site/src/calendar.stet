// Today's date where the reader is, which stays right if the page is left open overnight.
import locale
import time { Date }

pub var today = local_date()

task follow_the_clock {
  loop {
    await sleep(1m)
    @today = local_date()
  }
}

pub fn local_date() -> Date {
  now = Clock.now()
  locale.local_date(now) else time.date(now)
}
