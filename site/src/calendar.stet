// Today's date, by the device's clock and time zone.
import locale
import time

pub fn today() -> time.Date { locale.local_date(Clock.now()) else time.date(Clock.now()) }

// This is `today()` for views and live values, which can't read the clock. It's kept up to date,
// since a till's page may stay open for months.
pub var current_day = today()

task follow_the_day {
  loop {
    await sleep(1m)
    check_the_day()
  }
}

// Setting it, even to the same day, has every shift worked out again.
pub fn check_the_day() {
  if @current_day != today() { @current_day = today() }
}
