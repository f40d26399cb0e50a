// Words that several views share.
import locale
import time
import ./calendar
import ./shift { Shift }

// Such as "Thu, Jan 7", or "Thu, Dec 31, 2026" if that isn't this year.
pub fn day_of(shift: Shift) -> Text {
  "{locale.weekday_name(shift.date.weekday(), short: true)}, {short_date(shift.date)}"
}

pub fn short_date(date: time.Date) -> Text {
  locale.date(date, if date.year == calendar.current_day.year { :month_and_day } else { :medium })
}

// Such as "Evening, Thu, Jan 7".
pub fn title_of(shift: Shift) -> Text { "{shift.name}, {day_of(shift)}" }

// Why a shift is closed. It follows "since".
pub const bag_is_covered = "a trip to the bank has covered its bag"

// The class that colors a difference. Money that's over is a mistake too, but a less costly one.
pub fn tone_of(difference: Int) -> Literal {
  if difference == 0 { "success" } else if difference < 0 { "danger" } else { "warning" }
}
