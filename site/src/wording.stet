// Words that several views share.
import locale
import ./shift { Shift }

// Such as "Thu, Jan 7".
pub fn day_of(shift: Shift) -> Text {
  "{locale.weekday_name(shift.date.weekday(), short: true)}, {locale.date(shift.date, :month_and_day)}"
}

// Such as "Evening, Thu, Jan 7".
pub fn title_of(shift: Shift) -> Text { "{shift.name}, {day_of(shift)}" }

// The class that colors a difference. Money that's over is a mistake too, but a less costly one.
pub fn tone_of(difference: Int) -> Literal {
  if difference == 0 { "success" } else if difference < 0 { "danger" } else { "warning" }
}
