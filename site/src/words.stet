// How the page writes dates, amounts and steps.
import locale
import time { Date }
import ../../share/calendar { day_at }
import ../../share/processes { Process }
import ../../src/offer { Usd }
import ../../src/parts { Sheet }

// The device's clock only serves for the first draw. The Shell then sets this from the server's.
var this_year = day_at(Clock.now()).year

pub fn set_today(today: Date) { @this_year = today.year }

// A deadline may be two years away, so only this year goes without saying.
pub fn day(date: Date) -> Text {
  locale.date(date, if date.year == @this_year { :month_and_day } else { :medium })
}

pub fn weekday_and_day(date: Date) -> Text { "{locale.date(date, :short_weekday)}, {day(date)}" }

pub fn days(count: Int) -> Text { count.with_noun("day", "days") }

pub fn span(first: Date, last: Date) -> Text {
  if first == last { day(first) } else { "{day(first)} – {day(last)}" }
}

// Most quotes are in whole dollars, so cents are written only where there are some.
pub fn price(amount: Usd) -> Text {
  locale.money(amount, "USD", decimals: if amount.units % 100 == 0 { 0 } else { 2 })
}

// A part may have two steps of one kind, so this has the number too.
pub fn numbered(position: Size, process: Process) -> Text {
  "step {position + 1} ({process.label})"
}

pub fn step(sheet: Sheet, position: Size) -> Text {
  numbered(position, sheet.posting.work.steps[position].process)
}

pub const hold_for_award =
  "Hold the part, and don't send it until the next step has been awarded again."
