// How the page writes dates and amounts.
import locale
import time { Date }
import ../../share/calendar { day_at }
import ../../src/offer { Usd }

// The device's clock only serves for the first draw. The Shell then sets this from the server's.
var this_year = day_at(Clock.now()).year

pub fn set_today(today: Date) { @this_year = today.year }

// A deadline may be two years away, so only this year goes without saying.
pub fn day(date: Date) -> Text {
  locale.date(date, if date.year == @this_year { :month_and_day } else { :medium })
}

pub fn weekday_and_day(date: Date) -> Text { "{locale.date(date, :short_weekday)}, {day(date)}" }

pub fn days(count: Int) -> Text { count.with_noun("day", "days") }

pub fn span(first: Date, last: Date) -> Text {
  if first == last { day(first) } else { "{day(first)} – {day(last)}" }
}

// Most quotes are in whole dollars, so cents are written only where there are some.
pub fn price(amount: Usd) -> Text {
  locale.money(amount, "USD", decimals: if amount.units % 100 == 0 { 0 } else { 2 })
}
