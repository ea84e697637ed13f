// How the page writes dates and amounts.
import locale
import time { Date }

pub fn day(date: Date) -> Text { locale.date(date, :month_and_day) }

pub fn weekday_and_day(date: Date) -> Text { "{locale.date(date, :short_weekday)}, {day(date)}" }

pub fn days(count: Int) -> Text { count.with_noun("day", "days") }
