// The board serves US shops, so its day is Pacific Standard Time all year, wherever it's read.
import time { Date }

pub fn day_at(moment: Moment) -> Date { time.date(moment - 8h) }

type DaysSince1970 = Int where 0 <= it < 100_000

test "every day runs from 08:00 UTC to 08:00 UTC, in summer too" (days: DaysSince1970) {
  day = Date.from_day_number(days)
  expect day_at(day.start_of_day() + each(8h, 20h, 32h - 1ms)) == day
}
