// Where each day goes on the timeline.
import time { Date }

// The days from `first` to `last`, which all have the same width.
pub data Scale { first: Date, last: Date } where first <= last

// A deadline that's further than this beyond the last offer is left off, or it would squash them.
const max_days_to_flag = 14

const max_ticks = 32

pub fn Scale.covering(first: Date, last: Date, deadline: Date) -> Scale {
  is_deadline_near = time.days_between(last, deadline) <= max_days_to_flag
  Scale { first, last: if is_deadline_near { max(last, deadline) } else { last } }
}

fn Scale.day_count(self) -> Int { time.days_between(@first, @last) + 1 }

// Widths and places are percentages of the whole.
pub fn Scale.width(self, days: Int) -> F64 { F64(days) * 100.0 / F64(@day_count()) }

pub fn Scale.start_of(self, date: Date) -> F64 { @width(time.days_between(@first, date)) }

pub fn Scale.days_per_tick(self) -> Int { @day_count().ceil_div(max_ticks) }

// The days that get a label.
pub fn Scale.ticks(self) -> List<Date> {
  @first.through(@last).filter(date => time.days_between(@first, date) % @days_per_tick() == 0)
}

test "a far deadline is left off, and a long scale has no more labels than fit" {
  new_year = Date { year: 2027, month: 1, day: 1 }
  scale = Scale.covering(new_year, Date { ..new_year, month: 12 }, Date { ..new_year, year: 2028 })
  expect scale.last.month == 12 and scale.days_per_tick() == 11 and scale.ticks().size == 31
  expect Scale.covering(new_year, new_year, new_year).width(1) == 100.0
}
