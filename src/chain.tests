// A day in March 2027, which is the month in which every scene starts.
pub fn march(day: Int) -> Date { Date.of(2027, 3, day) else panic("March has no such day") }

pub fn slot(step_id: Int, shop_id: Str, needs_on: Int, sends_on: Int) -> Slot {
  Slot { step_id, shop_id, needs_on: march(needs_on), sends_on: march(sends_on) }
}

fn is_route(slots: [Slot]) -> Bool {
  Plan { step_ids: [7, 4], shipping_days: 2, today: march(2), deadline: march(12) }.is_route(slots)
}

test "different shops need the full shipping time" {
  expect is_route([slot(7, "bo", 2, 5), slot(4, "cy", 7, 9)])
  expect not is_route([slot(7, "bo", 2, 5), slot(4, "cy", 6, 9)])
}

test "a shop that keeps the part can go on the same day, but no sooner" {
  expect is_route([slot(7, "bo", 2, 5), slot(4, "bo", 5, 9)])
  expect not is_route([slot(7, "bo", 2, 5), slot(4, "bo", 4, 9)])
}

test "a route may start today and finish on the deadline, and no wider" {
  expect is_route([slot(7, "bo", 2, 5), slot(4, "cy", 7, 12)])
  expect not is_route([slot(7, "bo", 1, 5), slot(4, "cy", 7, 12)])
  expect not is_route([slot(7, "bo", 2, 5), slot(4, "cy", 7, 13)])
}

test "a route has exactly one offer for each step, in order" {
  expect not is_route([])
  expect not is_route([slot(7, "bo", 2, 5)])
  expect not is_route([slot(4, "bo", 2, 5), slot(7, "cy", 7, 9)])
  expect not is_route([slot(7, "bo", 2, 5), slot(7, "cy", 7, 9)])
  expect not is_route([slot(7, "bo", 2, 5), slot(4, "cy", 7, 9), slot(4, "cy", 9, 10)])
}
