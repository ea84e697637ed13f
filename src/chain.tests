import ./helpers/samples { march, slot }

fn is_route(slots: [Slot]) -> Bool {
  Plan { step_ids: [7, 4], shipping_days: 2, today: march(2), deadline: march(12) }.is_route(slots)
}

test "different shops need the full shipping time" {
  expect is_route([slot(7, "bo", 2, 5), slot(4, "cy", 7, 9)])
  expect not is_route([slot(7, "bo", 2, 5), slot(4, "cy", 6, 9)])
}

test "a shop that keeps the part can go on the same day, but no sooner" {
  expect is_route([slot(7, "bo", 2, 5), slot(4, "bo", 5, 9)])
  expect not is_route([slot(7, "bo", 2, 5), slot(4, "bo", 4, 9)])
}

test "a route may start today and finish on the deadline, and no wider" {
  expect is_route([slot(7, "bo", 2, 5), slot(4, "cy", 7, 12)])
  expect not is_route([slot(7, "bo", 1, 5), slot(4, "cy", 7, 12)])
  expect not is_route([slot(7, "bo", 2, 5), slot(4, "cy", 7, 13)])
}

test "a route has exactly one offer for each step, in order" {
  expect not is_route([])
  expect not is_route([slot(7, "bo", 2, 5)])
  expect not is_route([slot(4, "bo", 2, 5), slot(7, "cy", 7, 9)])
  expect not is_route([slot(7, "bo", 2, 5), slot(7, "cy", 7, 9)])
  expect not is_route([slot(7, "bo", 2, 5), slot(4, "cy", 7, 9), slot(4, "cy", 9, 10)])
}
