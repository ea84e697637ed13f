// What makes a list of offers a route. The search and the rule for awards both go by this, and
// none of it depends on a price.
import time { Date }

pub type ShippingDays = Int where 0 <= it <= 30, "Enter a number of days from 0 to 30."

// The days for which a shop would have the part, to do one step.
pub data Slot { step_id: Int, shop_id: Text, needs_on: Date, sends_on: Date }
  where needs_on <= sends_on

// Where a route picks the part up. A shop that has it can start on `ready_on`, and any other shop
// `days_away` later. It's `stranded` if a step that comes before the route will never be done.
pub type Origin = anywhere | stranded | at_shop(shop_id: Text, ready_on: Date, days_away: u8)

// What a route has to fit.
pub data Plan {
  step_ids: List<Int>,
  shipping_days: ShippingDays,
  today: Date,
  deadline: Date,
  origin: Origin = :anywhere,
}

pub fn days_in_transit(from_shop: Str, to_shop: Str, shipping_days: ShippingDays) -> ShippingDays {
  if from_shop == to_shop { 0 } else { shipping_days }
}

pub fn days_after(date: Date, days: Int) -> Date {
  claim result.day_number() == date.day_number() + days

  proof time.date_round_trip_from_day(date.day_number() + days)
  date.plus_days(days) else panic("no date here is more than a few years away")
}

pub fn later_of(one: Date, other: Date) -> Date {
  claim result.day_number() == max(one.day_number(), other.day_number())

  proof time.epoch_day_is_monotonic(one, other)
  max(one, other)
}

// Whether a part that leaves `earlier` is there in time for `later`.
pub fn connects(earlier: Slot, later: Slot, shipping_days: ShippingDays) -> Bool {
  transit = days_in_transit(earlier.shop_id, later.shop_id, shipping_days)
  earlier.sends_on.day_number() + transit <= later.needs_on.day_number()
}

// Whether a slot lies between today and the deadline.
pub fn Plan.has_room_for(self, slot: Slot) -> Bool {
  @today <= slot.needs_on and slot.sends_on <= @deadline
}

// Whether the part can be there in time, if this slot is the route's first.
pub fn Origin.reaches(self, slot: Slot) -> Bool {
  match self {
    :anywhere => true
    :stranded => false
    :at_shop(shop_id, ready_on, days_away) => time.days_between(ready_on, slot.needs_on)
      >= if slot.shop_id == shop_id { 0 } else { days_away }
  }
}

// The first day on which this shop could begin a route.
pub fn Plan.earliest_start(self, own_id: Str) -> Date? {
  // A shop that goes by this is never too early, and gives up no day that it could have had.
  claim every slot: Slot {
    if slot.shop_id == own_id {
      (result is some(day) and day <= slot.needs_on)
        == (@today <= slot.needs_on and @origin.reaches(slot))
    }
  }

  match @origin {
    :anywhere => @today
    :stranded => none
    :at_shop(shop_id, ready_on, days_away) =>
      max(@today, days_after(ready_on, if own_id == shop_id { 0 } else { days_away }))
  }
}

pub fn Plan.is_route(self, slots: [Slot]) -> Bool {
  slots.size == @step_ids.size and @begins_route(slots)
}

// Whether these slots get the part through its first few steps.
pub fn Plan.begins_route(self, slots: [Slot]) -> Bool {
  claim result
    == (slots.size <= @step_ids.size and every i in 0..slots.size {
      slots[i].step_id == @step_ids[i]
        and @has_room_for(slots[i])
        and if i == 0 {
          @origin.reaches(slots[i])
        } else {
          connects(slots[i - 1], slots[i], @shipping_days)
        }
    })

  if slots.size > @step_ids.size { return false }
  for i, slot in slots {
    if slot.step_id != @step_ids[i] or not @has_room_for(slot) { return false }
    if i == 0 and not @origin.reaches(slot) { return false }
    if i > 0 and not connects(slots[i - 1], slot, @shipping_days) { return false }
  }

  true
}

// What would hurt a shop or a designer, in words that don't lean on the helpers above.
pub proof fn nobody_is_left_waiting(plan: Plan, slots: [Slot]) {
  require plan.is_route(slots)

  // No step is left without a shop, and no shop is booked for a day that's gone, or finishes late.
  claim slots.map(slot => slot.step_id) == plan.step_ids
  claim every slot in slots {
    plan.today <= slot.needs_on and slot.sends_on <= plan.deadline
  }

  // No shop expects the part while it's still being worked on, or is still on a truck.
  claim every i in 1..slots.size {
    days = time.days_between(slots[i - 1].sends_on, slots[i].needs_on)
    days >= 0 and (slots[i - 1].shop_id == slots[i].shop_id or days >= plan.shipping_days)
  }
}
