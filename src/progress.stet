// How each awarded step stands, and where that leaves a new route. None of this depends on a price,
// or on who is asking.
import time { Date }
import ./chain { Origin, Plan, Slot }
import ./posting { Part, Posting }
import ./state { State }

pub type Progress = waiting | due | late | held | given_up | sent

pub fn of_step(db: State, part_id: Str, part: Part, position: Int, today: Date) -> Progress {
  if db.dispatches.has((part_id, position)) { return :sent }
  if is_given_up(db, part_id, part, position) { return :given_up }
  if is_held(db, part_id, part, position) { return :held }
  if position > 0 and not db.dispatches.has((part_id, position - 1)) { return :waiting }
  if today > due_on(db, part_id, part, position) { :late } else { :due }
}

// A shop's own date, or the day on which it could stop holding the part if that's later.
pub fn due_on(db: State, part_id: Str, part: Part, position: Int) -> Date {
  agreed = slot_at(db, part_id, part, position).sends_on
  if db.resumptions.get((part_id, position)) is some(day) { max(agreed, day) } else { agreed }
}

pub fn is_given_up(db: State, part_id: Str, part: Part, position: Int) -> Bool {
  part.booked().get(position) is some(pick)
    and db.give_ups.has((part_id, pick.offer_id, pick.revision))
}

// Whether an unsent step's shop has nobody to send the part to.
pub fn is_held(db: State, part_id: Str, part: Part, position: Int) -> Bool {
  is_next_released = part.status is :open and position + 1 == part.kept.size
  is_next_released or is_given_up(db, part_id, part, position + 1)
}

// The day on which the part gets to the shop `shop_id` for this step. It's none until the step
// before has been sent.
pub fn arrival(db: State, part_id: Str, part: Part, position: Int, shop_id: Str) -> Date? {
  sent = try db.dispatches.get((part_id, position - 1))
  if db.detours.get((part_id, position)) is some(day) { return day }
  sender_id = slot_at(db, part_id, part, position - 1).shop_id
  chain.days_after(
    sent.sent_on,
    chain.days_in_transit(sender_id, shop_id, part.posting.shipping_days),
  )
}

// How many steps there are up to the last that has been sent.
pub fn sent_count(db: State, part_id: Str, part: Part) -> Size {
  claim result <= part.booked().size
  claim every at in result..part.booked().size { db.dispatches.row((part_id, at)) is none }
  claim result == 0 or db.dispatches.row((part_id, result - 1)) is not none

  for position in reverse 0..part.booked().size {
    if db.dispatches.has((part_id, position)) { return position + 1 }
  }

  0
}

pub fn slot_at(db: State, part_id: Str, part: Part, position: Int) -> Slot {
  db.booked_slot(part_id, part, position) else panic("a step's winning offer can't be withdrawn")
}

// ## Trouble

pub type Trouble = given_up | shop_disabled | late | arrives_late(on: Date)

pub fn trouble(db: State, part_id: Str, part: Part, position: Int, today: Date) -> Trouble? {
  progress = of_step(db, part_id, part, position, today)
  if progress is :sent { return none }
  if progress is :given_up { return :given_up }
  slot = slot_at(db, part_id, part, position)
  if db.disabled.has(slot.shop_id) { return :shop_disabled }
  if progress is :late { return :late }
  arrives_on = try arrival(db, part_id, part, position, slot.shop_id)
  if arrives_on > slot.needs_on { :arrives_late(arrives_on) } else { none }
}

pub fn first_in_trouble(db: State, part_id: Str, part: Part, today: Date) -> Size? {
  for position in sent_count(db, part_id, part)..part.booked().size {
    if trouble(db, part_id, part, position, today) is not none { return position }
  }

  none
}

// ## New routes

pub fn plan(db: State, part_id: Str, part: Part, today: Date) -> Plan {
  Posting { deadline, shipping_days, .. } = part.posting
  step_ids = part.steps_to_award().map(step => step.id)
  Plan { step_ids, shipping_days, today, deadline, origin: origin(db, part_id, part, today) }
}

fn origin(db: State, part_id: Str, part: Part, today: Date) -> Origin {
  if part.kept.is_empty() { return :anywhere }
  if part.kept.any(pick => db.give_ups.has((part_id, pick.offer_id, pick.revision))) {
    return :stranded
  }

  shipping_days = u8(part.posting.shipping_days)
  if holder(db, part_id, part) is some((shop_id, arrives_on)) {
    return :at_shop(shop_id, max(arrives_on, today), 2 * shipping_days)
  }

  last_kept = slot_at(db, part_id, part, part.kept.size - 1)
  :at_shop(last_kept.shop_id, max(last_kept.sends_on, today), shipping_days)
}

// The released shop that counts as having the part, and the day on which it arrives there. It's
// none unless the last kept step has been sent.
pub fn holder(db: State, part_id: Str, part: Part) -> (Text, Date)? {
  if part.kept.is_empty() { return none }
  shop_id = part.displaced_shop_id else panic("steps are only kept when others are released")
  (shop_id, try arrival(db, part_id, part, part.kept.size, shop_id))
}
