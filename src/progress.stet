// How each awarded step stands, and where that leaves a new route. None of this depends on a price,
// or on who is asking.
import time { Date }
import ./award_check { gets_there_in_time }
import ./chain { Origin, Plan, Slot }
import ./posting { Part, Pick, Posting }
import ./state { State }

pub type Progress = waiting | due | late | held | given_up | sent

pub fn of_step(db: State, part_id: Str, part: Part, position: Int, today: Date) -> Progress {
  if db.dispatches.has((part_id, position)) { return :sent }
  if is_given_up(db, part_id, part, position) { return :given_up }
  if has_nobody_to_send_to(db, part_id, part, position) { return :held }
  if position > 0 and not db.dispatches.has((part_id, position - 1)) { return :waiting }
  if today > due_on(db, part_id, part, position) { :late } else { :due }
}

// A shop's own date, or the day on which it could stop holding the part if that's later.
pub fn due_on(db: State, part_id: Str, part: Part, position: Int) -> Date {
  agreed = db.booked_slot_or_panic(part_id, part, position).sends_on
  if db.resumptions.get((part_id, position)) is some(day) { max(agreed, day) } else { agreed }
}

pub fn is_given_up(db: State, part_id: Str, part: Part, position: Int) -> Bool {
  part.booked().get(position) is some(pick) and is_pick_given_up(db, part_id, pick)
}

fn is_pick_given_up(db: State, part_id: Str, pick: Pick) -> Bool {
  db.give_ups.has((part_id, pick.offer_id, pick.revision))
}

// An unsent step is `held` while this is so.
pub fn has_nobody_to_send_to(db: State, part_id: Str, part: Part, position: Int) -> Bool {
  part.is_next_released(position) or is_given_up(db, part_id, part, position + 1)
}

// The day on which the part gets to the shop `shop_id` for this step. It's none until the step
// before has been sent.
pub fn arrival(db: State, part_id: Str, part: Part, position: Int, shop_id: Str) -> Date? {
  sent = try db.dispatches.get((part_id, position - 1))
  if db.detours.get((part_id, position)) is some(day) { return day }
  sender_id = db.booked_slot_or_panic(part_id, part, position - 1).shop_id
  chain.days_after(
    sent.sent_on,
    chain.days_in_transit(sender_id, shop_id, part.posting.shipping_days),
  )
}

// How many steps there are up to the last that has been sent.
pub fn sent_count(db: State, part_id: Str, part: Part) -> Size {
  claim result <= part.booked().size
  claim every at in result..part.booked().size { db.dispatches.row((part_id, at)) is none }
  claim result == 0 or db.dispatches.row((part_id, result - 1)) is not none

  for position in reverse 0..part.booked().size {
    if db.dispatches.has((part_id, position)) { return position + 1 }
  }

  0
}

// ## Trouble

pub type Trouble = given_up | shop_disabled | late | arrives_late(on: Date)

pub fn trouble(db: State, part_id: Str, part: Part, position: Int, today: Date) -> Trouble? {
  claim if 0 <= position < part.booked().size {
    (result is not none) == is_in_trouble(db, part_id, part, position, today)
  }

  progress = of_step(db, part_id, part, position, today)
  if progress is :sent { return none }
  if progress is :given_up { return :given_up }
  slot = db.booked_slot_or_panic(part_id, part, position)
  if db.disabled.has(slot.shop_id) { return :shop_disabled }
  if progress is :late { return :late }
  arrives_on = try arrival(db, part_id, part, position, slot.shop_id)
  if arrives_on > slot.needs_on { :arrives_late(arrives_on) } else { none }
}

pub fn first_in_trouble(db: State, part_id: Str, part: Part, today: Date) -> Size? {
  claim every position: Size {
    (result == position) == is_first_in_trouble(db, part_id, part, position, today)
  }

  for position in sent_count(db, part_id, part)..part.booked().size {
    if trouble(db, part_id, part, position, today) is not none { return position }
  }

  none
}

// ## New routes

pub fn plan(db: State, part_id: Str, part: Part, today: Date) -> Plan {
  claim is_plan_for(result, db, part_id, part, today)

  Posting { deadline, shipping_days, .. } = part.posting
  step_ids = part.steps_to_award().map(step => step.id)
  Plan { step_ids, shipping_days, today, deadline, origin: origin(db, part_id, part, today) }
}

fn origin(db: State, part_id: Str, part: Part, today: Date) -> Origin {
  claim every slot: Slot {
    result.reaches(slot) == gets_there_in_time(db, part_id, part, slot, today)
  }

  if part.kept.is_empty() { return :anywhere }
  if part.kept.any(pick => is_pick_given_up(db, part_id, pick)) { return :stranded }

  shipping_days = u8(part.posting.shipping_days)
  if released_shop_with_part(db, part_id, part) is some((shop_id, arrives_on)) {
    return :at_shop(shop_id, chain.later_of(arrives_on, today), 2 * shipping_days)
  }

  last_kept = db.booked_slot_or_panic(part_id, part, part.kept.size - 1)
  :at_shop(last_kept.shop_id, chain.later_of(last_kept.sends_on, today), shipping_days)
}

// The released shop that counts as having the part, and the day on which it arrives there. It's
// none unless the last kept step has been sent.
pub fn released_shop_with_part(db: State, part_id: Str, part: Part) -> (Text, Date)? {
  if part.kept.is_empty() { return none }
  shop_id = part.displaced_shop_id else panic("steps are only kept when others are released")
  (shop_id, try arrival(db, part_id, part, part.kept.size, shop_id))
}

// ## What the claims mean
// These read the saved rows, and call none of the code that they judge.

// No step from this one on has been sent, and no unsent step before it is in trouble. Steps are
// sent in order, so one that's before a sent step is taken to have been sent.
pub spec fn is_first_in_trouble(
  db: State,
  part_id: Str,
  part: Part,
  position: Int,
  today: Date,
) -> Bool {
  is_unsent_from(db, part_id, part, position)
    and is_in_trouble(db, part_id, part, position, today)
    and every earlier in 0..position {
      not (is_unsent_from(db, part_id, part, earlier)
        and is_in_trouble(db, part_id, part, earlier, today))
    }
}

spec fn is_unsent_from(db: State, part_id: Str, part: Part, position: Int) -> Bool {
  every at in position..part.booked().size { db.dispatches.row((part_id, at)) is none }
}

spec fn is_in_trouble(db: State, part_id: Str, part: Part, position: Int, today: Date) -> Bool {
  if position < 0 or position >= part.booked().size { return false }
  if db.dispatches.row((part_id, position)) is not none { return false }
  if was_given_up(db, part_id, part, position) { return true }
  slot = won_slot(db, part_id, part, position) else return false
  incoming = db.dispatches.row((part_id, position - 1))
  is_holding = was_given_up(db, part_id, part, position + 1)
    or (part.status is :open and position == part.kept.size - 1)
  is_late = (position == 0 or incoming is not none)
    and not is_holding
    and today > slot.sends_on
    and today > (db.resumptions.row((part_id, position)) else slot.sends_on)
  arrives_late = incoming is some(sent) and match db.detours.row((part_id, position)) {
    some(day) => day > slot.needs_on
    none => time.days_between(sent.sent_on, slot.needs_on)
      < if won_slot(db, part_id, part, position - 1)?.shop_id == slot.shop_id {
        0
      } else {
        part.posting.shipping_days
      }
  }

  db.disabled.row(slot.shop_id) is not none or is_late or arrives_late
}

spec fn was_given_up(db: State, part_id: Str, part: Part, position: Int) -> Bool {
  part.booked().get(position) is some(pick)
    and db.give_ups.row((part_id, pick.offer_id, pick.revision)) is not none
}

spec fn won_slot(db: State, part_id: Str, part: Part, position: Int) -> Slot? {
  db.offers.row((part_id, (try part.booked().get(position)).offer_id))?.slot
}

pub spec fn is_plan_for(plan: Plan, db: State, part_id: Str, part: Part, today: Date) -> Bool {
  plan.today == today
    and plan.deadline == part.posting.deadline
    and plan.shipping_days == part.posting.shipping_days
    and part.kept.size <= part.posting.work.steps.size
    and plan.step_ids == part.posting.work.steps[part.kept.size..].map(step => step.id)
    and every slot: Slot {
      plan.origin.reaches(slot) == gets_there_in_time(db, part_id, part, slot, today)
    }
}
