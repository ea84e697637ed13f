// How each awarded step stands. None of this depends on a price, or on who is asking.
import time { Date }
import ./posting { Part }
import ./state { State }

pub type Progress = waiting | due | late | held | given_up | sent

pub fn of_step(db: State, part_id: Str, part: Part, position: Int, today: Date) -> Progress {
  if db.dispatches.has((part_id, position)) { return :sent }
  if is_given_up(db, part_id, part, position) { return :given_up }
  if is_held(db, part_id, part, position) { return :held }
  if position > 0 and not db.dispatches.has((part_id, position - 1)) { return :waiting }
  slot = db.booked_slot(part_id, part, position) else panic("only an awarded step has progress")
  if today > slot.sends_on { :late } else { :due }
}

pub fn is_given_up(db: State, part_id: Str, part: Part, position: Int) -> Bool {
  part.booked().get(position) is some(pick)
    and db.give_ups.has((part_id, pick.offer_id, pick.revision))
}

// Whether an unsent step's shop has nobody to send the part to.
pub fn is_held(db: State, part_id: Str, part: Part, position: Int) -> Bool {
  is_given_up(db, part_id, part, position + 1)
}
