// Where an awarded part is now, for the line near the top of its screen.
import time { Date }
import server/backend { Now, User }
import ../share/calendar { day_at }
import ./access
import ./posting { Part }
import ./progress
import ./state { State }

// How the first unsent step stands. Unless the part is on its way, it's at that step's shop.
pub type Situation =
  | on_its_way(expected_on: Date, is_through_designer: Bool)
  | due(on: Date)
  | late(days: Int)
  | held
  | given_up

// `shop` is none for someone who may not know which it is.
pub type Line =
  | unfinished(position: Size, shop: Text?, situation: Situation)
  | finished(sent_on: Date)

export query line(user: User, db: State, now: Now, part_id: Text) -> Line? {
  today = day_at(now)
  part = access.visible_part(db, user, part_id, today)
  part.check_was_awarded()
  if part.status is :canceled or part.booked().is_empty() { return none }
  if not access.may_follow(db, user, part_id, part) { return none }

  position = progress.sent_count(db, part_id, part)
  if part.status is :awarded(picks) and position == picks.size {
    last = db.dispatches.get((part_id, position - 1)) else panic("every step has been sent")
    return :finished(last.sent_on)
  }

  shop_id = shop_at(db, part_id, part, position)
  shop = access.shop_name(db, user, part_id, position, shop_id)
  :unfinished(position, shop, situation(db, part_id, part, position, shop_id, today))
}

// The shop that the first unsent step is booked with, or else the one that counts as having the
// part.
fn shop_at(db: State, part_id: Str, part: Part, position: Size) -> Text {
  if position < part.booked().size { return progress.slot_at(db, part_id, part, position).shop_id }
  progress.holder(db, part_id, part)?.0 else panic("the last kept step has been sent")
}

fn situation(
  db: State,
  part_id: Str,
  part: Part,
  position: Size,
  shop_id: Str,
  today: Date,
) -> Situation {
  if progress.arrival(db, part_id, part, position, shop_id) is some(day) and day > today {
    return :on_its_way(day, db.detours.has((part_id, position)))
  }

  if position == part.booked().size { return :held }
  due_on = progress.due_on(db, part_id, part, position)
  match progress.of_step(db, part_id, part, position, today) {
    :due => :due(due_on)
    :late => :late(time.days_between(due_on, today))
    :held => :held
    :given_up => :given_up
    :waiting | :sent => panic("it's the first unsent step")
  }
}
