// Where an awarded part is now, for the line near the top of its screen.
import time { Date }
import server/backend { Now, User }
import ../share/calendar { day_at }
import ./access
import ./handoffs
import ./handoffs { Job }
import ./posting { Part }
import ./progress
import ./state { State }

// How the first unsent step stands. Unless the part is on its way, it's at that step's shop.
pub type Situation =
  | on_its_way(expected_on: Date, is_through_designer: Bool)
  | due(on: Date)
  | late(days: Int)
  | held
  | given_up

// `shop` is none for someone who may not know which it is.
pub type Line =
  | unfinished(position: Size, shop: Text?, situation: Situation)
  | finished(sent_on: Date)

export query line(user: User, db: State, now: Now, part_id: Text) -> Line? {
  claim (succeeds and result is not none) == is_shown_to(db, user.id, part_id)
  claim if succeeds and result is some(told) { told.follows_first_unsent(db, part_id) }
  claim if succeeds and result is some(:unfinished(position, shop, _)) {
    is_rightly_named(db, user.id, part_id, position, shop)
  }

  claim if succeeds and result is some(:unfinished(position, _, how)) {
    how.is_on_its_way_until_due(db, part_id, position, day_at(now))
  }

  today = day_at(now)
  part = access.visible_part(db, user, part_id, today)
  part.check_was_awarded()
  if part.status is :canceled or part.booked().is_empty() { return none }
  if not access.may_follow(db, user, part_id, part) { return none }

  position = progress.sent_count(db, part_id, part)
  if part.status is :awarded(picks) and position == picks.size {
    last = db.dispatches.get((part_id, position - 1)) else panic("every step has been sent")
    return :finished(last.sent_on)
  }

  shop_id = shop_at(db, part_id, part, position)
  shop = access.shop_name(db, user, part_id, position, shop_id)
  :unfinished(position, shop, situation(db, part_id, part, position, shop_id, today))
}

// The shop that the first unsent step is booked with, or else the one that counts as having the
// part.
fn shop_at(db: State, part_id: Str, part: Part, position: Size) -> Text {
  if position < part.booked().size {
    return db.booked_slot_or_panic(part_id, part, position).shop_id
  }

  progress.released_shop_with_part(db, part_id, part)?.0
    else panic("the last kept step has been sent")
}

fn situation(
  db: State,
  part_id: Str,
  part: Part,
  position: Size,
  shop_id: Str,
  today: Date,
) -> Situation {
  if progress.arrival(db, part_id, part, position, shop_id) is some(day) and day > today {
    return :on_its_way(day, db.goes_through_designer(part_id, position - 1, position))
  }

  if position == part.booked().size { return :held }
  due_on = progress.due_on(db, part_id, part, position)
  match progress.of_step(db, part_id, part, position, today) {
    :due => :due(due_on)
    :late => :late(time.days_between(due_on, today))
    :held => :held
    :given_up => :given_up
    :waiting | :sent => panic("it's the first unsent step")
  }
}

// ## What everyone is told
// Nothing calls these. Each compares the replies to any two people, who ask at the same moment.

pub fn everyone_is_told_the_same(
  db: State,
  one: User,
  other: User,
  now: Now,
  part_id: Text,
) -> ProofOnly<Bool> {
  claim if succeeds { result }

  lines = (line(one, db, now, part_id), line(other, db, now, part_id))
  proof_only(
    match lines {
      (some(:unfinished(at, _, how)), some(:unfinished(other_at, _, other_how))) =>
        at == other_at and how == other_how
      (some(told), some(other_told)) => told == other_told
      else => true
    }
  )
}

pub fn line_agrees_with_cards(
  db: State,
  one: User,
  other: User,
  now: Now,
  part_id: Text,
) -> ProofOnly<Bool> {
  claim if succeeds { result }

  (shown, jobs) = (line(one, db, now, part_id), handoffs.jobs(other, db, now, part_id))
  proof_only(
    if shown is some(told) {
      every job in jobs { told.agrees_with(job, db, part_id, day_at(now)) }
    }
  )
}

// ## What the claims mean

spec fn is_shown_to(db: State, user_id: Str, part_id: Str) -> Bool {
  part = db.parts.row(part_id) else return false
  is_under_way = part.status is :awarded(_) or (part.status is :open and part.was_reopened())
  is_under_way
    and not part.booked().is_empty()
    and (part.designer_id == user_id or any at: Int { db.winner(part_id, at) == user_id })
}

// Steps are sent in order, so one that's before a sent step is taken to have been sent.
spec fn Line.follows_first_unsent(self, db: State, part_id: Str) -> Bool {
  part = db.parts.row(part_id) else return false
  match self {
    :finished(sent_on) => part.status is :awarded(picks)
      and db.dispatches.row((part_id, picks.size - 1))?.sent_on == sent_on
    :unfinished(position, _, how) => (position == 0
        or db.dispatches.row((part_id, position - 1)) is not none)
      and every at in position..part.booked().size { db.dispatches.row((part_id, at)) is none }
      and (position < part.booked().size
        or (part.status is :open
          and position == part.kept.size
          and how is :on_its_way(_, _) | :held))
  }
}

// The part takes the shipping time to reach a different shop, unless it goes through the designer.
spec fn Situation.is_on_its_way_until_due(
  self,
  db: State,
  part_id: Str,
  position: Int,
  today: Date,
) -> Bool {
  part = db.parts.row(part_id) else return false
  sent = db.dispatches.row((part_id, position - 1)) else return self is not :on_its_way(_, _)
  is_same_shop = db.winner(part_id, position - 1) == shop_of_step(db, part_id, position)
  detour = db.detours.row((part_id, position))
  arrives = detour?.day_number()
    else (sent.sent_on.day_number() + if is_same_shop { 0 } else { part.posting.shipping_days })
  if self is :on_its_way(expected_on, is_through_designer) {
    expected_on.day_number() == arrives
      and arrives > today.day_number()
      and is_through_designer == (detour is not none)
  } else {
    arrives <= today.day_number()
  }
}

// The step's winner, or the shop that was last released from it.
spec fn shop_of_step(db: State, part_id: Str, position: Int) -> Text? {
  winner = db.winner(part_id, position)
  if winner is none { db.parts.row(part_id)?.displaced_shop_id } else { winner }
}

// The designer is told the shop's name, and so are that shop and the step's neighbors. A released
// step has none, and nor are two shops neighbors if the part goes between them through the
// designer.
spec fn is_rightly_named(
  db: State,
  user_id: Str,
  part_id: Str,
  position: Int,
  shop: Text?,
) -> Bool {
  part = db.parts.row(part_id) else return false
  shop_id = shop_of_step(db, part_id, position) else return false
  is_neighbor = db.winner(part_id, position) is not none and any near: Int {
    (near == position - 1 or near == position + 1)
      and db.winner(part_id, near) == user_id
      and db.detours.row((part_id, max(near, position))) is none
  }

  if user_id == part.designer_id or user_id == shop_id or is_neighbor {
    shop is not none and shop == db.profiles.row(shop_id)?.company
  } else {
    shop is none
  }
}

spec fn Line.agrees_with(self, job: Job, db: State, part_id: Str, today: Date) -> Bool {
  match self {
    :finished(sent_on) => if job.position + 1 == db.parts.row(part_id)?.booked().size {
      job.progress is :sent and job.outgoing?.sent_on == sent_on
    }
    :unfinished(position, shop, how) => if job.position == position {
      (shop is none or shop == job.shop.company) and how.agrees_with(job, today)
    }
  }
}

// A card doesn't say that the part is on its way, but may say when it arrives, and who it's from.
spec fn Situation.agrees_with(self, job: Job, today: Date) -> Bool {
  match self {
    :on_its_way(expected_on, is_through_designer) => today < expected_on
      and job.outgoing is none
      and (if job.trouble is some(:arrives_late(day)) { day == expected_on })
      and (if job.previous is :through_designer | :shop(_, _) | :same_shop {
        is_through_designer == (job.previous is :through_designer)
      })
    :due(day) => job.progress is :due and job.due_on == day
    :late(days) => job.progress is :late and time.days_between(job.due_on, today) == days
    :held => job.progress is :held
    :given_up => job.progress is :given_up
  }
}
