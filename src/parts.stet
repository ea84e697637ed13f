// A designer posts, revises and cancels their parts.
import calls { Edit, Seen }
import time { Date }
import server/backend { Now, Tx, User }
import ../share/calendar { day_at }
import ../share/limits { max_days_to_deadline, max_open_parts, max_parts }
import ./access
import ./notices
import ./posting { Part, Posting, Stage }
import ./progress
import ./reopening
import ./state { State }

pub data ListedDrawing { key id: Text, name: Text }

// A part, as its designer and the shops all see it.
pub data Sheet {
  key id: Text,
  designer: Text,
  posting: Posting,
  drawings: List<ListedDrawing>,
  revision: Int,
  stage: Stage,
  was_reopened: Bool,
  kept_count: Size,
  today: Date,
}

pub fn sheet_of(db: State, id: Str, part: Part, today: Date) -> Sheet {
  designer = db.company_of(part.designer_id)
  Sheet {
    id,
    designer,
    posting: part.posting,
    drawings: part.drawings.map(it => ListedDrawing { id: it.id, name: it.file.name }),
    revision: part.revision,
    stage: db.stage(id, part, today),
    was_reopened: part.was_reopened(),
    kept_count: part.kept.size,
    today,
  }
}

export query sheet(user: User, db: State, now: Now, id: Text) -> Sheet {
  today = day_at(now)
  sheet_of(db, id, access.visible_part(db, user, id, today), today)
}

export mutation post(user: User, edit db: State, edit tx: Tx, posting: Posting) -> Text {
  access.check_side(db, user, :designer)
  check_posting(posting, day_at(tx.now))
  check_room(db, user.id)
  id = tx.new_id()
  db.parts.insert(id, Part { designer_id: user.id, posting })
  id
}

export mutation revise(
  user: User,
  edit db: State,
  edit tx: Tx,
  id: Text,
  change: Edit<Posting>,
) -> Posting {
  var part = access.own_part(db, user, id)
  part.check_open()
  posting = change.over(part.posting)
  if posting != Posting { ..part.posting, deadline: posting.deadline } {
    part.check_work_may_change()
  }

  check_posting(posting, day_at(tx.now))
  is_shipping_shorter = posting.shipping_days < part.posting.shipping_days
  if posting.work != part.posting.work or is_shipping_shorter { part.revision += 1 }
  part.posting = posting
  db.parts.put(id, part)
  posting
}

export mutation cancel(user: User, edit db: State, id: Text, seen: Seen<Posting>) {
  var part = access.own_part(db, user, id)
  part.check_open()
  seen.check_unchanged(part.posting)
  sent_count = progress.sent_count(db, id, part)
  if sent_count < part.kept.size { part = reopening.release_from(edit db, id, part, sent_count) }
  notices.ask_for_return(edit db, id, part)
  db.parts.put(id, Part { ..part, status: :canceled })
}

fn check_room(db: State, designer_id: Text) {
  if db.parts.count_by(it => it.designer, designer_id) >= max_parts {
    fail calls.invalid("An account can post up to {max_parts.with_commas()} parts.")
  }

  check_room_to_open(db, designer_id)
}

pub fn check_room_to_open(db: State, designer_id: Text) {
  if db.parts.count_by(it => it.open_for_designer, designer_id) >= max_open_parts {
    fail calls.invalid("You have {max_open_parts} parts open. Award or cancel one first.")
  }
}

fn check_posting(posting: Posting, today: Date) {
  days_left = time.days_between(today, posting.deadline)
  if days_left < 0 {
    fail calls.invalid("That date has already passed.", field: "deadline")
  }

  if days_left > max_days_to_deadline {
    fail calls.invalid("Choose a deadline within two years.", field: "deadline")
  }

  step_ids = posting.work.steps.map(step => step.id)
  if Set.of(step_ids).size < step_ids.size { fail calls.invalid("A step is listed twice.") }
}
