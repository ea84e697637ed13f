// A shop gives up a step that it has won, and says why.
import calls
import time { Date }
import server/backend { Now, Tx, User }
import server/private_rows { Private }
import ../share/calendar { day_at }
import ./access
import ./posting { GiveUp, Reason }
import ./progress
import ./state { State }

export mutation give_up(
  user: User,
  edit db: State,
  edit tx: Tx,
  part_id: Text,
  position: Size,
  reason: Reason,
) {
  part = access.won_part(db, user, part_id, position)
  if db.dispatches.has((part_id, position)) { fail calls.invalid("You've already sent this step.") }
  if progress.is_given_up(db, part_id, part, position) {
    fail calls.invalid("You've already given up this step.")
  }

  pick = part.booked()[position]
  db.give_ups.insert((part_id, pick.offer_id, pick.revision), GiveUp {
    position,
    given_up_on: day_at(tx.now),
    reason: Private(user.id, reason),
  })
}

pub data GivenUp { position: Size, shop: Text, given_up_on: Date, reason: Reason }

// The designer gets every shop's, and a shop gets its own.
export query reasons(user: User, db: State, now: Now, part_id: Text) -> List<GivenUp> {
  access.visible_part(db, user, part_id, day_at(now)).check_was_awarded()
  db.give_ups.all().under(part_id).to_list().filter_map(row => shown(db, user, part_id, row.1))
}

pub fn shown(db: State, user: User, part_id: Str, saved: GiveUp) -> GivenUp? {
  reason = try access.reason_for(db, user, part_id, saved)
  GivenUp {
    position: saved.position,
    shop: db.company_of(saved.reason.owner),
    given_up_on: saved.given_up_on,
    reason,
  }
}
