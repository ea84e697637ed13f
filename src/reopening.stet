// A designer reopens a part from its first step in trouble.
import calls
import server/backend { Tx, User }
import ../share/calendar { day_at }
import ./access
import ./notices
import ./parts
import ./posting { Part, Pick }
import ./progress
import ./state { State }

// `released` has the offers that the designer was shown would be released. A step's position
// wouldn't do, since it may have been awarded to someone else by the time that this arrives.
export mutation reopen(
  user: User,
  edit db: State,
  edit tx: Tx,
  part_id: Text,
  released: List<Pick>,
) {
  var part = access.own_part(db, user, part_id)
  if part.status is :canceled { fail refusal("This part has been canceled.") }
  first = progress.first_in_trouble(db, part_id, part, day_at(tx.now))
    else fail refusal("No step is in trouble.")
  if part.booked()[first..] != released {
    fail refusal("The steps have changed since you saw them.")
  }

  if part.status is not :open { parts.check_room_to_open(db, user.id) }
  release_from(edit db, part_id, edit part, first)
  db.parts.put(part_id, Part { ..part, status: :open, revision: part.revision + 1 })
}

// Releases the step at `first` and all later ones. The caller sets the part's status, and saves it.
pub fn release_from(edit db: State, part_id: Str, edit part: Part, first: Size) {
  for position in first..part.booked().size {
    shop_id = progress.slot_at(db, part_id, part, position).shop_id
    notices.record_release(edit db, shop_id, part_id, position)
  }

  part.displaced_shop_id = progress.slot_at(db, part_id, part, first).shop_id
  part.kept = copy part.booked()[..first]
}

fn refusal(reason: Str) -> calls.CallError { calls.invalid("{reason} Nobody was released.") }
