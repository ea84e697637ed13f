// A designer reopens a part from its first step in trouble.
import calls
import time { Date }
import server/backend { Tx, User }
import ../share/calendar { day_at }
import ../share/limits { max_open_parts }
import ./access
import ./notices
import ./parts
import ./posting { Part, Pick }
import ./progress
import ./state { State }

// `released` has the offers that the designer was shown would be released. A step's position
// wouldn't do, since it may have been awarded to someone else by the time that this arrives.
export mutation reopen(
  user: User,
  edit db: State,
  edit tx: Tx,
  part_id: Text,
  released: List<Pick>,
) {
  // Every fair reopening goes through, and no other.
  claim succeeds == may_reopen(old db, user.id, part_id, released, day_at(old tx.now))

  // It releases just what the designer was shown.
  claim if succeeds {
    (old db).parts.row(part_id) is some(was)
      and db.parts.row(part_id) is some(now)
      and now.status is :open
      and was.booked() == now.kept + released
  }

  // Every shop that loses a step is told.
  claim if succeeds {
    every position: Size {
      if (old db).winner(part_id, position) is some(shop_id)
          and db.winner(part_id, position) is none {
        notices.is_told(db, shop_id, part_id, position)
      }
    }
  }

  part = access.own_part(db, user, part_id)
  if part.status is :canceled { fail refusal("This part has been canceled.") }
  first = progress.first_in_trouble(db, part_id, part, day_at(tx.now))
    else fail refusal("No step is in trouble.")
  if part.booked()[first..] != released {
    fail refusal("The steps have changed since you saw them.")
  }

  if part.status is not :open { parts.check_room_to_open(db, user.id) }
  reopened = release_from(edit db, part_id, part, first)
  db.parts.put(part_id, Part { ..reopened, revision: reopened.revision + 1 })
}

// Tells the shops of the step at `first` and all later ones that they're released. It returns the
// part with those steps open, for the caller to save.
pub fn release_from(edit db: State, part_id: Str, take part: Part, first: Size) -> Part {
  claim identical(db, State { ..old db, releases: db.releases })
  claim are_told(db, part_id, part.booked(), first, part.booked().size)

  for position in first..part.booked().size {
    invariant identical(db, State { ..old db, releases: db.releases })
    invariant are_told(db, part_id, part.booked(), first, position)

    shop_id = db.booked_slot_or_panic(part_id, part, position).shop_id
    notices.record_release(edit db, shop_id, part_id, position)
  }

  displaced_shop_id = db.booked_slot_or_panic(part_id, part, first).shop_id
  kept: List<Pick> = copy part.booked()[..first]
  Part { ..part, status: :open, kept, displaced_shop_id }
}

fn refusal(reason: Str) -> calls.CallError { calls.invalid("{reason} Nobody was released.") }

// ## What the claims mean

spec fn may_reopen(db: State, user_id: Str, part_id: Str, released: [Pick], today: Date) -> Bool {
  part = db.parts.row(part_id) else return false
  first = part.booked().size - released.size
  part.designer_id == user_id
    and part.status is not :canceled
    and first >= 0
    and part.booked()[first..] == released
    and progress.is_first_in_trouble(db, part_id, part, first, today)
    and (part.status is :open
      or db.parts.count_by(it => it.open_for_designer, user_id) < max_open_parts)
}

spec fn are_told(db: State, part_id: Str, picks: [Pick], first: Int, end: Int) -> Bool {
  every position: Size {
    if first <= position < end
        and picks.get(position) is some(pick)
        and db.offers.row((part_id, pick.offer_id)) is some(offer) {
      notices.is_told(db, offer.slot.shop_id, part_id, position)
    }
  }
}
