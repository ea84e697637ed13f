// A designer awards a route, which accepts all of its offers or none.
import calls
import time { Date }
import server/backend { Tx, User }
import ../share/calendar { day_at }
import ./access
import ./award_check { can_award, is_awardable }
import ./notices
import ./posting { Part, Pick }
import ./progress
import ./state { State }

// `picks` has an offer for each step that isn't kept, at its revision as the designer saw it. The
// award is one change, so there's no moment at which only some of its offers are accepted.
export mutation award(user: User, edit db: State, edit tx: Tx, part_id: Text, picks: List<Pick>) {
  // Every good award goes through, and no other.
  claim succeeds
    == ((old db).parts.row(part_id)?.designer_id == user.id
      and is_awardable(old db, part_id, picks, day_at(old tx.now)))
  claim if succeeds {
    (old db).parts.row(part_id) is some(was)
      and db.parts.row(part_id)?.status is some(:awarded(saved))
      and saved == was.kept + picks
  }

  (part, today) = (access.own_part(db, user, part_id), day_at(tx.now))
  part.check_open()
  if picks.size != part.steps_to_award().size {
    fail refusal("A route takes one offer for each step.")
  }

  for pick in picks {
    if problem_with(db, part_id, part, pick, today) is some(problem) { fail refusal(problem) }
  }

  if progress.plan(db, part_id, part, today).origin is :stranded {
    fail refusal("A kept step has been given up.")
  }

  if not can_award(db, part_id, picks, today) {
    fail refusal("Those offers don't connect, step by step, in the shipping time.")
  }

  awarded = Part { ..part, status: :awarded(part.kept + picks), kept: [] }
  for position in part.kept.size..awarded.booked().size {
    shop_id = db.booked_slot_or_panic(part_id, awarded, position).shop_id
    notices.record_win(edit db, shop_id, part_id, position)
  }

  first_shop_id = db.booked_slot_or_panic(part_id, awarded, part.kept.size).shop_id
  hand_over(edit db, part_id, part, first_shop_id, today)
  db.parts.put(part_id, awarded)
}

// Records how the part gets from the kept steps to the shop that has won the next.
fn hand_over(edit db: State, part_id: Str, part: Part, shop_id: Str, today: Date) {
  if part.kept.is_empty() { return }
  match progress.released_shop_with_part(db, part_id, part) {
    none => db.resumptions.put((part_id, part.kept.size - 1), today)
    some((released_id, _)) if released_id == shop_id => {}
    some(_) => {
      arrives_on = progress.plan(db, part_id, part, today).earliest_start(shop_id)
        else panic("a stranded part isn't awarded")
      notices.ask_for_return(edit db, part_id, part)
      db.detours.put((part_id, part.kept.size), arrives_on)
    }
  }
}

fn problem_with(db: State, part_id: Str, part: Part, pick: Pick, today: Date) -> Text? {
  offer =
    db.offers.get((part_id, pick.offer_id)) else return "One of the offers has been withdrawn."
  shop = db.company_of(offer.slot.shop_id)
  if offer.revision != pick.revision { return "{shop} has changed its offer since you saw it." }
  if db.standing(pick.offer_id, offer, part, today) is not :valid {
    return "The offer from {shop} no longer stands."
  }

  none
}

fn refusal(reason: Str) -> calls.CallError { calls.invalid("{reason} Nothing was awarded.") }
