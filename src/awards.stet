// A designer awards a route, which accepts all of its offers or none.
import calls
import time { Date }
import server/backend { Tx, User }
import ./access
import ./award_check { can_award }
import ./posting { Part, Pick }
import ./state { State }

// `picks` has each offer's revision as the designer saw it. The award is one edit to the part's
// row, so there's no moment at which only some of its offers are accepted.
export mutation award(user: User, edit db: State, edit tx: Tx, part_id: Text, picks: List<Pick>) {
  (part, today) = (access.own_part(db, user, part_id), time.date(tx.now))
  part.check_open()
  if picks.size != part.steps().size { fail refusal("A route takes one offer for each step.") }
  for pick in picks {
    if problem_with(db, part_id, part, pick, today) is some(problem) { fail refusal(problem) }
  }

  if not can_award(db.offers, part_id, part, picks, today) {
    fail refusal("Those offers don't connect, step by step, in the shipping time.")
  }

  db.parts.put(part_id, Part { ..part, status: :awarded(picks) })
}

fn problem_with(db: State, part_id: Str, part: Part, pick: Pick, today: Date) -> Text? {
  offer =
    db.offers.get((part_id, pick.offer_id)) else return "One of the offers has been withdrawn."
  shop = db.company_of(offer.slot.shop_id)
  if offer.revision != pick.revision { return "{shop} has changed its offer since you saw it." }
  if db.standing(pick.offer_id, offer, part, today) is not :valid {
    return "The offer from {shop} no longer stands."
  }

  none
}

fn refusal(reason: Str) -> calls.CallError { calls.invalid("{reason} Nothing was awarded.") }
