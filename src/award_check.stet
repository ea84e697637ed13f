// Whether a route may be awarded. The mutation and its rule both ask this, so only the claim here
// would notice a mistake in it.
import time { Date }
import ./chain { Slot }
import ./offer { Offer }
import ./posting { Part, Pick }
import ./progress
import ./state { State }

pub fn can_award(db: State, part_id: Str, picks: [Pick], today: Date) -> Bool {
  claim result == is_awardable(db, part_id, picks, today)

  part = db.parts.get(part_id) else return false
  part.status is :open
    and not db.disabled.has(part.designer_id)
    and unchanged_slots(db, part_id, part, picks) is some(slots)
    and progress.plan(db, part_id, part, today).is_route(slots)
}

// This is none if any of the offers has gone or changed, is for a kept step or another revision of
// the part, or is from a disabled shop.
fn unchanged_slots(db: State, part_id: Str, part: Part, picks: [Pick]) -> List<Slot>? {
  claim (result is not none) == every pick in picks {
    db.offers.row((part_id, pick.offer_id)) is some(saved)
      and saved.revision == pick.revision
      and saved.part_revision == part.revision
      and not part.keeps(saved.slot.step_id)
      and db.disabled.row(saved.slot.shop_id) is none
  }

  claim if result is some(found) {
    found.size == picks.size and every i in 0..picks.size {
      db.offers.row((part_id, picks[i].offer_id))?.slot == found[i]
    }
  }

  var slots = List<Slot>()
  for pick in picks {
    offer = try db.offers.get((part_id, pick.offer_id))
    if offer.revision != pick.revision or offer.part_revision != part.revision { return none }
    if part.keeps(offer.slot.step_id) or db.disabled.has(offer.slot.shop_id) { return none }
    slots.push(offer.slot)
  }

  slots
}

// ## What the claims mean
// These read the saved rows, and call none of the code that they judge.

// The part is open, and each step that isn't kept has one offer, which stands and is as the
// designer saw it. The part has time to get to the first shop, and from each shop to the next.
pub spec fn is_awardable(db: State, part_id: Str, picks: [Pick], today: Date) -> Bool {
  db.parts.row(part_id) is some(part)
    and part.kept.size + picks.size == part.posting.work.steps.size
    and every i in 0..picks.size {
      db.offers.row((part_id, picks[i].offer_id)) is some(offer)
        and offer.slot.step_id == part.posting.work.steps[part.kept.size + i].id
        and offer.revision == picks[i].revision
        and stands(db, part, offer, today)
        and (i > 0 or gets_there_in_time(db, part_id, part, offer.slot, today))
        and (i == 0
          or db.offers.row((part_id, picks[i - 1].offer_id)) is some(earlier)
            and arrives_in_time(part, earlier.slot, offer.slot))
    }
}

// The offer is for an open part's work as it is now, and lies between today and the deadline. Its
// step isn't kept, and neither its shop nor the designer is disabled.
pub spec fn stands(db: State, part: Part, offer: Offer, today: Date) -> Bool {
  part.status is :open
    and not part.keeps(offer.slot.step_id)
    and offer.part_revision == part.revision
    and today <= offer.slot.needs_on
    and offer.slot.sends_on <= part.posting.deadline
    and db.disabled.row(offer.slot.shop_id) is none
    and db.disabled.row(part.designer_id) is none
}

pub spec fn arrives_in_time(part: Part, earlier: Slot, later: Slot) -> Bool {
  time.days_between(earlier.sends_on, later.needs_on)
    >= if earlier.shop_id == later.shop_id { 0 } else { part.posting.shipping_days }
}

// The part can get from where it is today to the shop that would do its first released step.
pub spec fn gets_there_in_time(
  db: State,
  part_id: Str,
  part: Part,
  first: Slot,
  today: Date,
) -> Bool {
  last_pick = part.kept.last() else return true
  last_kept = db.offers.row((part_id, last_pick.offer_id))?.slot
  is_going_ahead = every pick in part.kept {
    db.give_ups.row((part_id, pick.offer_id, pick.revision)) is none
  }

  (shipping, needed) = (part.posting.shipping_days, first.needs_on.day_number())
  is_going_ahead and match db.dispatches.row((part_id, part.kept.size - 1)) {
    none => last_kept is some(last)
      and needed - (if first.shop_id == last.shop_id { 0 } else { shipping })
        >= max(last.sends_on.day_number(), today.day_number())
    some(sent) => {
      arrived = match db.detours.row((part_id, part.kept.size)) {
        some(day) => day.day_number()
        none => sent.sent_on.day_number()
          + if part.displaced_shop_id == last_kept?.shop_id { 0 } else { shipping }
      }

      needed - (if part.displaced_shop_id == first.shop_id { 0 } else { 2 * shipping })
        >= max(arrived, today.day_number())
    }
  }
}
