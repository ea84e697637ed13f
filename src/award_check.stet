// Whether a route may be awarded. The mutation and its rule both ask this, so only the claims here
// would notice a mistake in it.
import time { Date }
import ./chain { Slot }
import ./posting { Part, Pick }
import ./state { Offers }

pub fn can_award(offers: Offers, part_id: Str, part: Part, picks: [Pick], today: Date) -> Bool {
  // Each step has one offer, which is as the designer saw it, is for the work as it is now, and
  // lies between today and the deadline.
  claim if result {
    picks.size == part.posting.work.steps.size and every i in 0..picks.size {
      offers.row((part_id, picks[i].offer_id)) is some(offer)
        and offer.slot.step_id == part.posting.work.steps[i].id
        and offer.revision == picks[i].revision
        and offer.part_revision == part.revision
        and today <= offer.slot.needs_on
        and offer.slot.sends_on <= part.posting.deadline
    }
  }

  // The part has time to get from each shop to the next.
  claim if result {
    every i in 1..picks.size {
      if offers.row((part_id, picks[i - 1].offer_id)) is some(earlier)
          and offers.row((part_id, picks[i].offer_id)) is some(later) {
        days = time.days_between(earlier.slot.sends_on, later.slot.needs_on)
        days
          >= if earlier.slot.shop_id == later.slot.shop_id { 0 } else { part.posting.shipping_days }
      }
    }
  }

  unchanged_slots(offers, part_id, part.revision, picks) is some(slots)
    and part.plan(today).is_route(slots)
}

// This is none if any of the offers has gone or changed, or is for another revision of the part.
fn unchanged_slots(offers: Offers, part_id: Str, part_revision: Int, picks: [Pick]) -> List<Slot>? {
  claim if result is some(found) {
    found.size == picks.size and every i in 0..picks.size {
      offers.row((part_id, picks[i].offer_id)) is some(saved)
        and saved.slot == found[i]
        and saved.revision == picks[i].revision
        and saved.part_revision == part_revision
    }
  }

  var slots = List<Slot>()
  for pick in picks {
    offer = try offers.get((part_id, pick.offer_id))
    if offer.revision != pick.revision or offer.part_revision != part_revision { return none }
    slots.push(offer.slot)
  }

  slots
}
