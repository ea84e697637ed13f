// What a shop sees when it quotes for a part: its own offers, and other shops' dates but never
// their names or prices.
import time { Date }
import server/backend { Now, User }
import ../share/calendar { day_at }
import ./access
import ./access { Unsealed }
import ./chain { Slot }
import ./offer { Standing }
import ./offers { Terms }
import ./posting { Part, Step }
import ./progress
import ./state { State }

pub data OwnOffer { key id: Text, terms: Terms, standing: Standing }

pub data StepToQuote {
  number: Int,
  step: Step,
  offers: List<OwnOffer>,
  earliest_start: Date?,   // only for a reopened part's first released step
  arrivals: List<Date>,    // when the offers for the step before would get the part here
  departures: List<Date>,  // when it has to leave, to reach the offers for the step after
}

export query steps(user: User, db: State, now: Now, part_id: Text) -> List<StepToQuote> {
  access.check_side(db, user, :shop)
  today = day_at(now)
  part = access.visible_part(db, user, part_id, today)
  own = access.own_offers(db, user, part_id)
  slots = db.valid_slots(part_id, part, today)
  start = earliest_start(db, user, part_id, part, today)
  List.filled_by(part.steps().size, position => {
    step = part.steps()[position]
    earlier = slots.filter(slot => part.position_of(slot.step_id) == position - 1)
    later = slots.filter(slot => part.position_of(slot.step_id) == position + 1)
    StepToQuote {
      number: position + 1,
      step,
      offers: own
        .filter(it => it.offer.slot.step_id == step.id)
        .map(it => shown(db, it, part, today)),
      earliest_start: if position == part.kept.size { start } else { none },
      arrivals: distinct(
        earlier.filter_map(slot => slot.sends_on.plus_days(transit(part, slot, user.id)))
      ),
      departures: distinct(
        later.filter_map(slot => slot.needs_on.plus_days(-transit(part, slot, user.id)))
      ).filter(date => date >= today),
    }
  })
}

export query offers_for_removed_steps(
  user: User,
  db: State,
  now: Now,
  part_id: Text,
) -> List<OwnOffer> {
  access.check_side(db, user, :shop)
  today = day_at(now)
  part = access.visible_part(db, user, part_id, today)
  access.own_offers(db, user, part_id)
    .filter(it => part.position_of(it.offer.slot.step_id) is none)
    .map(it => shown(db, it, part, today))
}

fn shown(db: State, own: Unsealed, part: Part, today: Date) -> OwnOffer {
  Unsealed { id, offer, bid } = own
  OwnOffer { id, terms: Terms.of(offer.slot, bid), standing: db.standing(id, offer, part, today) }
}

pub fn earliest_start(db: State, user: User, part_id: Str, part: Part, today: Date) -> Date? {
  if part.status is not :open or not part.was_reopened() { return none }
  progress.plan(db, part_id, part, today).earliest_start(user.id)
}

fn transit(part: Part, slot: Slot, shop_id: Str) -> Int {
  chain.days_in_transit(slot.shop_id, shop_id, part.posting.shipping_days)
}

fn distinct(dates: [Date]) -> List<Date> { Map.of(dates, date => (date, true)).keys().sorted() }
