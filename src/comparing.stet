// What a designer compares: every offer for a part, and the cheapest route for each date.
import time { Date }
import server/backend { Now, User }
import ./access
import ./access { Unsealed }
import ./chain { Plan }
import ./offer { Standing, Usd }
import ./offers { Terms }
import ./posting { Part, Step }
import ./search
import ./search { Candidate }
import ./state { State }

// An offer, as the part's designer sees it.
pub data Quote {
  key id: Text,
  revision: Int,
  step: Step,
  shop_id: Text,
  shop: Text,
  terms: Terms,
  standing: Standing,
}

pub data Route { key finishes_on: Date, total: Usd, quotes: List<Quote> }

// Why there's no route.
pub type Gap = no_offers(steps: List<Step>) | too_early(step: Step, previous_ends_on: Date)

pub data Comparison { quotes: List<Quote>, routes: List<Route>, gap: Gap? }

export query compare(user: User, db: State, now: Now, part_id: Text) -> Comparison {
  comparison(db, user, part_id, time.date(now))
}

pub fn comparison(db: State, user: User, part_id: Str, today: Date) -> Comparison {
  part = access.own_part(db, user, part_id)
  received = access.offers_received(db, user, part_id)
  quotes = received.filter_map(it => as_quote(db, it, part, today))
  candidates =
    received.filter(it => db.standing(it.id, it.offer, part, today) is :valid).map(as_candidate)
  plan = part.plan(today)
  routes = search.cheapest_by_date(plan, candidates).map(found => as_route(found, quotes))
  gap = if routes.is_empty() { find_gap(part.steps(), plan, candidates) } else { none }
  Comparison { quotes, routes, gap }
}

// This is none if its step has been removed.
fn as_quote(db: State, received: Unsealed, part: Part, today: Date) -> Quote? {
  Unsealed { id, offer, bid } = received
  Quote {
    id,
    revision: offer.revision,
    step: part.steps()[try part.position_of(offer.slot.step_id)],
    shop_id: offer.slot.shop_id,
    shop: db.company_of(offer.slot.shop_id),
    terms: Terms.of(offer.slot, bid),
    standing: db.standing(id, offer, part, today),
  }
}

fn as_candidate(received: Unsealed) -> Candidate {
  Candidate { offer_id: received.id, slot: received.offer.slot, cents: received.bid.price.units }
}

fn as_route(found: search.Route, quotes: [Quote]) -> Route {
  Route {
    finishes_on: found.finishes_on(),
    total: Usd.units(found.cents),
    quotes: found.legs.map(leg => {
      quotes.first_where(quote => quote.id == leg.offer_id) else panic("each valid offer is listed")
    }),
  }
}

fn find_gap(steps: [Step], plan: Plan, candidates: [Candidate]) -> Gap? {
  unquoted = steps.filter(step => not candidates.any(offer => offer.slot.step_id == step.id))
  if not unquoted.is_empty() { return :no_offers(unquoted) }

  // The chain breaks just after the longest beginning that does have a route.
  for reached in reverse 1..steps.size {
    beginning = Plan { ..plan, step_ids: copy plan.step_ids[..reached] }
    if search.cheapest_by_date(beginning, candidates).first() is some(earliest) {
      return :too_early(steps[reached], earliest.finishes_on())
    }
  }

  none
}
