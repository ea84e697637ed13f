// What a designer compares: every offer for a part, and the cheapest route for each date.
part proofs/comparing

import json { Json }
import time { Date }
import server/backend { Now, User }
import ../share/calendar { day_at }
import ./access
import ./access { Unsealed }
import ./award_check { is_awardable, stands }
import ./chain { Plan }
import ./offer { Standing, Usd }
import ./offers { Terms }
import ./posting { Part, Pick, Step }
import ./progress
import ./progress { is_plan_for }
import ./search
import ./search { Candidate }
import ./state { State }

// An offer, as the part's designer sees it.
pub data Quote {
  key id: Text,
  revision: Int,
  step: Step,
  shop_id: Text,
  shop: Text,
  terms: Terms,
  standing: Standing,
}

// `quotes` has one for each step that isn't kept, and `total` includes the kept steps too.
pub data Route { key finishes_on: Date, total: Usd, quotes: List<Quote> }

// Why there's no route. A step with no offer that stands is `unconfirmed` if it has one that needs
// confirming, and otherwise `unquoted`.
pub type Gap =
  | no_offers(unconfirmed: List<Step>, unquoted: List<Step>)
  | too_early(step: Step, previous_ends_on: Date)
  | out_of_reach(step: Step)
  | stranded

// Who has a reopened part, and the first day on which they or any other shop could go on with it.
pub data RouteStart { shop: Text, is_released: Bool, own_start: Date, other_start: Date }

pub data Comparison {
  quotes: List<Quote>,
  routes: List<Route>,
  gap: Gap?,
  route_start: RouteStart?,
}

// A tab that was opened on an earlier release reads the reply by this name.
pub Comparison is Json { route_start as "whereabouts" }

export query compare(user: User, db: State, now: Now, part_id: Text) -> Comparison {
  claim if succeeds { result.is_right(db, part_id, day_at(now)) }

  comparison(db, user, part_id, day_at(now))
}

pub fn comparison(db: State, user: User, part_id: Str, today: Date) -> Comparison {
  claim succeeds
    == (db.parts.row(part_id)?.designer_id == user.id
      and db.profiles.row(user.id)?.side == :designer)
  claim if succeeds { result.is_right(db, part_id, today) }

  part = access.own_part(db, user, part_id)
  received = access.offers_received(db, user, part_id)
  quotes = received.filter_map(it => as_quote(db, it, part, today))
  candidates =
    received.filter(it => db.standing(it.id, it.offer, part, today) is :valid).map(as_candidate)
  plan = progress.plan(db, part_id, part, today)
  found = search.cheapest_by_date(plan, candidates)
  kept_prices = part.kept.map(pick => cents_for(pick, received))
  kept_cents = kept_prices.sum()
  routes = found.map(it => as_route(it, quotes, kept_cents))

  prove kept_prices == part.kept.map(pick => saved_cents(db, part_id, pick.offer_id))
  prove kept_cents == cents_kept(db, part_id)
  prove are_open_offers(db, part_id, part, today, candidates)
  prove every quote in quotes { quote.is_saved(db, part_id) }
  prove every i in 0..found.size { routes[i].shows(found[i], db, part_id) }
  prove every i in 0..found.size { routes[i].is_real(db, part_id, today) } by {
    found_is_real(db, part_id, part, today, plan, candidates, found[i], routes[i])
  }

  proof none_is_cheaper(db, part_id, part, today, plan, candidates, found, routes)

  gap: Gap? = if routes.is_empty() {
    find_gap(part.steps_to_award(), plan, candidates, quotes)
  } else {
    none
  }

  Comparison { quotes, routes, gap, route_start: route_start(db, part_id, part, plan) }
}

fn cents_for(pick: Pick, received: [Unsealed]) -> Int {
  kept = received.first_where(it => it.id == pick.offer_id) else panic("a kept offer is frozen")
  kept.bid.price.units
}

fn route_start(db: State, part_id: Str, part: Part, plan: Plan) -> RouteStart? {
  :at_shop(shop_id, ready_on, days_away) = plan.origin else return none
  RouteStart {
    shop: db.company_of(shop_id),
    is_released: progress.released_shop_with_part(db, part_id, part) is not none,
    own_start: ready_on,
    other_start: chain.days_after(ready_on, days_away),
  }
}

// This is none if its step has been removed.
fn as_quote(db: State, received: Unsealed, part: Part, today: Date) -> Quote? {
  Unsealed { id, offer, bid } = received
  Quote {
    id,
    revision: offer.revision,
    step: part.steps()[try part.position_of(offer.slot.step_id)],
    shop_id: offer.slot.shop_id,
    shop: db.company_of(offer.slot.shop_id),
    terms: Terms.of(offer.slot, bid),
    standing: db.standing(id, offer, part, today),
  }
}

fn as_candidate(received: Unsealed) -> Candidate {
  Candidate { offer_id: received.id, slot: received.offer.slot, cents: received.bid.price.units }
}

fn as_route(found: search.Route, quotes: [Quote], kept_cents: Int) -> Route {
  claim result.finishes_on == found.finishes_on() and result.total.units == kept_cents + found.cents
  claim result.quotes.size == found.legs.size and every i in 0..found.legs.size {
    quotes.has(result.quotes[i]) and result.quotes[i].id == found.legs[i].offer_id
  }

  Route {
    finishes_on: found.finishes_on(),
    total: Usd.units(kept_cents + found.cents),
    quotes: found.legs.map(leg => {
      quotes.first_where(quote => quote.id == leg.offer_id) else panic("each valid offer is listed")
    }),
  }
}

fn find_gap(steps: [Step], plan: Plan, candidates: [Candidate], quotes: [Quote]) -> Gap {
  if plan.origin is :stranded { return :stranded }
  lacking = steps.filter(step => not candidates.any(offer => offer.slot.step_id == step.id))
  if not lacking.is_empty() {
    unconfirmed =
      lacking.filter(step => quotes.any(it => it.step.id == step.id and it.standing is :outdated))
    return :no_offers(unconfirmed, lacking.filter(step => not unconfirmed.has(step)))
  }

  // The chain breaks just after the longest beginning that does have a route.
  for reached in reverse 1..steps.size {
    beginning = Plan { ..plan, step_ids: copy plan.step_ids[..reached] }
    if search.cheapest_by_date(beginning, candidates).first() is some(earliest) {
      return :too_early(steps[reached], earliest.finishes_on())
    }
  }

  :out_of_reach(steps[0])
}

// ## What the claims mean

spec fn Comparison.is_right(self, db: State, part_id: Str, today: Date) -> Bool {
  lists_every_offer(db, part_id, @quotes)
    and @quotes.all(quote => quote.is_saved(db, part_id))
    and @routes.all(route => route.is_real(db, part_id, today))
    and are_cheapest(db, part_id, today, @routes)
    and every i in 1..@routes.size { @routes[i - 1].finishes_on < @routes[i].finishes_on }
}

// Only an offer whose step has been removed is left out.
spec fn lists_every_offer(db: State, part_id: Str, quotes: [Quote]) -> Bool {
  every id: Text {
    if db.parts.row(part_id) is some(part)
        and db.offers.row((part_id, id)) is some(offer)
        and part.has_step(offer.slot.step_id) {
      any quote in quotes { quote.id == id }
    }
  }
}

// The quote shows a saved offer as it is now.
spec fn Quote.is_saved(self, db: State, part_id: Str) -> Bool {
  db.offers.row((part_id, @id)) is some(offer)
    and offer.revision == @revision
    and offer.slot.step_id == @step.id
    and offer.slot.shop_id == @shop_id
    and db.profiles.row(@shop_id)?.company == @shop
    and @terms.are_saved_in(offer)
}

// The route would be awarded, and has the right offers, total and date.
spec fn Route.is_real(self, db: State, part_id: Str, today: Date) -> Bool {
  picks = @quotes.map(quote => Pick { offer_id: quote.id, revision: quote.revision })
  is_awardable(db, part_id, picks, today)
    and @quotes.all(quote => quote.is_saved(db, part_id))
    and @total.units == cents_kept(db, part_id) + @quotes.sum(quote => quote.terms.price.units)
    and @quotes.last()?.terms.sends_on == @finishes_on
}

// Whatever could be awarded, one of the routes finishes on the same day for no more.
spec fn are_cheapest(db: State, part_id: Str, today: Date, routes: [Route]) -> Bool {
  every picks: List<Pick> {
    if is_awardable(db, part_id, picks, today) {
      any route in routes { route.is_as_good_as(picks, db, part_id) }
    }
  }
}

spec fn Route.is_as_good_as(self, picks: [Pick], db: State, part_id: Str) -> Bool {
  picks.last() is some(last)
    and db.offers.row((part_id, last.offer_id))?.slot.sends_on == @finishes_on
    and @total.units
      <= cents_kept(db, part_id) + picks.sum(pick => saved_cents(db, part_id, pick.offer_id))
}

spec fn cents_kept(db: State, part_id: Str) -> Int {
  part = db.parts.row(part_id) else return 0
  part.kept.sum(pick => saved_cents(db, part_id, pick.offer_id))
}

spec fn saved_cents(db: State, part_id: Str, offer_id: Str) -> Int {
  db.offers.row((part_id, offer_id))?.sealed_bid()?.price.units else 0
}
