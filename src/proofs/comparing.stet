// Carries the search's claims, which are about candidates, over to the saved offers.
part of comparing

// The candidates are the saved offers that stand, with their own dates and prices.
spec fn are_open_offers(
  db: State,
  part_id: Str,
  part: Part,
  today: Date,
  candidates: [Candidate],
) -> Bool {
  is_each_open = every it in candidates {
    db.offers.row((part_id, it.offer_id)) is some(offer)
      and stands(db, part, offer, today)
      and offer.slot == it.slot
      and saved_cents(db, part_id, it.offer_id) == it.cents
  }

  is_each_open and every id: Text {
    if db.offers.row((part_id, id)) is some(offer)
        and stands(db, part, offer, today)
        and part.has_step(offer.slot.step_id) {
      any it in candidates { it.offer_id == id }
    }
  }
}

spec fn Route.shows(self, found: search.Route, db: State, part_id: Str) -> Bool {
  @finishes_on == found.finishes_on()
    and @total.units == cents_kept(db, part_id) + found.cents
    and @quotes.size == found.legs.size
    and every i in 0..@quotes.size {
      @quotes[i].id == found.legs[i].offer_id and @quotes[i].is_saved(db, part_id)
    }
}

proof fn found_is_real(
  db: State,
  part_id: Str,
  part: Part,
  today: Date,
  plan: Plan,
  candidates: [Candidate],
  found: search.Route,
  route: Route,
) {
  require db.parts.row(part_id) == part and is_plan_for(plan, db, part_id, part, today)
  require are_open_offers(db, part_id, part, today, candidates)
  require search.is_complete(plan, candidates, found.legs)
    and found.cents == search.cost(found.legs)
  require route.shows(found, db, part_id)
  claim route.is_real(db, part_id, today)

  prove every i in 0..found.legs.size { route.quotes[i].terms.price.units == found.legs[i].cents }
  prove route.quotes.map(quote => quote.terms.price.units) == found.legs.map(leg => leg.cents)
  prove route.total.units
    == cents_kept(db, part_id) + route.quotes.sum(quote => quote.terms.price.units)
  prove is_awardable(
    db,
    part_id,
    route.quotes.map(quote => Pick { offer_id: quote.id, revision: quote.revision }),
    today,
  )
}

// Whatever could be awarded is among the routes that the search considers.
proof fn awardable_is_searched(
  db: State,
  part_id: Str,
  part: Part,
  today: Date,
  plan: Plan,
  candidates: [Candidate],
  picks: [Pick],
) {
  require db.parts.row(part_id) == part and is_plan_for(plan, db, part_id, part, today)
  require are_open_offers(db, part_id, part, today, candidates)
  require is_awardable(db, part_id, picks, today)

  spec legs = picks.map(pick => candidate_for(candidates, pick))
  claim search.is_complete(plan, candidates, legs)
  claim search.cost(legs) == picks.sum(pick => saved_cents(db, part_id, pick.offer_id))
  claim every i in 0..picks.size {
    db.offers.row((part_id, picks[i].offer_id))?.slot == legs[i].slot
  }

  prove every i in 0..picks.size {
    any it in candidates { it.offer_id == picks[i].offer_id }
  }

  prove every i in 0..picks.size {
    candidates.has(legs[i]) and legs[i].offer_id == picks[i].offer_id
  }

  prove legs.map(leg => leg.cents) == picks.map(pick => saved_cents(db, part_id, pick.offer_id))
}

spec fn candidate_for(candidates: [Candidate], pick: Pick) -> Candidate {
  candidates[candidates.find_where(it => it.offer_id == pick.offer_id) else 0]
}

proof fn none_is_cheaper(
  db: State,
  part_id: Str,
  part: Part,
  today: Date,
  plan: Plan,
  candidates: [Candidate],
  found: [search.Route],
  routes: [Route],
) {
  require db.parts.row(part_id) == part and is_plan_for(plan, db, part_id, part, today)
  require are_open_offers(db, part_id, part, today, candidates)
  require every legs: List<Candidate> {
    if search.is_complete(plan, candidates, legs) {
      any route in found {
        route.finishes_on() == legs[legs.size - 1].slot.sends_on
          and route.cents <= search.cost(legs)
      }
    }
  }

  require routes.size == found.size
    and every i in 0..found.size { routes[i].shows(found[i], db, part_id) }
  claim are_cheapest(db, part_id, today, routes)

  prove every picks: List<Pick> {
    if is_awardable(db, part_id, picks, today) {
      any route in routes { route.is_as_good_as(picks, db, part_id) }
    }
  } by {
    awardable_is_searched(db, part_id, part, today, plan, candidates, picks)
  }
}
