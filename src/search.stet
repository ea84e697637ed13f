// Finds the cheapest route for each finishing date.
//
// What can follow a partial route depends only on its last offer. So the search goes a step at a
// time, and keeps just the cheapest way of reaching each offer. That compares each pair of offers
// for neighboring steps once, however many routes there are.
import time { Date }
import ./chain { Plan, Slot }

pub data Candidate { offer_id: Text, slot: Slot, cents: Int }

// Offers for the first few steps, or for all of them. `cents` is what they cost together.
pub data Route { legs: List<Candidate>, cents: Int } where legs.size > 0

pub fn Route.last_leg(self) -> read Candidate { @legs[@legs.size - 1] }

pub fn Route.finishes_on(self) -> Date { @last_leg().slot.sends_on }

// The earliest route comes first. If two tie, the one whose last offer is listed first wins.
pub fn cheapest_by_date(plan: Plan, offers: [Candidate]) -> List<Route> {
  require plan.step_ids.size > 0

  // Each route is complete, is made of real offers, and has the right total.
  claim every route in result { is_complete(plan, offers, route.legs) }
  claim every route in result { route.cents == cost(route.legs) }

  // No date comes twice.
  claim every i in 1..result.size { result[i - 1].finishes_on() < result[i].finishes_on() }

  // Whatever route anyone puts together by hand, one of these finishes that day for no more.
  claim every legs: List<Candidate> {
    if is_complete(plan, offers, legs) {
      any route in result {
        route.finishes_on() == legs[legs.size - 1].slot.sends_on and route.cents <= cost(legs)
      }
    }
  }

  var routes = first_steps(plan, offers)
  for step in 1..plan.step_ids.size {
    // `routes` has the cheapest way of reaching each offer for the step before.
    invariant are_real(plan, offers, routes, step) and are_cheapest(plan, offers, routes, step)

    routes = one_step_further(plan, offers, routes, step)
  }

  one_for_each_date(routes)
}

fn first_steps(plan: Plan, offers: [Candidate]) -> List<Route> {
  require plan.step_ids.size > 0
  claim are_real(plan, offers, result, 1)
  claim are_cheapest(plan, offers, result, 1)

  offers
    .filter(offer => suits(plan, offer, 0))
    .map(offer => Route { legs: [offer], cents: offer.cents })
}

fn one_step_further(plan: Plan, offers: [Candidate], routes: [Route], step: Size) -> List<Route> {
  require 0 < step < plan.step_ids.size
  proved require are_real(plan, offers, routes, step) and are_cheapest(plan, offers, routes, step)
  claim are_real(plan, offers, result, step + 1)
  claim are_cheapest(plan, offers, result, step + 1)

  for_this_step = offers.filter(offer => suits(plan, offer, step))
  longer = for_this_step.filter_map(offer => cheapest_way_to(offer, plan, routes))
  proof stays_cheapest(plan, offers, routes, longer, step)
  longer
}

fn cheapest_way_to(offer: Candidate, plan: Plan, routes: [Route]) -> Route? {
  claim if result is some(found) {
    any route in routes {
      leads_to(plan, route, offer)
        and found.legs == route.legs + [offer]
        and found.cents == route.cents + offer.cents
    }
  }

  claim every route in routes {
    if leads_to(plan, route, offer) {
      result is some(found)
        and found.last_leg() == offer
        and found.cents <= route.cents + offer.cents
    }
  }

  in_time = routes.filter(route => leads_to(plan, route, offer))
  best = try in_time.min_by(route => route.cents)
  Route { legs: best.legs + [offer], cents: best.cents + offer.cents }
}

fn one_for_each_date(routes: [Route]) -> List<Route> {
  claim every kept in result { routes.has(kept) }
  claim every i in 1..result.size { result[i - 1].finishes_on() < result[i].finishes_on() }
  claim every route in routes {
    any kept in result {
      kept.finishes_on() == route.finishes_on() and kept.cents <= route.cents
    }
  }

  var best = Map<Date, Route>()
  for done, route in routes {
    invariant every date, kept in best { kept.finishes_on() == date and routes.has(kept) }
    invariant every earlier in routes[..done] {
      best.get(earlier.finishes_on()) is some(kept) and kept.cents <= earlier.cents
    }

    date = route.finishes_on()
    if best.get(date) is some(rival) and rival.cents <= route.cents { continue }
    best[date] = route
  }

  best.values().sorted_by(route => route.finishes_on())
}

fn suits(plan: Plan, offer: Candidate, step: Size) -> Bool {
  plan.step_ids.get(step) == offer.slot.step_id
    and plan.has_room_for(offer.slot)
    and (step > 0 or plan.origin.reaches(offer.slot))
}

fn leads_to(plan: Plan, route: Route, offer: Candidate) -> Bool {
  chain.connects(route.last_leg().slot, offer.slot, plan.shipping_days)
}

// ## What the claims mean

pub spec fn cost(legs: [Candidate]) -> Int { legs.sum(leg => leg.cents) }

pub spec fn is_complete(plan: Plan, offers: [Candidate], legs: [Candidate]) -> Bool {
  legs.size == plan.step_ids.size and is_begun(plan, offers, legs)
}

spec fn is_begun(plan: Plan, offers: [Candidate], legs: [Candidate]) -> Bool {
  legs.size <= plan.step_ids.size and every i in 0..legs.size {
    offers.has(legs[i])
      and legs[i].slot.step_id == plan.step_ids[i]
      and plan.has_room_for(legs[i].slot)
      and (i > 0 or plan.origin.reaches(legs[i].slot))
      and (i == 0 or chain.connects(legs[i - 1].slot, legs[i].slot, plan.shipping_days))
  }
}

// Each of the routes gets the part through this many steps.
spec fn are_real(plan: Plan, offers: [Candidate], routes: [Route], steps: Int) -> Bool {
  every route in routes {
    route.legs.size == steps
      and is_begun(plan, offers, route.legs)
      and route.cents == cost(route.legs)
  }
}

// Any way through this many steps is matched or beaten by one that ends in the same offer.
spec fn are_cheapest(plan: Plan, offers: [Candidate], routes: [Route], steps: Int) -> Bool {
  every legs: List<Candidate> {
    if legs.size == steps and steps > 0 and is_begun(plan, offers, legs) {
      any route in routes {
        route.last_leg() == legs[steps - 1] and route.cents <= cost(legs)
      }
    }
  }
}

// ## Lemmas

// The claims above are about just the routes that an award accepts.
pub proof fn complete_means_awardable(plan: Plan, offers: [Candidate], legs: [Candidate]) {
  claim is_complete(plan, offers, legs)
    == (plan.is_route(legs.map(leg => leg.slot)) and legs.all(leg => offers.has(leg)))
}

// Take the last offer off any longer route, and what's left costs no less than one of `routes`.
proof fn stays_cheapest(
  plan: Plan,
  offers: [Candidate],
  routes: [Route],
  longer: [Route],
  step: Size,
) {
  require 0 < step < plan.step_ids.size and are_cheapest(plan, offers, routes, step)
  require every offer in offers {
    every route in routes {
      if suits(plan, offer, step) and leads_to(plan, route, offer) {
        any found in longer {
          found.last_leg() == offer and found.cents <= route.cents + offer.cents
        }
      }
    }
  }

  claim are_cheapest(plan, offers, longer, step + 1)

  prove every legs: List<Candidate> {
    if legs.size == step + 1 and is_begun(plan, offers, legs) {
      any found in longer { found.last_leg() == legs[step] and found.cents <= cost(legs) }
    }
  } by {
    if legs.size == step + 1 and is_begun(plan, offers, legs) {
      prove is_begun(plan, offers, legs[..step])

      // Its cost is that of the shorter route, and its last offer.
      prove cost(legs) == cost(legs[..step]) + legs[step].cents

      // One of `routes` matches or beats the shorter route.
      prove any route in routes {
        route.last_leg() == legs[step - 1] and route.cents <= cost(legs[..step])
      }

      // So the last offer was tried after that one.
      prove offers.has(legs[step]) and suits(plan, legs[step], step)
    }
  }
}
