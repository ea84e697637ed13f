import ./helpers/samples { march, slot }

fn three_steps(shipping_days: chain.ShippingDays) -> Plan {
  Plan { step_ids: [0, 1, 2], shipping_days, today: march(2), deadline: march(20) }
}

fn offer(id: Str, step: Int, shop: Str, needs_on: Int, sends_on: Int, cents: Int) -> Candidate {
  Candidate { offer_id: id, slot: slot(step, shop, needs_on, sends_on), cents }
}

fn described(routes: [Route]) -> List<Text> {
  routes.map(route => {
    "{route.finishes_on().day}: {route.legs.map(leg => leg.offer_id).join(" ")} = {route.cents}"
  })
}

test "the cheapest offer for a step is passed over where its dates don't connect" {
  offers = [
    offer("late-plate", 2, "ed", 15, 18, 10),
    offer("early-plate", 2, "ed", 10, 12, 30),
    offer("too-late-plate", 2, "ed", 15, 21, 1),
    offer("slow-cut", 0, "bo", 2, 8, 100),
    offer("rush-cut", 0, "bo", 2, 4, 300),
    offer("past-cut", 0, "bo", 1, 2, 1),
    offer("early-join", 1, "cy", 6, 8, 2_000),
    offer("late-join", 1, "di", 10, 13, 2_100),
  ]

  expect described(cheapest_by_date(three_steps(2), offers))
    == ["12: rush-cut early-join early-plate = 2330", "18: slow-cut late-join late-plate = 2210"]
}

test "a tie goes to the offer that's listed first" {
  offers = [
    offer("a", 0, "bo", 2, 3, 5), offer("b", 0, "cy", 2, 3, 5), offer("c", 1, "bo", 6, 7, 5),
    offer("d", 2, "cy", 10, 11, 5), offer("e", 2, "bo", 10, 11, 5),
  ]

  expect described(cheapest_by_date(three_steps(2), offers)) == ["11: a c d = 15"]
}

test "there's no route while any step has no offer" {
  expect cheapest_by_date(three_steps(2), []).is_empty()
  ends = [offer("a", 0, "bo", 2, 3, 5), offer("b", 2, "bo", 10, 11, 5)]
  expect cheapest_by_date(three_steps(2), ends).is_empty()
}

type OneOfThree = Int where 0 <= it <= 2
type Few = Int where 0 <= it <= 7
data Drawn { step: OneOfThree, shop: OneOfThree, delay: Few, days: OneOfThree, cents: u8 }

test "the search agrees with trying every combination" (drawn: List<Drawn>, shipping: OneOfThree) {
  plan = three_steps(shipping)
  offers = drawn.map(it => {
    needs_on = 1 + it.step * 6 + it.delay
    offer("", it.step, "{it.shop}", needs_on, needs_on + it.days, it.cents)
  })

  found = cheapest_by_date(plan, offers).map(route => (route.finishes_on(), route.cents))
  expect found == by_trying_all(plan, offers)
}

fn by_trying_all(plan: Plan, offers: [Candidate]) -> List<(Date, Int)> {
  var lowest = Map<Date, Int>()
  for a in offers.filter(it => it.slot.step_id == 0) {
    for b in offers.filter(it => it.slot.step_id == 1) {
      for c in offers.filter(it => plan.is_route([a.slot, b.slot, it.slot])) {
        total = a.cents + b.cents + c.cents
        lowest[c.slot.sends_on] = min(total, lowest.get(c.slot.sends_on) else total)
      }
    }
  }

  lowest.map((date, total) => (date, total)).sorted()
}
