import calls { Edit, Seen }
import tasks
import server/scenarios { kill, start, wait }
import ./comparing { Route }
import ./helpers/accounts { designer, set_disabled }
import ./helpers/market { Market }
import ./helpers/requests { award_of, cancel_part, change_part, picks_of, quote, requote }
import ./helpers/samples { cutting, terms }
import ./helpers/starts { open_market }
import ./lists
import ./main { play }
import ./offers

with scenarios

fn rush_route(market: Market) -> Route { market.compare().routes[0] }

fn accepted(market: Market) -> List<Text> {
  market.compare().quotes.filter(it => it.standing is :won).map(it => "{it.terms.price}")
}

test "an award accepts just the route's offers, and then nothing can change" {
  play(() => {
    market = open_market()
    (part, rush, slow) = (market.part, rush_route(market), copy market.compare().routes[1])
    market.ann.send(award_of(part, rush))
    kill()
    start([])
    expect accepted(market) == ["300.00", "500.00", "80.25"]

    (cut, closed) = (rush.quotes[0], "This part has already been awarded.")
    expect market.ann.send(award_of(part, slow)) fails e and e.message == closed
    expect cancel_part(market.ann, part) fails e and e.message == closed
    expect change_part(market.ann, part, it => { it.work.quantity = 9 }) fails e
      and e.message == closed
    expect quote(market.di, part, cutting, cut.terms) fails e and e.message == closed
    expect requote(market.bo, part, cut.id, cut.terms, terms(999, 2, 4)) fails e
      and e.message == closed
    expect market.bo.send(Server.offers.withdraw(part, cut.id, Seen.of(cut.terms))) fails e
      and e.message == closed
  })
}

test "an award fails if any offer has changed, even if it was changed back" {
  play(() => {
    market = open_market()
    rush = rush_route(market)
    at = each(0..3)
    (owner, offer) = (copy [market.bo, market.cy, market.ed][at], rush.quotes[at])
    var dearer = copy offer.terms
    dearer.price = 999
    requote(owner, market.part, offer.id, offer.terms, dearer)
    if each(false, true) { requote(owner, market.part, offer.id, dearer, offer.terms) }
    expect market.ann.send(award_of(market.part, rush)) fails e
      and e.message == "{offer.shop} has changed its offer since you saw it. Nothing was awarded."
    expect accepted(market).is_empty()
  })
}

test "an award isn't stopped by other offers, or by a save that changed nothing" {
  play(() => {
    market = open_market()
    rush = rush_route(market)
    requote(market.bo, market.part, rush.quotes[0].id, terms(300, 2, 4), terms(300, 2, 4))
    _ = quote(market.di, market.part, cutting, terms(1, 2, 4))
    market.ann.send(award_of(market.part, rush))
    expect accepted(market) == ["300.00", "500.00", "80.25"]
  })
}

type Upset = start_passed | work_revised | deadline_moved | shipping_longer

test "an award fails if the route has stopped working since it was shown" {
  play(() => {
    market = open_market()
    rush = rush_route(market)
    match each(Upset.start_passed, :work_revised, :deadline_moved, :shipping_longer) {
      :start_passed => wait(48h)
      :work_revised => change_part(market.ann, market.part, it => { it.work.quantity = 9 })
      :deadline_moved => change_part(market.ann, market.part, it => { it.deadline.day = 11 })
      :shipping_longer => change_part(market.ann, market.part, it => { it.shipping_days = 3 })
    }

    expect market.ann.send(award_of(market.part, rush)) fails e
      and e.message.ends_with("Nothing was awarded.")
  })
}

test "a disabled shop can't be awarded, and a disabled designer's parts leave the board" {
  play(() => {
    market = open_market()
    rush = rush_route(market)
    set_disabled("cy", true)
    expect market.compare().routes.map(route => route.finishes_on.day) == [18]
    expect market.ann.send(award_of(market.part, rush)) fails e
      and e.message.starts_with("The offer from cy Co no longer stands.")

    set_disabled("cy", false)
    expect rush_route(market) == rush

    set_disabled("ann", true)
    expect market.bo.send(Server.lists.board()).is_empty()
  })
}

test "a made-up route is refused, and so is anyone but the designer" {
  play(() => {
    market = open_market()
    [cut, join, plate] = picks_of(rush_route(market)) else panic("there are three steps")
    slow_cut = copy picks_of(market.compare().routes[1])[0]
    made_up: List<List<Pick>> = [
      [],
      [cut, join],
      [cut, join, plate, plate],
      [cut, cut, plate],
      [join, cut, plate],
      [slow_cut, join, plate],
    ]

    for picks in made_up {
      expect market.ann.send(Server.awards.award(market.part, picks)) fails e and e.kind is :invalid
    }

    for other in [copy market.bo, designer("al")] {
      expect other.send(award_of(market.part, rush_route(market))) fails e and e.kind is :not_found
    }
  })
}

test "of two awards and a price rise at once, one route wins at the prices that were seen" {
  play(() => {
    market = open_market()
    (rush, slow) = (rush_route(market), copy market.compare().routes[1])
    rise = Edit.of(terms(500, 6, 8), terms(999, 6, 8))
    simulate(only: [], () => {
      worked = tasks.map_index(3, i => {
        reply = match i {
          0 => market.ann.post_call(award_of(market.part, rush))
          1 => market.ann.post_call(award_of(market.part, slow))
          else => market.cy.post_call(
            Server.offers.revise(market.part, rush.quotes[1].id, Seen.of(1), rise)
          )
        }

        reply.status() == 200
      })

      expect worked[0] != worked[1] and not (worked[0] and worked[2])
      expect accepted(market)
        == if worked[0] { ["300.00", "500.00", "80.25"] } else { ["100.00", "550.00", "60.00"] }
    })
  })
}

test "a crash or a failing disk leaves all of an award or none of it" {
  play(() => {
    market = open_market()
    call = award_of(market.part, rush_route(market))
    same_call = market.ann.with_header("idempotency-key", "the-award")
    _ = simulate(() => same_call.post_call(call))
    expect accepted(market).size is 0 | 3
    same_call.send(call)
    expect accepted(market).size == 3
  })
}
