// These play a scene on the whole server in two worlds, which differ only in what one shop says.
// They find each route by themselves, so they also cover one that the proofs haven't been told of.
import calls { ExportCall }
import server/scenarios { TestClient, anonymous }
import server/two_worlds { Worlds }
import ./awards
import ./drawings
import ./helpers/accounts { designer, signed_in }
import ./helpers/market { Market }
import ./helpers/requests { attach, quote, requote, sending }
import ./helpers/samples { cutting, joining, plating, terms }
import ./helpers/starts { awarded_market, open_market }
import ./main { play }
import ./posting { Pick }
import ./whereabouts

// Di's prices are the lowest in one world, and the highest in the other.
fn low(price: offer.Price) -> Terms { Terms { ..terms(price, 6, 6), note: "low {price}" } }
fn high(price: offer.Price) -> Terms { Terms { ..terms(price, 6, 6), note: "high {price}" } }

// The worlds are compared on every reply, so asking is enough.
fn look_around(outsiders: [TestClient], part: Str) {
  for outsider in outsiders {
    _ = outsider.post_call(Server.parts.sheet(part))
    _ = outsider.post_call(Server.quoting.steps(part))
    _ = outsider.post_call(Server.quoting.offers_for_removed_steps(part))
    _ = outsider.post_call(Server.handoffs.jobs(part))
    _ = outsider.post_call(Server.comparing.compare(part))
    _ = outsider.post_call(Server.lists.board())
    _ = outsider.post_call(Server.lists.my_offers())
    _ = outsider.post_call(Server.lists.my_parts())
    _ = outsider.post_call(Server.giving_up.reasons(part))
    _ = outsider.post_call(Server.notices.for_part(part))
    _ = outsider.post_call(Server.notices.for_board())
    _ = outsider.post_call(Server.whereabouts.line(part))
  }
}

fn award_of_offers(market: Market, ids: [Text]) -> ExportCall<()> {
  quotes = market.compare().quotes
  Server.awards.award(market.part, ids.map(offer_id => {
    Pick { offer_id, revision: quotes.first_where(it => it.id == offer_id)?.revision else 0 }
  }))
}

fn own_terms(client: TestClient, part: Str, id: Str) -> Terms {
  own = client.send(Server.quoting.steps(part)).flat_map(step => step.offers)
  copy (own.first_where(it => it.id == id) else panic("it's their offer")).terms
}

// Di makes two offers, changes the price of one and withdraws the other. Cy quotes between Di's two
// prices, and then Ann revises the part. Ann awards the joining to one of them, between Bo and Ed,
// and the part goes all the way.
fn play_whole_life(edit worlds: Worlds, does_di_win: Bool) {
  market = open_market()
  Market { part, ann, bo, cy, di, ed } = market
  outsiders = [bo, cy, ed, designer("al"), signed_in("admin"), anonymous()]
  (kept, dropped) =
    (quote(di, part, joining, terms(5, 6, 6)), quote(di, part, joining, terms(5, 6, 6)))
  _ = worlds.secretly_either(
    owner: di,
    outsiders: outsiders,
    () => quote_in_secret(di, part, kept, dropped, [low(3), low(2), low(1)]),
    () => quote_in_secret(di, part, kept, dropped, [high(7_000), high(8_000), high(9_000)]),
  )

  // Sealed bids can be compared without being opened, so Bo makes one that matches in one world.
  _ = quote(bo, part, joining, low(1))
  look_around(outsiders, part)
  di.send(Server.offers.withdraw(part, dropped, Seen.of(own_terms(di, part, dropped))))
  rival = quote(cy, part, joining, terms(400, 6, 6))
  (cut, plate) =
    (quote(bo, part, cutting, terms(250, 2, 4)), quote(ed, part, plating, terms(70, 8, 8)))
  look_around(outsiders, part)

  attach(ann, part, "base.step")
  look_around(outsiders, part)
  for (client, id) in [(bo, cut), (di, kept), (cy, rival), (ed, plate)] {
    requote(client, part, id, own_terms(client, part, id), own_terms(client, part, id))
  }

  // A refusal mustn't tell either, even for a right guess at Di's price.
  award = award_of_offers(market, [cut, if does_di_win { kept } else { rival }, plate])
  drawing = copy ann.send(Server.parts.sheet(part)).drawings[0].id
  for outsider in outsiders {
    _ = outsider.get("/drawings/{part}/{drawing}")
    _ = outsider.post_call(Server.drawings.remove(part, drawing))
    _ = outsider.post_call(Server.offers.revise(part, kept, Seen.of(2), Edit.of(low(1), low(1))))
    _ = outsider.post_call(Server.offers.withdraw(part, kept, Seen.of(low(1))))
    _ = outsider.post_call(award)
  }

  ann.send(award)
  for position, sender in [bo, if does_di_win { di } else { cy }, ed] {
    look_around(outsiders, part)
    sender.send(sending(sender, part, position, "parcel"))
    _ = sender.send(Server.handoffs.correct_tracking(part, position, Edit.of("parcel", "crate")))
  }
}

fn quote_in_secret(
  di: TestClient,
  part: Str,
  kept: Str,
  dropped: Str,
  quoted: [Terms],
) -> scenarios.Reply {
  requote(di, part, dropped, terms(5, 6, 6), quoted[0])
  requote(di, part, kept, terms(5, 6, 6), quoted[1])
  di.post_call(Server.offers.revise(part, kept, Seen.of(1), Edit.of(quoted[1], quoted[2])))
}

test "a winning price stays secret from the first offer to the last parcel" with scenarios {
  set_time_limit(10m)
  two_worlds.run(play, worlds => play_whole_life(edit worlds, true))
}

test "a beaten price stays secret, even from the shop that beat it" with scenarios {
  set_time_limit(10m)
  two_worlds.run(play, worlds => play_whole_life(edit worlds, false))
}

// Cy gives up, and then quotes again. Its new offer ends on a day that connects with no plating, so
// Ann awards the same route in both worlds.
test "a reason and a new price stay secret while the part is re-routed" with scenarios {
  set_time_limit(10m)
  two_worlds.run(play, worlds => {
    market = awarded_market()
    Market { part, bo, cy, di, ed, .. } = market
    outsiders = [bo, di, ed, designer("al"), signed_in("admin"), anonymous()]
    market.mark_sent(bo, 0)
    _ = worlds.secretly_either(
      owner: cy,
      outsiders: outsiders,
      () => give_up_and_quote(market, "Furnace is down", terms(1, 19, 19)),
      () => give_up_and_quote(market, "We've closed", terms(9_000, 19, 19)),
    )

    look_around(outsiders, part)
    market.confirm(di, 550)
    market.confirm(ed, 60)
    market.award_first()
    ed.send(Server.giving_up.give_up(part, 2, "No nickel"))
    for outsider in outsiders { _ = outsider.post_call(market.reopening_from(2)) }
    look_around(outsiders, part)
  })
}

fn give_up_and_quote(market: Market, reason: Reason, quoted: Terms) -> scenarios.Reply {
  market.cy.send(Server.giving_up.give_up(market.part, 1, reason))
  market.reopen_from(1)
  market.cy.post_call(Server.offers.make(market.part, joining, Seen.of(2), quoted))
}
