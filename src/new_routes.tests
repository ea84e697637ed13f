// The routes for a reopened part. helpers/starts.tests has the figures.
import server/scenarios { TestClient }
import ./awards
import ./helpers/accounts { set_disabled, shop }
import ./helpers/market { go_to }
import ./helpers/requests { quote }
import ./helpers/samples { joining, plating, terms }
import ./helpers/starts {
  awarded_market, confirmed_market, reopen_with_cy_late, reopened_market, requote_after_cy_was_late,
  sent_market,
}
import ./lists
import ./main { play }
import ./offer { Usd }
import ./posting { Pick }

with scenarios

test "a new route has the released steps, and its total includes the kept ones" {
  play(() => {
    market = confirmed_market()
    expect market.routes() == ["18: 910.00 by di Co, ed Co"]
    listed = market.ann.send(Server.lists.my_parts())[0]
    expect listed.total == Usd(910) and listed.finishes_on?.day == 18
  })
}

test "a route starts no sooner than the held part could reach it" {
  play(() => {
    (market, fay) = (reopened_market(), shop("fay"))
    expect market.earliest_starts([fay, market.bo]) == [6, 4]
    go_to(6)
    market.confirm(market.ed, 60)
    expect market.earliest_starts([fay, market.bo]) == [8, 6]
    _ = quote(fay, market.part, joining, terms(400, 7, 9))
    expect market.routes() == [] and market.compare().gap is some(:out_of_reach(_))
    made_up = [market.offer_at(400), market.offer_at(60)].map(it => Pick {
      offer_id: it.id,
      revision: it.revision,
    })

    expect market.ann.send(Server.awards.award(market.part, made_up)) fails e and e.kind is :invalid

    market.change(fay, 400, terms(400, 8, 9))
    expect market.routes() == ["18: 760.00 by fay Co, ed Co"]
    award = market.awarding_first()
    go_to(7)
    expect market.ann.send(award) fails e and e.message.ends_with("Nothing was awarded.")
  })
}

test "a part that has been sent can stay where it is, or take twice the shipping time" {
  play(() => {
    market = sent_market()
    reopen_with_cy_late(market)
    expect market.earliest_starts([market.cy, market.di, market.bo]) == [9, 13, 13]
    requote_after_cy_was_late(market)
    expect market.routes() == ["15: 880.00 by cy Co, ed Co", "18: 890.00 by cy Co, ed Co"]
    market.withdraw(market.cy, 500)
    expect market.routes() == ["18: 940.00 by di Co, ed Co"]
    market.award_first()
    expect market.winners() == ["bo Co", "di Co", "ed Co"]
  })
}

test "a part that's still on its way counts from the day that it arrives" {
  play(() => {
    market = awarded_market()
    go_to(5)
    market.mark_sent(market.bo, 0)
    market.reopen_from(1)
    expect market.earliest_starts([market.cy, market.di, market.bo]) == [7, 11, 11]
  })
}

test "an award of a changed offer leaves the kept step, and a second reopening starts afresh" {
  play(() => {
    market = confirmed_market()
    seen = market.awarding_first()
    market.change(market.di, 550, terms(560, 10, 13))
    expect market.ann.send(seen) fails e and e.message.starts_with("di Co has changed its offer")
    expect market.winners() == ["bo Co"]

    // The part would never leave Bo.
    latest = market.awarding_first()
    market.give_up(market.bo, 0)
    expect market.routes() == [] and market.compare().gap == :stranded
    expect market.ann.send(latest) fails e and e.message.contains("has been given up")

    market.reopen_from(0)
    expect market.revision() == 3 and market.winners() == []
    expect market.compare().quotes.all(it => it.standing is :outdated)
    expect market.earliest_starts([market.bo, market.di]) == [3, 3]

    // Giving up doesn't stop a shop from winning the step again.
    market.change(market.bo, 300, terms(310, 3, 4))
    market.confirm(market.di, 560)
    market.confirm(market.ed, 60)
    expect market.routes() == ["18: 930.00 by bo Co, di Co, ed Co"]
    market.award_first()
    market.mark_sent(market.bo, 0)
  })
}

test "a new route can finish before the date of a kept step that was sent early" {
  play(() => {
    market = awarded_market()
    market.mark_sent(market.bo, 0)
    market.give_up(market.cy, 1)
    market.reopen_from(1)
    market.change(market.cy, 500, terms(500, 3, 3))
    _ = quote(market.cy, market.part, plating, terms(10, 3, 3))
    market.award_first()
    expect market.ann.send(Server.lists.my_parts())[0].finishes_on?.day == 3
  })
}

test "a late reopening doesn't release shops that have been awarded since" {
  play(() => {
    market = awarded_market()
    market.give_up(market.cy, 1)
    stale = market.reopening_from(1)
    market.ann.send(stale)
    market.confirm(market.di, 550)
    market.confirm(market.ed, 60)
    market.award_first()
    set_disabled("di", true)
    expect market.ann.send(stale) fails e and e.message.ends_with("Nobody was released.")
  })
}
