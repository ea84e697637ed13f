// After a new award: who the neighbors are, and when a held step is due.
import test_tabs { css }
import server/scenarios
import ./helpers/accounts { shop }
import ./helpers/market { go_to, Market }
import ./helpers/requests { addresses_sent_to, quote }
import ./helpers/samples { joining, march, terms }
import ./helpers/starts {
  confirmed_market, detoured_market, reopen_with_cy_late, reopened_market, sent_market,
}
import ./main { play }

with scenarios

test "a shop that held the part sends it straight to the new shop" {
  play(() => {
    market = confirmed_market()
    Market { part, bo, cy, di, ed, .. } = market
    expect addresses_sent_to(bo, part) == ["ann", "bo"]
    market.award_first()
    expect addresses_sent_to(bo, part) == ["ann", "bo", "di"]
    expect addresses_sent_to(di, part) == ["ann", "bo", "di", "ed"]
    expect addresses_sent_to(ed, part) == ["ann", "di", "ed"]
    expect addresses_sent_to(cy, part) == []
    expect market.jobs(bo)[0].due_on == march(4)
    market.mark_sent(bo, 0)
  })
}

test "a held step is due on the day of the new award, if its own date has passed" with test_tabs {
  play(() => {
    (market, fay) = (reopened_market(), shop("fay"))
    go_to(6)
    expect market.troubles() == [none]
    market.confirm(market.ed, 60)
    _ = quote(fay, market.part, joining, terms(400, 8, 9))
    market.award_first()
    expect market.troubles() == [none, none, none]
    expect fay.open_tab(market.address(), browser: "fay's").texts(css(".from p"))
      == ["They agreed to send it on Sat, Mar 6."]
    tab = market.bo.open_tab("/", browser: "bo's")
    expect tab.texts(css(".to-do small")) == ["Send it on by Sat, Mar 6."]
    tab.visit(market.address())
    expect tab.texts(css(".agreed, .job .status")) == ["$300 · Mar 2 – Mar 4", "Due out Mar 6"]

    go_to(7)
    tab.reload()
    expect tab.texts(css(".job .status")) == ["1 day late"]
    expect market.troubles() == [some(:late), none, none]

    // It keeps that date through a later re-routing.
    market.mark_sent(market.bo, 0)
    market.reopen_from(1)
    market.change(market.di, 550, terms(550, 13, 13))
    market.confirm(market.ed, 60)
    market.award_first()
    expect market.jobs(market.bo)[0].due_on == march(6)
  })
}

test "where the part goes back through the designer, the shops on either side see only her"
    with test_tabs {
  play(() => {
    market = detoured_market()
    Market { part, ann, bo, cy, di, .. } = market
    expect addresses_sent_to(bo, part) == ["ann", "bo"]
    expect addresses_sent_to(di, part) == ["ann", "di", "ed"]
      and market.jobs(di)[0].incoming is none
    expect market.troubles() == [none, none, none]
    neighbors = css(".from h3, .from strong, .to h3, .to strong")
    expect bo.open_tab(market.address(), browser: "bo's").texts(neighbors)
      == ["You start the part for", "ann Co", "It goes on through the designer", "ann Co"]
    expect ann.open_tab(market.address()).texts(css(".job .alert"))
      == ["The part comes back to you first. Send it on to this shop, which needs it on Mar 13."]

    expect market.mark_sent(cy, 1) fails e and e.kind is :not_found
    tab = di.open_tab(market.address(), browser: "di's")
    expect tab.texts(neighbors) == ["It comes from the designer", "ann Co", "Send it to", "ed Co"]
    tab.click("Mark as sent")
    expect tab.texts(css(".job .status")) == ["Sent Mar 9"]
  })
}

test "the shop that has the part keeps its neighbor if it wins the step again" {
  play(() => {
    market = sent_market()
    reopen_with_cy_late(market)
    market.change(market.cy, 500, terms(500, 9, 11))
    market.confirm(market.ed, 60)
    market.award_first()
    expect addresses_sent_to(market.bo, market.part) == ["ann", "bo", "cy"]
    expect market.jobs(market.cy)[0].incoming?.sent_on == march(4)
    expect market.troubles() == [none, none, none]
  })
}

test "a second re-routing counts from the day that the returned part reaches its new shop" {
  play(() => {
    market = detoured_market()
    go_to(10)
    market.give_up(market.di, 1)
    market.reopen_from(1)
    expect market.earliest_starts([market.di, market.cy, market.bo]) == [13, 17, 17]

    // Even the shop that cut it gets it from the designer.
    _ = quote(market.bo, market.part, joining, terms(700, 17, 17))
    market.change(market.ed, 90, terms(90, 19, 20))
    expect market.routes() == ["20: 1090.00 by bo Co, ed Co"]
    market.award_first()
    [cut, join] = market.jobs(market.bo) else panic("Bo has two steps")
    expect cut.next is :through_designer and join.previous is :through_designer
  })
}
