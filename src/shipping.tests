// A price includes sending the part on, so a shop has to agree to any shorter shipping time.
import test_tabs { css }
import server/scenarios
import ./helpers/requests { award_of, change_part, quote, requote }
import ./helpers/samples { joining, march, terms }
import ./helpers/starts { open_small_market }
import ./main { play }

with scenarios, test_tabs

test "a shorter shipping time makes a route only once its shops have confirmed" {
  play(() => {
    market = open_small_market()
    _ = quote(market.cy, market.part, joining, terms(200, 4, 6))
    expect market.compare().routes.is_empty()

    change_part(market.ann, market.part, it => { it.shipping_days = 0 })
    quotes = market.compare().quotes
    expect market.revision() == 2 and quotes.map(it => it.standing) == [:outdated, :outdated]
    for i, owner in [copy market.bo, market.cy] {
      expect market.compare().routes.is_empty()
      requote(owner, market.part, quotes[i].id, quotes[i].terms, quotes[i].terms)
    }

    expect market.compare().routes.map(it => (it.finishes_on, it.total)) == [(march(6), 300)]
  })
}

test "a longer shipping time makes no revision, but taking some of it back does" {
  play(() => {
    market = open_small_market()
    _ = quote(market.cy, market.part, joining, terms(200, 8, 10))
    change_part(market.ann, market.part, it => { (it.shipping_days, it.deadline) = (4, march(15)) })
    seen = market.compare().routes
    expect market.revision() == 1 and seen.map(it => it.total) == [300]

    change_part(market.ann, market.part, it => { it.shipping_days = 3 })
    expect market.revision() == 2
    expect market.ann.send(award_of(market.part, seen[0])) fails e
      and e.message == "The offer from bo Co no longer stands. Nothing was awarded."
    expect market.compare().quotes.map(it => it.standing) == [:outdated, :outdated]
  })
}

test "both sides are told that a shorter shipping time needs confirming" {
  play(() => {
    market = open_small_market()
    tab = market.ann.open_tab("{market.address()}/edit")
    expect tab.texts(css("hgroup p")) == [
      "If you change the work or shorten the shipping time, shops have to confirm their offers again. A new deadline or a longer shipping time needs no confirming.",
    ]

    tab.type("Shipping days", "1")
    tab.click("Save")
    expect market.bo.open_tab("/", browser: "bo's").texts(css(".to-do small"))
      == ["The work has changed or the shipping time has been shortened since you quoted $100."]
  })
}
