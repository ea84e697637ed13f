import test_tabs { css }
import server/scenarios { wait }
import ./helpers/market { Market }
import ./helpers/requests { addresses_sent_to, quote, sending }
import ./helpers/samples { joining, march, terms }
import ./helpers/starts { open_market, rush_awarded }
import ./main { play }

with scenarios

test "each shop learns of its neighbors and the designer, and of nobody else" {
  play(() => {
    Market { part, ann, bo, cy, di, ed } = rush_awarded()
    expect addresses_sent_to(ann, part) == ["ann", "bo", "cy", "ed"]
    expect addresses_sent_to(bo, part) == ["ann", "bo", "cy"]
    expect addresses_sent_to(cy, part) == ["ann", "bo", "cy", "ed"]
    expect addresses_sent_to(ed, part) == ["ann", "cy", "ed"]
    expect addresses_sent_to(di, part).is_empty()
  })
}

test "before an award, nobody has a job or can send the part on" {
  play(() => {
    Market { part, ann, bo, .. } = open_market()
    expect addresses_sent_to(ann, part).is_empty() and addresses_sent_to(bo, part).is_empty()
    expect bo.send(Server.handoffs.mark_sent(part, 0, Seen.of([]), "")) fails e
      and e.kind is :not_found
  })
}

test "only its winner sends a step on, and only after the step before" {
  play(() => {
    Market { part, ann, bo, cy, di, .. } = rush_awarded()
    expect cy.send(sending(ann, part, 1, "")) fails e
      and e.message == "The step before yours hasn't been sent on yet."
    for other in [copy ann, copy cy, di] {
      expect other.send(sending(ann, part, 0, "")) fails e and e.kind is :not_found
    }

    bo.send(sending(ann, part, 0, "a typo"))
    wait(24h)
    expect bo.send(sending(ann, part, 0, "")) fails e and e.message.contains("already")
    correction = Server.handoffs.correct_tracking(part, 0, Edit.of("a typo", "UPS 1Z99"))
    expect cy.send(correction) fails e and e.kind is :not_found
    _ = bo.send(correction)
    expect bo.send(Server.handoffs.correct_tracking(part, 0, Edit.of("a typo", "stale"))) fails e
      and e.code == "changed_elsewhere"
    expect cy.send(Server.handoffs.jobs(part))[0].incoming
      == Parcel { sent_on: march(1), tracking: "UPS 1Z99" }
    cy.send(sending(ann, part, 1, ""))
  })
}

// ## Through the page

test "a shop sees who the part comes from and goes to, and sends it on in its turn" with test_tabs {
  play(() => {
    market = rush_awarded()
    tab = market.cy.open_tab(market.address())
    expect tab.texts(css(".from address > *, .from p"))
      == ["bo Co", "1 bo Street", "bo · 555 0100", "They agreed to send it on Thu, Mar 4."]
    expect tab.texts(css(".to address > *, .to p"))
      == ["ed Co", "1 ed Street", "ed · 555 0100", "They need it on Wed, Mar 10."]
    expect tab.texts(css(".agreed, .status")) == ["$500 · Mar 6 – Mar 8", "Waiting for step 1"]
    expect not tab.is_visible("Mark as sent")

    market.bo.send(sending(market.ann, market.part, 0, "UPS 1Z99"))
    wait(5s)
    expect tab.texts(css(".from .tracking")) == ["Tracking: UPS 1Z99"]
    tab.type("Carrier and tracking number", "DHL 24")
    tab.click("Mark as sent")
    tab.type("Carrier and tracking number", "DHL 42")
    tab.click("Save tracking")
    expect tab.texts(css(".job .status")) == ["Sent Mar 1"]

    last = market.ed.open_tab(market.address(), browser: "ed's")
    expect last.texts(css(".tracking, .to strong")) == ["Tracking: DHL 42", "ann Co"]
  })
}

test "the designer follows the part to the end, and sees a late step" with test_tabs {
  play(() => {
    market = rush_awarded()
    market.bo.send(sending(market.ann, market.part, 0, ""))
    wait(9 * 24h)
    tab = market.ann.open_tab(market.address())
    expect tab.is_visible("$880.25 in all, to finish on Fri, Mar 12.")
    expect tab.texts(css(".job address strong")) == ["bo Co", "cy Co", "ed Co"]
    expect tab.texts(css(".status")) == ["Sent Mar 1", "2 days late", "Waiting for step 2"]

    market.cy.send(sending(market.ann, market.part, 1, ""))
    wait(5s)
    expect tab.is_visible("Due out Mar 12") and tab.is_visible("Awarded")
    market.ed.send(sending(market.ann, market.part, 2, ""))
    wait(5s)
    expect tab.is_visible("Finished")
  })
}

test "a shop that wins two steps in a row keeps the part" with test_tabs {
  play(() => {
    market = open_market()
    _ = quote(market.bo, market.part, joining, terms(200, 8, 8))
    market.award_first()
    tab = market.bo.open_tab(market.address())
    expect tab.texts(css(".from h3, .to h3"))
      == ["You start the part for", "It stays with you", "You'll have it already", "Send it to"]
    tab.click("Mark as done")
    expect tab.texts(css(".job .status")) == ["Done Mar 1", "Due out Mar 8"]
  })
}
