// What becomes of a shop's offer when the designer removes its step.
import test_tabs { css }
import server/scenarios { wait }
import ./helpers/accounts { set_disabled }
import ./helpers/forms { type_offer, withdraw_offer }
import ./helpers/requests { change_part, quote }
import ./helpers/samples { joining, march, terms }
import ./helpers/starts { open_small_market }
import ./main { play }

with scenarios, test_tabs

test "an offer for a removed step isn't counted on the board, and is withdrawn from its part" {
  play(() => {
    market = open_small_market()
    _ = quote(market.bo, market.part, joining, terms(150, 4, 6))
    change_part(market.ann, market.part, it => it.work.steps.truncate(1))
    tab = market.bo.open_tab("/")
    expect tab.texts(css("tbody td:last-child")) == ["1"]

    tab.click("Cold plate")
    expect tab.texts(css(".removed h3, .removed .price, .removed .badge, .removed button"))
      == ["For removed steps", "$150", "Step removed", "Withdraw"]
    withdraw_offer(tab, 150)
    expect tab.count(css(".removed")) == 0
    tab.click("Offers")
    expect tab.texts(css("tbody td:last-child")) == ["$100"]
  })
}

test "an offer for a removed step can be withdrawn while its part is on hold or overdue" {
  play(() => {
    market = open_small_market()
    _ = quote(market.bo, market.part, joining, terms(150, 4, 6))
    change_part(market.ann, market.part, it => {
      it.work.steps.truncate(1)
      it.deadline.day = 1
    })

    if each(true, false) { set_disabled("ann", true) } else { wait(24h) }

    tab = market.bo.open_tab(market.address())
    withdraw_offer(tab, 150)
    expect tab.texts(css(".price")) == ["$100"]
  })
}

test "a shop with 48 offers for a part has to withdraw one before it makes another" {
  play(() => {
    market = open_small_market()
    for step_id in 100..116 {
      change_part(market.ann, market.part, it => { it.work.steps[1].id = step_id })
      for _ in 0..if step_id == 100 { 2 } else { 3 } {
        _ = quote(market.bo, market.part, step_id, terms(150, 4, 6))
      }
    }

    change_part(market.ann, market.part, it => { it.work.steps[1].id = joining })
    tab = market.bo.open_tab(market.address())
    type_offer(tab, 2, "200", march(8), march(10))
    tab.click("Send offer")
    expect tab.is_visible("You already have 48 offers for this part. Withdraw one first.")
    expect tab.count(css(".removed .offer")) == 47

    other_tab = market.bo.open_tab(market.address())
    other_tab.click(css(".removed .offer:first-child button"))
    other_tab.click("Withdraw it")
    wait(5s)
    tab.click("Send offer")
    expect tab.texts(css("article .price")) == ["$100", "$200"]
  })
}
