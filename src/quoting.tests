// A shop quotes through the page. changed_work.tests has the warning that the work has changed.
import test_tabs { css }
import server/scenarios { wait }
import ./helpers/accounts { designer, set_disabled, shop }
import ./helpers/forms { type_offer, withdraw_offer }
import ./helpers/requests { change_part, post_cold_plate, quote }
import ./helpers/samples { cutting, march, plating, terms }
import ./main { play }

with scenarios, test_tabs

test "a shop makes an offer, corrects its mistakes, changes it and withdraws it" {
  play(() => {
    tab = shop("bo").open_tab("/parts/{post_cold_plate(designer("ann"))}")
    type_offer(tab, 2, "1250.50", march(8), march(10))
    tab.click("Send offer")
    expect tab.texts(css(".offer .price, .offer .dates")) == ["$1,250.50", "Mar 8 – Mar 10"]

    tab.click("Change the $1,250.50 offer")
    tab.type("Price in dollars", "0")
    tab.click("Save offer")
    expect tab.is_visible("Enter a price from 0.01 to 1,000,000.")
    tab.type("Price in dollars", "900")
    tab.type("You send it on", "2027-03-21")
    tab.click("Save offer")
    expect tab.is_visible("That's after the designer's deadline.")
    tab.type("You send it on", "2027-03-08")
    tab.click("Save offer")
    expect tab.texts(css(".offer .price, .offer .dates")) == ["$900", "Mar 8"]

    withdraw_offer(tab, 900)
    expect tab.count(css(".offer")) == 0
  })
}

test "a shop is told which dates would connect, with no shipping from itself" {
  play(() => {
    (part, bo, cy) = (post_cold_plate(designer("ann")), shop("bo"), shop("cy"))
    for sends_on in [7, 4, 4] { _ = quote(cy, part, cutting, terms(777, 2, sends_on)) }
    for needs_on in [15, 2] { _ = quote(cy, part, plating, terms(777, needs_on, 18)) }
    _ = quote(bo, part, cutting, terms(100, 2, 5))
    tab = bo.open_tab("/parts/{part}")
    expect tab.texts(css(".hint")) == [
      "The step before could get it to you on Mar 5, Mar 6, or Mar 9.",
      "To catch the next step, send it by Mar 13.",
    ]
    expect tab.texts(css(".price")) == ["$100"] and not tab.screen().contains("cy Co")
  })
}

test "a shop confirms its offer after a revision, and sees it lapse" {
  play(() => {
    (ann, bo) = (designer("ann"), shop("bo"))
    part = post_cold_plate(ann)
    _ = quote(bo, part, cutting, terms(100, 1, 5))
    change_part(ann, part, it => { it.work.quantity = 5 })
    tab = bo.open_tab("/parts/{part}")
    expect tab.texts(css(".offer .badge")) == ["Needs confirming"]
    tab.click("Confirm the $100 offer")
    tab.click("Confirm for revision 2")
    expect tab.texts(css(".offer .badge")) == ["Open"]
    tab.close()
    wait(24h)
    expect bo.open_tab("/parts/{part}").texts(css(".offer .badge")) == ["Start date passed"]
  })
}

test "a shop is told that a part is on hold, and can only withdraw" {
  play(() => {
    (part, bo) = (post_cold_plate(designer("ann")), shop("bo"))
    for offered in [terms(100, 2, 5), terms(200, 2, 3)] { _ = quote(bo, part, cutting, offered) }
    set_disabled("ann", true)
    tab = bo.open_tab("/parts/{part}")
    expect tab.is_visible("On hold")
    expect tab.texts(css(".step-cards button")) == ["Withdraw", "Withdraw"]
    withdraw_offer(tab, 100)
    expect tab.texts(css(".offer .price, .offer .badge")) == ["$200", "Part on hold"]
  })
}

test "an offer is made once, whatever the network does" {
  play(() => {
    tab = shop("bo").open_tab("/parts/{post_cold_plate(designer("ann"))}")
    type_offer(tab, 2, "1250.50", march(8), march(10))
    tab.set_network(each(:lost_request(1), :lost_reply(1), :repeat(5s)))
    tab.click("Send offer")
    wait(45s)
    expect tab.texts(css(".price")) == ["$1,250.50"]
  })
}
