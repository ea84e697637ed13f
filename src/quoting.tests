// A shop quotes through the page.
import test_tabs { css }
import server/scenarios { TestClient, wait }
import ../share/warnings { part_has_changed }
import ./drawings
import ./helpers/accounts { designer, set_disabled, shop }
import ./helpers/forms { type_offer, withdraw_offer }
import ./helpers/requests { attach, change_part, post_cold_plate, quote, requote }
import ./helpers/samples { cutting, march, plating, terms }
import ./lists
import ./main { play }
import ./parts

with scenarios, test_tabs

test "a shop makes an offer, corrects its mistakes, changes it and withdraws it" {
  play(() => {
    tab = shop("bo").open_tab("/parts/{post_cold_plate(designer("ann"))}")
    type_offer(tab, 2, "1250.50", march(8), march(10))
    tab.click("Send offer")
    expect tab.texts(css(".offer .price, .offer .dates")) == ["$1,250.50", "Mar 8 – Mar 10"]

    tab.click("Change the $1,250.50 offer")
    tab.type("Price in dollars", "0")
    tab.click("Save offer")
    expect tab.is_visible("Enter a price from 0.01 to 1,000,000.")
    tab.type("Price in dollars", "900")
    tab.type("You send it on", "2027-03-21")
    tab.click("Save offer")
    expect tab.is_visible("That's after the designer's deadline.")
    tab.type("You send it on", "2027-03-08")
    tab.click("Save offer")
    expect tab.texts(css(".offer .price, .offer .dates")) == ["$900", "Mar 8"]

    withdraw_offer(tab, 900)
    expect tab.count(css(".offer")) == 0
  })
}

test "a shop is told which dates would connect, with no shipping from itself" {
  play(() => {
    (part, bo, cy) = (post_cold_plate(designer("ann")), shop("bo"), shop("cy"))
    for sends_on in [7, 4, 4] { _ = quote(cy, part, cutting, terms(777, 2, sends_on)) }
    for needs_on in [15, 2] { _ = quote(cy, part, plating, terms(777, needs_on, 18)) }
    _ = quote(bo, part, cutting, terms(100, 2, 5))
    tab = bo.open_tab("/parts/{part}")
    expect tab.texts(css(".hint")) == [
      "The step before could get it to you on Mar 5, Mar 6, or Mar 9.",
      "To catch the next step, send it by Mar 13.",
    ]
    expect tab.texts(css(".price")) == ["$100"] and not tab.screen().contains("cy Co")
  })
}

test "a shop confirms its offer after a revision, and sees it lapse" {
  play(() => {
    (ann, bo) = (designer("ann"), shop("bo"))
    part = post_cold_plate(ann)
    _ = quote(bo, part, cutting, terms(100, 1, 5))
    change_part(ann, part, it => { it.work.quantity = 5 })
    tab = bo.open_tab("/parts/{part}")
    expect tab.texts(css(".offer .badge")) == ["Needs confirming"]
    tab.click("Confirm the $100 offer")
    tab.click("Confirm for revision 2")
    expect tab.texts(css(".offer .badge")) == ["Open"]
    tab.close()
    wait(24h)
    expect bo.open_tab("/parts/{part}").texts(css(".offer .badge")) == ["Start date passed"]
  })
}

test "a shop is told that a part is on hold, and can only withdraw" {
  play(() => {
    (part, bo) = (post_cold_plate(designer("ann")), shop("bo"))
    for offered in [terms(100, 2, 5), terms(200, 2, 3)] { _ = quote(bo, part, cutting, offered) }
    set_disabled("ann", true)
    tab = bo.open_tab("/parts/{part}")
    expect tab.is_visible("On hold")
    expect tab.texts(css(".step-cards button")) == ["Withdraw", "Withdraw"]
    withdraw_offer(tab, 100)
    expect tab.texts(css(".offer .price, .offer .badge")) == ["$200", "Part on hold"]
  })
}

test "an offer that was being typed as the part changed is stopped once" {
  play(() => {
    ann = designer("ann")
    part = post_cold_plate(ann)
    tab = shop("bo").open_tab("/parts/{part}")
    type_offer(tab, 2, "1250.50", march(8), march(10))
    change_part(ann, part, it => { it.work.quantity = 400 })
    wait(5s)
    tab.click("Send offer")
    expect tab.count(css(".offer")) == 0 and tab.screen().contains("changed")
    tab.click("Send offer")
    expect tab.count(css(".offer")) == 1
  })
}

test "an offer that was being confirmed as the part changed again is stopped once" {
  play(() => {
    (ann, bo) = (designer("ann"), shop("bo"))
    part = post_cold_plate(ann)
    _ = quote(bo, part, cutting, terms(100, 2, 5))
    change_part(ann, part, it => { it.work.quantity = 5 })
    tab = bo.open_tab("/parts/{part}")
    tab.click("Confirm the $100 offer")
    change_part(ann, part, it => { it.work.quantity = 400 })
    wait(5s)
    tab.click("Confirm for revision 3")
    expect tab.texts(css(".offer .badge")) == ["Needs confirming"]
    tab.click("Confirm for revision 3")
    expect tab.texts(css(".offer .badge")) == ["Open"]
  })
}

test "a shop whose drawing was replaced while it worked out its price is stopped once" {
  play(() => {
    ann = designer("ann")
    part = post_cold_plate(ann)
    attach(ann, part, "base.step")
    tab = shop("bo").open_tab("/parts/{part}")
    ann.send(Server.drawings.remove(part, ann.send(Server.parts.sheet(part)).drawings[0].id))
    attach(ann, part, "base.step")
    wait(each(5s, 15m))
    type_offer(tab, 2, "1250.50", march(8), march(10))
    tab.click("Send offer")
    expect tab.count(css(".offer")) == 0 and tab.screen().contains("changed")
    tab.click("Send offer")
    expect tab.count(css(".offer")) == 1
  })
}

type Change = quantity | step_detail | drawing | shorter_shipping
type Timing = before_the_form | in_the_form | on_the_way
type Form = new_offer | open_offer | outdated_offer

test "whenever the work changes under a shop, no offer stands for it until the shop is warned" {
  play(() => {
    (ann, bo) = (designer("ann"), shop("bo"))
    part = post_cold_plate(ann)
    form = each(Form.new_offer, :open_offer, :outdated_offer)
    if form is not :new_offer { _ = quote(bo, part, cutting, terms(100, 2, 5)) }
    if form is :outdated_offer { attach(ann, part, "base.step") }
    tab = bo.open_tab("/parts/{part}")

    timing = each(Timing.before_the_form, :in_the_form, :on_the_way)
    if timing is :before_the_form { change_work(ann, part) }
    if form is :new_offer {
      type_offer(tab, 2, "1250.50", march(8), march(10))
    } else {
      tab.click(css(".offer button:first-child"))
    }

    if timing is :in_the_form { change_work(ann, part) }
    if timing is :on_the_way { tab.set_network(:late_request(3s)) }
    tab.click(css("dialog .primary"))
    if timing is :on_the_way { change_work(ann, part) }
    tab.set_network(:ok)
    wait(10s)
    expect open_offer_count(bo) == 0 and tab.screen().contains(part_has_changed)

    tab.click(css("dialog .primary"))
    expect open_offer_count(bo) == 1
  })
}

fn change_work(owner: TestClient, part_id: Str) {
  match each(Change.quantity, :step_detail, :drawing) {
    :quantity => change_part(owner, part_id, it => { it.work.quantity = 400 })
    :step_detail => change_part(owner, part_id, it => { it.work.steps[0].detail = "Wire EDM" })
    :drawing => attach(owner, part_id, "fins.step")
    :shorter_shipping => change_part(owner, part_id, it => { it.shipping_days = 1 })
  }

  wait(2s)
}

fn open_offer_count(client: TestClient) -> Int {
  client.send(Server.lists.my_offers()).count(offer => offer.standing is :valid)
}

test "a shop that changed its offer somewhere else isn't told that the designer did" {
  play(() => {
    (part, bo) = (post_cold_plate(designer("ann")), shop("bo"))
    id = quote(bo, part, cutting, terms(100, 2, 5))
    tab = bo.open_tab("/parts/{part}")
    tab.click("Change the $100 offer")
    tab.type("Price in dollars", "120")
    is_on_the_way = each(false, true)
    if is_on_the_way {
      tab.set_network(:late_request(3s))
      tab.click("Save offer")
    }

    requote(bo, part, id, terms(100, 2, 5), terms(150, 2, 5))
    tab.set_network(:ok)
    wait(10s)
    if not is_on_the_way { tab.click("Save offer") }
    expect tab.is_visible("Keep mine")
    expect tab.texts(css(".price")) == ["$150"] and not tab.screen().contains(part_has_changed)
  })
}

test "an offer is made once, whatever the network does" {
  play(() => {
    tab = shop("bo").open_tab("/parts/{post_cold_plate(designer("ann"))}")
    type_offer(tab, 2, "1250.50", march(8), march(10))
    tab.set_network(each(:lost_request(1), :lost_reply(1), :repeat(5s)))
    tab.click("Send offer")
    wait(45s)
    expect tab.texts(css(".price")) == ["$1,250.50"]
  })
}
