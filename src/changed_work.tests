// A shop that has a part on its screen is owed a warning once the work changes.
import test_tabs { BrowserTab, css }
import server/scenarios { TestClient, move_clock, wait }
import ../share/warnings { part_has_changed }
import ./account { sign_in_by_form, signed_in }
import ./drawings { attach }
import ./lists
import ./main { play }
import ./offers { quote, terms }
import ./parts { change_part, cutting, post_cold_plate }
import ./profiles { designer, shop }

with scenarios, test_tabs

// It's due in April, so that a session can run out while it's open.
fn post_with_drawing(owner: TestClient) -> Text {
  part = post_cold_plate(owner)
  change_part(owner, part, it => { it.deadline.month = 4 })
  attach(owner, part, "base.step")
  part
}

fn replace_drawing(owner: TestClient, part_id: Str) {
  drawing = copy owner.send(Server.parts.sheet(part_id)).drawings[0]
  owner.send(Server.drawings.remove(part_id, drawing.id))
  attach(owner, part_id, drawing.name)
}

fn type_offer(tab: BrowserTab, price: Int) {
  tab.click("Quote for step 1")
  tab.type("Price in dollars", "{price}")
  tab.type("You need it on", "2027-04-08")
  tab.type("You send it on", "2027-04-10")
}

fn withdraw(tab: BrowserTab, price: Int) {
  tab.click("Withdraw the ${price} offer")
  tab.click("Withdraw it")
}

fn offers_of(client: TestClient) -> List<Text> {
  client.send(Server.lists.my_offers()).map(offer => "{offer.price} {offer.standing.name}")
}

fn is_warned(tab: BrowserTab) -> Bool { tab.screen().contains(part_has_changed) }

type Timing = minutes_before | on_the_way | not_at_all

test "a shop that withdraws an offer is still warned before its next" {
  play(() => {
    (ann, bo) = (designer("ann"), shop("bo"))
    part = post_with_drawing(ann)
    _ = quote(bo, part, cutting, terms(300, 2, 4))
    tab = bo.open_tab("/parts/{part}")
    timing = each(Timing.minutes_before, :on_the_way, :not_at_all)
    if timing is :minutes_before { replace_drawing(ann, part) }
    wait(11m)
    if timing is :on_the_way { tab.set_network(:late_request(3s)) }
    withdraw(tab, 300)
    if timing is :on_the_way { replace_drawing(ann, part) }
    wait(10s)

    type_offer(tab, 123)
    tab.click("Send offer")
    if timing is not :not_at_all {
      expect is_warned(tab) and offers_of(bo) == []
      tab.click("Send offer")
    }

    expect offers_of(bo) == ["123.00 valid"] and not is_warned(tab)
  })
}

test "a shop that withdraws one offer is still warned before it confirms another" {
  play(() => {
    (ann, bo) = (designer("ann"), shop("bo"))
    part = post_cold_plate(ann)
    for offered in [terms(300, 2, 4), terms(100, 2, 8)] { _ = quote(bo, part, cutting, offered) }
    tab = bo.open_tab("/parts/{part}")
    change_part(ann, part, it => { it.work.quantity = 400 })
    wait(1h)
    withdraw(tab, 300)
    tab.click("Confirm the $100 offer")
    tab.click("Confirm for revision 2")
    expect is_warned(tab) and tab.texts(css(".offer .badge")) == ["Needs confirming"]
    tab.click("Confirm for revision 2")
    expect offers_of(bo) == ["100.00 valid"]
  })
}

// This ends the shop's other sessions, and leaves its password as it was.
fn change_password_elsewhere(name: Str) {
  signed_in(name).send(Server.account.change_password("a-password", "a-password"))
  wait(5s)
}

test "a shop that signs in again is still warned, and keeps what it typed" {
  play(() => {
    (ann, cy) = (designer("ann"), shop("cy"))
    part = post_with_drawing(ann)
    tab = cy.open_tab("/parts/{part}")
    type_offer(tab, 123)
    (runs_out, is_changed) = (each(true, false), each(true, false))
    if runs_out {
      tab.hide()
      move_clock(31 * 24h)
    } else {
      change_password_elsewhere("cy")
    }

    if is_changed { replace_drawing(signed_in("ann"), part) }
    tab.show()
    wait(5s)
    sign_in_by_form(tab, "cy", "a-password")
    wait(5s)
    tab.click("Send offer")
    if is_changed {
      expect is_warned(tab) and offers_of(signed_in("cy")) == []
      expect tab.value("Price in dollars") == "123"
      tab.click("Send offer")
    }

    expect offers_of(signed_in("cy")) == ["123.00 valid"]
  })
}
