// A shop that has a part on its screen is owed a warning once the part gets a new revision. All of
// the page's tests of that are here. offers.tests and reopening.tests have the server's refusals.
import test_tabs { BrowserTab, css }
import time { Date }
import server/scenarios { TestClient, move_clock, wait }
import ../share/warnings { part_has_changed }
import ./account
import ./drawings
import ./helpers/accounts { designer, shop, sign_in_by_form, signed_in }
import ./helpers/forms { type_offer, withdraw_offer }
import ./helpers/requests { attach, change_part, post_cold_plate, quote, requote }
import ./helpers/samples { cutting, joining, plating, terms }
import ./helpers/starts { quoted_market, reopened_market }
import ./lists
import ./main { play }
import ./offer { Standing }
import ./parts

with scenarios, test_tabs

const april_8 = Date { year: 2027, month: 4, day: 8 }
const april_10 = Date { year: 2027, month: 4, day: 10 }

// It's due in April, so that a session can run out while it's open. Its shipping time can be cut as
// often as any test changes the part.
fn post_with_drawing(owner: TestClient) -> Text {
  part = post_cold_plate(owner)
  change_part(owner, part, it => { (it.deadline.month, it.shipping_days) = (4, 9) })
  attach(owner, part, "base.step")
  part
}

fn replace_drawing(owner: TestClient, part_id: Str) {
  drawing = copy owner.send(Server.parts.sheet(part_id)).drawings[0]
  owner.send(Server.drawings.remove(part_id, drawing.id))
  attach(owner, part_id, drawing.name)
}

fn offers_of(client: TestClient) -> List<Text> {
  client.send(Server.lists.my_offers()).map(offer => "{offer.price} {offer.standing.name}")
}

fn is_warned(tab: BrowserTab) -> Bool { tab.screen().contains(part_has_changed) }

// This ends the shop's other sessions, and leaves its password as it was.
fn change_password_elsewhere(name: Str) {
  signed_in(name).send(Server.account.change_password("a-password", "a-password"))
  wait(5s)
}

// What Ann does to the part.
table Change       | is_revision: Bool {
  nothing          | false
  later_deadline   | false
  longer_shipping  | false
  quantity         | true
  step_detail      | true
  added_drawing    | true
  replaced_drawing | true
  shorter_shipping | true
}

// The form that Bo sends. `standing` is that of the offer that it's for, when his screen opens.
table Form       | standing: Standing? {
  new_offer      | none
  open_offer     | :valid
  outdated_offer | :outdated
}

// `is_owed` is the model: whether the work has changed since the screen opened or last warned Bo.
data Desk { part: Text, ann: TestClient, bo: TestClient, tab: BrowserTab, is_owed: Bool = false }

// Bo opens Ann's part. Unless `standing` is none, he already has a $300 offer to join it.
fn open_desk(standing: Standing?) -> Desk {
  (ann, bo) = (designer("ann"), shop("bo"))
  part = post_with_drawing(ann)
  if standing is not none { _ = quote(bo, part, joining, terms(300, 2, 4)) }
  if standing == :outdated {
    change_part(ann, part, it => { it.work.quantity += 1 })
  }

  Desk { part, ann, bo, tab: bo.open_tab("/parts/{part}") }
}

fn Desk.change(edit self, change: Change) {
  match change {
    :nothing => {}
    :later_deadline => change_part(@ann, @part, it => { it.deadline.day += 1 })
    :longer_shipping => change_part(@ann, @part, it => { it.shipping_days += 1 })
    :quantity => change_part(@ann, @part, it => { it.work.quantity += 1 })
    :step_detail => change_part(@ann, @part, it => { it.work.steps[0].detail += ", by EDM" })
    :added_drawing => attach(@ann, @part, "fins.step")
    :replaced_drawing => replace_drawing(@ann, @part)
    :shorter_shipping => change_part(@ann, @part, it => { it.shipping_days -= 1 })
  }

  if change.is_revision { @is_owed = true }
}

// ## Each change, form and timing

type Timing = long_before_the_form | before_the_form | in_the_form | on_the_way

// Presses the form's button, by the name that it should have by now.
fn Desk.send(self) {
  revision = @ann.send(Server.parts.sheet(@part)).revision
  @tab.click(match @bo.send(Server.lists.my_offers()).first()?.standing {
    none => "Send offer"
    some(:outdated) => "Confirm for revision {revision}"
    else => "Save offer"
  })
}

fn Desk.offers_shown(self) -> List<Text> { @tab.texts(css(".offer .price, .offer .badge")) }

test "whenever the work changes under a shop, no offer stands for it until the shop is warned" {
  play(() => {
    form = each(Form.all)
    var desk = open_desk(form.standing)
    (change, timing) = (each(Change.all.filter(it => it.is_revision)), each(Timing.all))
    if timing is :long_before_the_form | :before_the_form {
      desk.change(change)
      wait(if timing is :long_before_the_form { 15m } else { 2s })
    }

    if form is :new_offer {
      type_offer(desk.tab, 2, "300", april_8, april_10)
    } else {
      desk.tab.click(css(".offer button:first-child"))
    }

    if timing is :in_the_form {
      desk.change(change)
      wait(2s)
    }

    if timing is :on_the_way { desk.tab.set_network(:late_request(3s)) }
    desk.send()
    if timing is :on_the_way { desk.change(change) }
    desk.tab.set_network(:ok)
    wait(10s)
    expect is_warned(desk.tab)
    if form is :new_offer {
      expect offers_of(desk.bo) == [] and desk.offers_shown() == []
    } else {
      expect offers_of(desk.bo) == ["300.00 outdated"]
      expect desk.offers_shown() == ["$300", "Needs confirming"]
    }

    desk.send()
    expect offers_of(desk.bo) == ["300.00 valid"] and desk.offers_shown() == ["$300", "Open"]
  })
}

test "a new price that's overtaken by a shorter shipping time is saved at the second press" {
  play(() => {
    market = quoted_market()
    tab = market.bo.open_tab(market.address())
    tab.click("Change the $300 offer")
    tab.type("Price in dollars", "310")
    tab.set_network(:late_request(3s))
    tab.click("Save offer")
    change_part(market.ann, market.part, it => { it.shipping_days = 1 })
    tab.set_network(:ok)
    wait(10s)
    expect tab.screen().contains("has just changed the work or shortened the shipping time")
    expect tab.texts(css(".offer .price, .offer .badge")) == ["$300", "Needs confirming"]

    tab.click(css("dialog .primary"))
    expect tab.texts(css(".offer .price, .offer .badge")) == ["$310", "Open"]
  })
}

test "a shop whose screen was open during a second reopening is stopped once, and told why" {
  play(() => {
    market = reopened_market()
    tab = market.di.open_tab(market.address())
    tab.click("Confirm the $550 offer")
    market.give_up(market.bo, 0)
    market.reopen_from(0)
    wait(5s)
    tab.click("Confirm for revision 3")
    expect tab.screen().contains("The designer has just reopened this part.")
    tab.click("Confirm for revision 3")
    expect market.offer_at(550).standing is :valid
  })
}

test "the warning is shown even if the change has taken away the form's step" {
  play(() => {
    (ann, bo) = (designer("ann"), shop("bo"))
    part = post_with_drawing(ann)
    tab = bo.open_tab("/parts/{part}")
    type_offer(tab, 1, "123", april_8, april_10)
    tab.set_network(each(:offline, :late_request(1s), :late_request(3s)))
    tab.click("Send offer")
    change_part(ann, part, it => { _ = it.work.steps.remove(0) })
    tab.set_network(:ok)
    wait(10s)
    expect tab.count(css("dialog[open]")) == 0 and is_warned(tab) and offers_of(bo) == []
  })
}

// ## What doesn't count as the warning

test "a shop that withdraws an offer is still warned before its next" {
  play(() => {
    (ann, bo) = (designer("ann"), shop("bo"))
    part = post_with_drawing(ann)
    _ = quote(bo, part, cutting, terms(300, 2, 4))
    tab = bo.open_tab("/parts/{part}")

    // This is when the work changes, if it does. It's the withdrawal that's on its way.
    timing = each<Timing?>(:long_before_the_form, :on_the_way, none)
    if timing == :long_before_the_form { replace_drawing(ann, part) }
    wait(11m)
    if timing == :on_the_way { tab.set_network(:late_request(3s)) }
    withdraw_offer(tab, 300)
    if timing == :on_the_way { replace_drawing(ann, part) }
    wait(10s)

    type_offer(tab, 1, "123", april_8, april_10)
    tab.click("Send offer")
    if timing is not none {
      expect is_warned(tab) and offers_of(bo) == []
      tab.click("Send offer")
    }

    expect offers_of(bo) == ["123.00 valid"] and not is_warned(tab)
  })
}

test "a shop that withdraws one offer is still warned before it confirms another" {
  play(() => {
    (ann, bo) = (designer("ann"), shop("bo"))
    part = post_cold_plate(ann)
    for offered in [terms(300, 2, 4), terms(100, 2, 8)] { _ = quote(bo, part, cutting, offered) }
    tab = bo.open_tab("/parts/{part}")
    change_part(ann, part, it => { it.work.quantity = 400 })
    wait(1h)
    withdraw_offer(tab, 300)
    tab.click("Confirm the $100 offer")
    tab.click("Confirm for revision 2")
    expect is_warned(tab) and tab.texts(css(".offer .badge")) == ["Needs confirming"]
    tab.click("Confirm for revision 2")
    expect offers_of(bo) == ["100.00 valid"]
  })
}

test "a shop that signs in again is still warned, and keeps what it typed" {
  play(() => {
    (ann, cy) = (designer("ann"), shop("cy"))
    part = post_with_drawing(ann)
    tab = cy.open_tab("/parts/{part}")
    type_offer(tab, 1, "123", april_8, april_10)
    (runs_out, is_changed) = (each(true, false), each(true, false))
    if runs_out {
      tab.hide()
      move_clock(31 * 24h)
    } else {
      change_password_elsewhere("cy")
    }

    if is_changed { replace_drawing(signed_in("ann"), part) }
    tab.show()
    wait(5s)
    sign_in_by_form(tab, "cy", "a-password")
    wait(5s)
    tab.click("Send offer")
    if is_changed {
      expect is_warned(tab) and offers_of(signed_in("cy")) == []
      expect tab.value("Price in dollars") == "123"
      tab.click("Send offer")
    }

    expect offers_of(signed_in("cy")) == ["123.00 valid"]
  })
}

test "a shop that changed its offer somewhere else isn't told that the designer did" {
  play(() => {
    (part, bo) = (post_cold_plate(designer("ann")), shop("bo"))
    id = quote(bo, part, cutting, terms(100, 2, 5))
    tab = bo.open_tab("/parts/{part}")
    tab.click("Change the $100 offer")
    tab.type("Price in dollars", "120")
    is_on_the_way = each(false, true)
    if is_on_the_way {
      tab.set_network(:late_request(3s))
      tab.click("Save offer")
    }

    requote(bo, part, id, terms(100, 2, 5), terms(150, 2, 5))
    tab.set_network(:ok)
    wait(10s)
    if not is_on_the_way { tab.click("Save offer") }
    expect tab.is_visible("Keep mine")
    expect tab.texts(css(".price")) == ["$150"] and not is_warned(tab)
  })
}

test "being asked about an offer that was changed elsewhere doesn't count as the warning" {
  play(() => {
    (ann, bo) = (designer("ann"), shop("bo"))
    part = post_with_drawing(ann)
    id = quote(bo, part, cutting, terms(100, 2, 5))
    tab = bo.open_tab("/parts/{part}")
    tab.click("Change the $100 offer")
    tab.type("Price in dollars", "120")
    tab.set_network(:offline)
    requote(bo, part, id, terms(100, 2, 5), terms(150, 2, 5))
    replace_drawing(ann, part)
    is_caught_up = each(true, false)
    if not is_caught_up { tab.click(css("dialog .primary")) }
    tab.set_network(:ok)
    wait(10s)
    if not is_caught_up { expect is_warned(tab) }
    tab.click(css("dialog .primary"))
    tab.click("Keep mine")
    wait(1s)
    if is_caught_up {
      tab.click(css("dialog .primary"))
      expect is_warned(tab) and offers_of(bo) == ["150.00 outdated"]
    }

    tab.click(css("dialog .primary"))
    expect offers_of(bo) == ["120.00 valid"]
  })
}

// ## Whatever happens meanwhile

// What's going on at the shop as Ann changes the part.
type Meanwhile =
  | watching
  | away_for_an_hour
  | tab_hidden
  | offline
  | signed_out
  | withdrawal_on_its_way
  | typing_another

// The events come before Bo opens the form, and each change in `on_the_way` overtakes a press.
data Story { events: List<(Change, Meanwhile)>, form: Form, on_the_way: List<Change> }
  where events.size <= 3 and on_the_way.size <= 2

fn Desk.change_while(edit self, change: Change, meanwhile: Meanwhile) {
  match meanwhile {
    :watching | :away_for_an_hour => {}
    :tab_hidden => @tab.hide()
    :offline => @tab.set_network(:offline)
    :signed_out => {
      change_password_elsewhere("bo")
      @bo = signed_in("bo")
    }
    :withdrawal_on_its_way => {
      _ = quote(@bo, @part, plating, terms(7, 2, 4))
      wait(5s)
      @tab.set_network(:late_request(3s))
      withdraw_offer(@tab, 7)
    }
    :typing_another => type_offer(@tab, 1, "1", april_8, april_10)
  }

  @change(change)
  wait(if meanwhile is :away_for_an_hour { 1h } else { 5s }, jumps: 5)
  match meanwhile {
    :watching | :away_for_an_hour | :withdrawal_on_its_way => {}
    :tab_hidden => @tab.show()
    :offline => @tab.set_network(:ok)
    :signed_out => sign_in_by_form(@tab, "bo", "a-password")
    :typing_another => @tab.click("Cancel")
  }

  wait(10s)
}

fn Desk.offer(edit self, form: Form, price: Int, on_the_way: [Change]) {
  if form is :new_offer {
    type_offer(@tab, 1, "{price}", april_8, april_10)
  } else {
    @tab.click(css(".card:nth-child(2) .offer button:first-child"))
    @tab.type("Price in dollars", "{price}")
  }

  for press in 0..=on_the_way.size + 1 {
    @tab.set_network(:late_request(1s))
    @tab.click(css("dialog .primary"))
    @change(on_the_way.get(press) else :nothing)
    wait(3s)
    if not @is_owed { break }
    expect is_warned(@tab) and not offers_of(@bo).any(it => it.starts_with("{price}."))
    @is_owed = false
  }

  expect offers_of(@bo).has("{price}.00 valid") and not is_warned(@tab)
}

test "an offer is stopped once if a warning is owed, and only then" (story: Story) {
  set_time_limit(5m)
  play(() => {
    var desk = open_desk(story.form.standing else :valid)
    for (change, meanwhile) in story.events { desk.change_while(change, meanwhile) }
    desk.offer(story.form, 123, story.on_the_way)
    desk.offer(:open_offer, 124, [])
  })
}
