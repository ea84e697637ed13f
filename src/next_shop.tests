// A shop is stopped once if its next shop changes while it has the part on its screen.
// helpers/starts.tests has the figures.
import calls { Edit }
import test_tabs { BrowserTab, css }
import server/scenarios { TestClient, wait }
import ./helpers/market { go_to, Market }
import ./helpers/requests { quote }
import ./helpers/samples { joining, terms }
import ./helpers/starts { awarded_market, open_small_market }
import ./main { play }
import ./offer { Price }
import ./profiles { Details }

with scenarios, test_tabs

const warning = "The next shop has changed. Check the address, and contact the designer if you've already sent the part."

fn is_warned(tab: BrowserTab) -> Bool { tab.screen().contains(warning) }

fn anns_line(market: Market) -> List<Text> {
  tab = market.ann.open_tab(market.address(), browser: "ann's")
  line = tab.texts(css(".whereabouts-line"))
  tab.close()
  line
}

// Cy gives up joining, and Ann reopens the part. An open screen has time to show each.
fn release_cy(market: Market) {
  market.give_up(market.cy, 1)
  wait(5s)
  market.reopen_from(1)
  wait(5s)
}

fn award_di(market: Market) {
  market.confirm(market.di, 550)
  market.confirm(market.ed, 60)
  expect market.compare().routes.map(route => route.total) == [910]
  market.award_first()
  wait(5s)
}

fn award_cy(market: Market) {
  market.confirm(market.cy, 500)
  market.confirm(market.ed, 80)
  market.award_first()
  wait(5s)
}

// Bo's connection, if it was lost, comes back just after he has pressed.
fn mark_as_sent(tab: BrowserTab) {
  tab.type("Carrier and tracking number", "UPS 1Z99")
  tab.click("Mark as sent")
  tab.set_network(:ok)
  wait(10s)
}

test "a shop whose screen named the old shop is stopped once, whether or not that kept up" {
  play(() => {
    market = awarded_market()
    go_to(3)
    tab = market.bo.open_tab(market.address())
    expect tab.texts(css(".to strong")) == ["cy Co"]
    tab.set_network(each(:offline, :ok))
    release_cy(market)
    award_di(market)
    mark_as_sent(tab)
    expect anns_line(market) == ["At bo Co for step 1 (Cutting), due out Mar 4."]
    expect market.jobs(market.di)[0].incoming is none
    expect is_warned(tab) and tab.texts(css(".to strong, .to .prose")) == ["di Co", "1 di Street"]

    tab.click("Mark as sent")
    expect anns_line(market) == ["On its way to di Co for step 2 (Joining), expected Mar 5."]
    expect market.jobs(market.di)[0].incoming?.tracking == "UPS 1Z99" and not is_warned(tab)
  })
}

test "a shop that opened the part after the new award isn't stopped" {
  play(() => {
    market = awarded_market()
    go_to(3)
    release_cy(market)
    award_di(market)
    mark_as_sent(market.bo.open_tab(market.address()))
    expect anns_line(market) == ["On its way to di Co for step 2 (Joining), expected Mar 5."]
  })
}

test "a shop isn't stopped if the same shop wins the step back" {
  play(() => {
    market = awarded_market()
    go_to(3)
    tab = market.bo.open_tab(market.address())
    tab.set_network(each(:offline, :ok))
    release_cy(market)
    award_cy(market)
    mark_as_sent(tab)
    expect anns_line(market) == ["On its way to cy Co for step 2 (Joining), expected Mar 5."]
  })
}

test "a step that goes to another shop and back stops the sender only if its screen showed that" {
  play(() => {
    market = awarded_market()
    go_to(3)
    tab = market.bo.open_tab(market.address())
    is_following = each(true, false)
    if not is_following { tab.set_network(:offline) }
    release_cy(market)
    award_di(market)
    market.give_up(market.di, 1)
    market.reopen_from(1)
    award_cy(market)
    mark_as_sent(tab)
    if is_following {
      expect is_warned(tab) and market.jobs(market.cy)[0].incoming is none
      tab.click("Mark as sent")
    }

    expect not is_warned(tab)
    expect anns_line(market) == ["On its way to cy Co for step 2 (Joining), expected Mar 5."]
  })
}

test "a shop that was to keep the part is stopped once from marking it as done" {
  play(() => {
    market = awarded_market()
    go_to(3)
    release_cy(market)
    _ = quote(market.bo, market.part, joining, terms(200, 4, 5))
    market.confirm(market.ed, 80)
    market.award_first()
    tab = market.bo.open_tab(market.address())
    tab.set_network(:offline)
    market.give_up(market.bo, 1)
    market.reopen_from(1)
    award_di(market)
    tab.click("Mark as done")
    tab.set_network(:ok)
    wait(10s)
    expect anns_line(market) == ["At bo Co for step 1 (Cutting), due out Mar 4."]
    expect is_warned(tab) and tab.texts(css(".to strong")) == ["di Co"]

    mark_as_sent(tab)
    expect anns_line(market) == ["On its way to di Co for step 2 (Joining), expected Mar 5."]
  })
}

test "being told to hold the part doesn't count as the warning" {
  play(() => {
    market = awarded_market()
    go_to(3)
    tab = market.bo.open_tab(market.address())
    tab.set_network(:offline)
    release_cy(market)
    mark_as_sent(tab)
    expect tab.is_visible("Hold the part") and not is_warned(tab)
    award_di(market)
    mark_as_sent(tab)
    expect is_warned(tab) and market.jobs(market.di)[0].incoming is none
  })
}

test "a next shop that only changes its name is still the same shop" {
  play(() => {
    market = awarded_market()
    tab = market.bo.open_tab(market.address())
    was = (market.cy.send(Server.profiles.mine()) else panic("a shop has a profile")).details
    _ = market.cy.send(Server.profiles.update(Edit.of(was, Details { ..was, company: "Cy Ltd" })))
    wait(5s)
    mark_as_sent(tab)
    expect anns_line(market) == ["On its way to Cy Ltd for step 2 (Joining), expected Mar 3."]
  })
}

// ## Whatever happens meanwhile

// Each has an offer to join the part that Bo cuts. `heading` is what his screen then names.
table Joiner | price: Price | heading: Str {
  cy         | 500          | "cy Co"
  di         | 550          | "di Co"
  bo         | 600          | "It stays with you"
}

fn client_of(market: Market, joiner: Joiner) -> TestClient {
  match joiner {
    :cy => market.cy
    :di => market.di
    :bo => market.bo
  }
}

type Screen = watching | offline | hidden | opened_during_the_hold | opened_afterward

// Joining is awarded again, and with `is_from_the_start`, Bo loses his own step and wins it back.
data Rerouting { to: Joiner, screen: Screen, is_from_the_start: Bool }
type Reroutings = List<Rerouting> where it.size <= 3

// `known` is the model: the next shops that Bo's screen has had since it opened.
data Sender { market: Market, tab: BrowserTab, next: Joiner = :cy, known: List<Joiner> = [:cy] }

fn Sender.reroute(edit self, rerouting: Rerouting) {
  Rerouting { to, screen, is_from_the_start } = rerouting

  // In this order, a screen can go from offline to hidden, or back, without catching up.
  if screen is :hidden { @tab.hide() }
  @tab.set_network(if screen is :offline { :offline } else { :ok })
  if screen is not :hidden { @tab.show() }
  wait(10s)
  if screen is not :offline | :hidden { @known.push(@next) }

  first = if is_from_the_start { 0 } else { 1 }
  @market.give_up(client_of(@market, if is_from_the_start { :bo } else { @next }), first)
  @market.reopen_from(first)
  if screen is :opened_during_the_hold {
    @tab.reload()
    @known = if is_from_the_start { [] } else { [@next] }
  }

  wait(3s)
  if is_from_the_start { @market.confirm(@market.bo, 100) }
  @market.confirm(client_of(@market, to), to.price)
  @market.award_first()
  @next = to
  if screen is :opened_afterward {
    @tab.reload()
    @known = []
  }

  wait(3s)
  if screen is not :offline | :hidden { @known.push(to) }
}

// Returns whether the step was saved as sent, which has to be to the shop that the screen named.
fn Sender.press(self) -> Bool {
  named = @tab.texts(css(".to h3, .to strong"))[..2]
  @tab.click(if named[0] == Joiner.bo.heading { "Mark as done" } else { "Mark as sent" })
  @tab.set_network(:ok)
  wait(10s)
  is_sent = @market.jobs(@market.ann)[0].progress is :sent
  if is_sent { expect named.has(@next.heading) }
  is_sent
}

test "a step is only sent to the shop that the screen named, and after a warning if that changed" (
  reroutings: Reroutings,
) {
  set_time_limit(5m)
  play(() => {
    market = open_small_market()
    for joiner in Joiner.all {
      _ = quote(client_of(market, joiner), market.part, joining, terms(joiner.price, 6, 8))
    }

    market.award_first()
    var sender = Sender { market, tab: market.bo.open_tab(market.address()) }
    for rerouting in reroutings { sender.reroute(rerouting) }
    sender.tab.show()
    wait(3s)
    if sender.known.any(joiner => joiner != sender.next) {
      expect not sender.press() and is_warned(sender.tab)
    }

    expect sender.press() and not is_warned(sender.tab)
  })
}
