// A shop is stopped once if its next shop changes while it has the part on its screen. market.tests
// has the figures.
import test_tabs { BrowserTab, css }
import server/scenarios { wait }
import ./main { play }
import ./market { awarded_market, go_to, Market }
import ./new_routes { award_first }
import ./offers { quote, terms }
import ./parts { joining }

with scenarios, test_tabs

const warning = "The next shop has changed. Check the address, and contact the designer if you've already sent the part."

fn is_warned(tab: BrowserTab) -> Bool { tab.screen().contains(warning) }

fn anns_line(market: Market) -> List<Text> {
  tab = market.ann.open_tab(market.address(), browser: "ann's")
  line = tab.texts(css(".whereabouts-line"))
  tab.close()
  line
}

// Cy gives up joining, and Ann reopens the part. An open screen has time to show each.
fn release_cy(market: Market) {
  market.give_up(market.cy, 1)
  wait(5s)
  market.reopen_from(1)
  wait(5s)
}

fn award_di(market: Market) {
  market.confirm(market.di, 550)
  market.confirm(market.ed, 60)
  expect market.compare().routes.map(route => route.total) == [910]
  award_first(market)
  wait(5s)
}

fn award_cy(market: Market) {
  market.confirm(market.cy, 500)
  market.confirm(market.ed, 80)
  award_first(market)
  wait(5s)
}

// Bo's connection, if it was lost, comes back just after he has pressed.
fn mark_as_sent(tab: BrowserTab) {
  tab.type("Carrier and tracking number", "UPS 1Z99")
  tab.click("Mark as sent")
  tab.set_network(:ok)
  wait(10s)
}

test "a shop whose screen named the old shop is stopped once, whether or not that kept up" {
  play(() => {
    market = awarded_market()
    go_to(3)
    tab = market.bo.open_tab(market.address())
    expect tab.texts(css(".to strong")) == ["cy Co"]
    tab.set_network(each(:offline, :ok))
    release_cy(market)
    award_di(market)
    mark_as_sent(tab)
    expect anns_line(market) == ["At bo Co for step 1 (Cutting), due out Mar 4."]
    expect market.jobs(market.di)[0].incoming is none
    expect is_warned(tab) and tab.texts(css(".to strong, .to .prose")) == ["di Co", "1 di Street"]

    tab.click("Mark as sent")
    expect anns_line(market) == ["On its way to di Co for step 2 (Joining), expected Mar 5."]
    expect market.jobs(market.di)[0].incoming?.tracking == "UPS 1Z99" and not is_warned(tab)
  })
}

test "a shop that opened the part after the new award isn't stopped" {
  play(() => {
    market = awarded_market()
    go_to(3)
    release_cy(market)
    award_di(market)
    mark_as_sent(market.bo.open_tab(market.address()))
    expect anns_line(market) == ["On its way to di Co for step 2 (Joining), expected Mar 5."]
  })
}

test "a shop isn't stopped if the same shop wins the step back" {
  play(() => {
    market = awarded_market()
    go_to(3)
    tab = market.bo.open_tab(market.address())
    tab.set_network(each(:offline, :ok))
    release_cy(market)
    award_cy(market)
    mark_as_sent(tab)
    expect anns_line(market) == ["On its way to cy Co for step 2 (Joining), expected Mar 5."]
  })
}

test "a shop that was to keep the part is stopped once from marking it as done" {
  play(() => {
    market = awarded_market()
    go_to(3)
    release_cy(market)
    _ = quote(market.bo, market.part, joining, terms(200, 4, 5))
    market.confirm(market.ed, 80)
    award_first(market)
    tab = market.bo.open_tab(market.address())
    tab.set_network(:offline)
    market.give_up(market.bo, 1)
    market.reopen_from(1)
    award_di(market)
    tab.click("Mark as done")
    tab.set_network(:ok)
    wait(10s)
    expect anns_line(market) == ["At bo Co for step 1 (Cutting), due out Mar 4."]
    expect is_warned(tab) and tab.texts(css(".to strong")) == ["di Co"]

    mark_as_sent(tab)
    expect anns_line(market) == ["On its way to di Co for step 2 (Joining), expected Mar 5."]
  })
}
