// An upload belongs to its own part, wherever the designer goes meanwhile.
import test_tabs { BrowserTab, css }
import server/scenarios { wait }
import ./drawings { start_slow_upload }
import ./main { play }
import ./market { Market, open_market }
import ./offers { quote, terms }
import ./parts { cold_plate, cutting }

with scenarios, test_tabs

// It has one step, and a route.
fn post_part(market: Market, title: Str) -> Text {
  var posting = cold_plate()
  posting.work.title = title
  posting.work.steps.truncate(1)
  part = market.ann.send(Server.parts.post(posting))
  _ = quote(market.bo, part, cutting, terms(50, 2, 4))
  part
}

fn open_part(tab: BrowserTab, title: Str) {
  tab.click("Parts")
  tab.click(title)
}

fn fail_to_upload(tab: BrowserTab, name: Str) {
  tab.add_file(name, "model/step", "A model".bytes)
  tab.set_network(:offline)
  tab.type(css("input[type=file]"), name)
  wait(45s)
  tab.set_network(:ok)
  wait(5s)
}

test "a failed upload is listed only on its own part, where it can be tried again" {
  play(() => {
    market = open_market()
    other = post_part(market, "Part B")
    tab = market.ann.open_tab(market.address())
    fail_to_upload(tab, "a.step")
    open_part(tab, "Part B")
    expect not tab.screen().contains("a.step")

    open_part(tab, "Cold plate")
    tab.click(css(".uploads button", text: "Try again"))
    wait(5s)
    expect tab.texts(css(".drawing a")) == ["a.step"]
    expect market.revision() == 2 and market.ann.send(Server.parts.sheet(other)).revision == 1
  })
}

test "a running upload isn't listed on another part, and doesn't hold up its award" {
  play(() => {
    market = open_market()
    _ = post_part(market, "Part B")
    tab = market.ann.open_tab(market.address())
    start_slow_upload(tab, "a.step")
    open_part(tab, "Part B")
    expect not tab.screen().contains("a.step")
    tab.click("Award this route")
    tab.click("Award for $50")
    expect tab.is_visible("The awarded route")

    open_part(tab, "Cold plate")
    expect tab.screen().contains("a.step") and tab.is_disabled("Award this route")
    wait(30s)
    expect tab.texts(css(".drawing a")) == ["a.step"]
  })
}
