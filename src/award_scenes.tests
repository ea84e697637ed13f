// A designer compares routes and awards one through the page. helpers/starts.tests has the figures.
import calls { Seen }
import test_tabs { BrowserTab, css }
import server/scenarios { wait }
import ./helpers/accounts { set_disabled }
import ./helpers/market { go_to }
import ./helpers/requests { change_part, post_cold_plate, quote, requote }
import ./helpers/samples { joining, plating, terms }
import ./helpers/starts { open_market, open_small_market, quoted_market }
import ./main { play }
import ./offers { Terms }

with scenarios, test_tabs

test "each finishing date has its cheapest route, and new offers show up by themselves" {
  play(() => {
    market = open_market()
    tab = market.ann.open_tab(market.address())
    expect tab.texts(css(".summary > *")) == [
      "$710 through 3 shops",
      "Finishes Mar 18, 2 days before your deadline. It should reach you Mar 20.",
    ]

    _ = quote(market.di, market.part, plating, terms(70, 13, 20))
    wait(5s)
    expect tab.texts(css(".route > *")) == [
      "Fri, Mar 12", "$880.25", "6 days sooner, +$170.25",
      "Thu, Mar 18", "$710", "Cheapest",
      "Sat, Mar 20", "$720", "Later, and no cheaper",
    ]

    tab.click(css(".route:last-child"))
    expect tab.texts(css(".summary > *")) == [
      "$720 through 2 shops",
      "Finishes Mar 20, right on your deadline. It should reach you Mar 22.",
    ]
  })
}

fn place_of(tab: BrowserTab, selector: Literal) -> Text? { tab.attribute(css(selector), "style") }

test "the timeline draws the chosen route on its days, with a truck only between shops" {
  play(() => {
    // From March 2 to March 21 is twenty days, so each is 5% wide.
    market = open_market()
    change_part(market.ann, market.part, it => { it.deadline.day = 21 })
    _ = quote(market.di, market.part, plating, terms(50, 13, 20))
    tab = market.ann.open_tab(market.address())
    expect tab.count(css(".lane")) == 8
    expect tab.texts(css(".chosen .amount")) == ["$100", "$550", "$50"]
    expect tab.texts(css(".weekend span")) == ["6", "7", "13", "14", "20", "21"]
    expect place_of(tab, ".step:nth-child(3) .chosen .bar") == "left: 40%; width: 20%;"
    expect place_of(tab, ".truck") == "left: 35%; width: 10%;"
    expect place_of(tab, ".deadline") == "left: 95%; width: 5%;"

    tab.click(css(".route:first-child"))
    expect tab.texts(css(".chosen .shop")) == ["bo Co", "cy Co", "ed Co"]
    expect tab.count(css(".truck")) == 2
  })
}

test "every offer is listed under its step, cheapest first" {
  play(() => {
    market = open_market()
    tab = market.ann.open_tab(market.address())
    expect tab.texts(css(".step-cards .number"))
      == ["$100", "$300", "$500", "$550", "$10", "$60", "$80.25"]
    expect tab.texts(css(".step-cards > :nth-child(2) li div > *"))
      == ["cy Co", "Mar 6 – Mar 8", "di Co", "Mar 10 – Mar 13"]
  })
}

test "a designer is told why there's no route" {
  play(() => {
    market = open_market()
    other = post_cold_plate(market.ann)
    _ = quote(market.bo, other, joining, terms(1, 5, 6))
    expect market.ann.open_tab("/parts/{other}")
      .is_visible("It still needs an offer for Cutting and Plating.")

    change_part(market.ann, market.part, it => { it.shipping_days = 3 })
    expect market.ann.open_tab(market.address()).texts(css(".empty p")) == [
      "Every offer for Plating needs the part too early. The step before it can't end until Mar 13, and shipping takes 3 days.",
    ]
  })
}

test "a disabled shop's offer is marked, and is on no route" {
  play(() => {
    market = quoted_market()
    set_disabled("cy", true)
    tab = market.ann.open_tab(market.address())
    expect tab.texts(css(".step-cards li:has(.badge) > :not(div)")) == ["Shop has left", "$500"]
    expect tab.texts(css(".route > *")) == ["Thu, Mar 18", "$910", "Cheapest"]
  })
}

test "after the deadline, the designer can still edit or cancel, and a shop can only withdraw" {
  play(() => {
    market = quoted_market()
    go_to(21)
    tab = market.ann.open_tab(market.address())
    expect tab.is_visible("Deadline passed")
    expect tab.is_visible("The deadline has passed. Move it to put the part back on the board.")
    expect tab.is_visible("Edit part") and tab.is_visible("Cancel part")

    bo = market.bo.open_tab(market.address(), browser: "bo's")
    expect bo.texts(css(".offer .badge, .step-cards button")) == ["Start date passed", "Withdraw"]
  })
}

test "a designer is told which steps are waiting for shops to confirm, until there's a route" {
  play(() => {
    market = open_small_market()
    _ = quote(market.cy, market.part, joining, terms(200, 4, 6))
    change_part(market.ann, market.part, it => { it.shipping_days = 0 })
    tab = market.ann.open_tab(market.address())
    expect tab.texts(css(".empty p"))
      == ["It's waiting for shops to confirm their offers for Cutting and Joining."]

    [cut, join] = market.compare().quotes else panic("there are two offers")
    requote(market.bo, market.part, cut.id, cut.terms, cut.terms)
    wait(5s)
    expect tab.texts(css(".empty p"))
      == ["It's waiting for shops to confirm their offers for Joining."]

    requote(market.cy, market.part, join.id, join.terms, join.terms)
    wait(5s)
    expect tab.texts(css(".route > *")) == ["Sat, Mar 6", "$300", "Cheapest"]
  })
}

test "the steps that need an offer are named apart from those that need confirming" {
  play(() => {
    market = open_small_market()
    change_part(market.ann, market.part, it => { it.work.quantity = 5 })
    expect market.ann.open_tab(market.address()).texts(css(".empty p")) == [
      "It's waiting for shops to confirm their offers for Cutting. It still needs an offer for Joining.",
    ]
  })
}

test "a designer awards the route that they chose, even if the reply is lost" {
  play(() => {
    market = open_market()
    tab = market.ann.open_tab(market.address())
    tab.click(css(".route:first-child"))
    tab.click("Award this route")
    expect tab.texts(css("dialog .number")) == ["$300", "$500", "$80.25", "$880.25"]
    tab.set_network(each(:ok, :lost_reply(1)))
    tab.click("Award for $880.25")
    wait(45s)
    expect tab.is_visible("Awarded") and not tab.screen().contains("already")
    expect market.bo.open_tab(market.address(), browser: "bo's").texts(css(".offer .badge"))
      == ["Won", "Not chosen"]
  })
}

test "a designer reads each shop's note before accepting its offer" {
  play(() => {
    market = open_market()
    _ = quote(market.di, market.part, joining, Terms { ..terms(90, 10, 13), note: "Solder only" })
    tab = market.ann.open_tab(market.address())
    tab.click("Award this route")
    expect tab.texts(css("dialog .prose")) == ["“Solder only”"]
  })
}

test "a designer can tell that the cheapest route finishes next year" {
  play(() => {
    market = open_market()
    change_part(market.ann, market.part, it => { it.deadline.year = 2028 })
    var mistyped = terms(5, 15, 18)
    mistyped.sends_on.year = 2028
    _ = quote(market.di, market.part, plating, mistyped)
    tab = market.ann.open_tab(market.address())
    expect tab.texts(css(".route .date")) == ["Fri, Mar 12", "Thu, Mar 18", "Sat, Mar 18, 2028"]
    tab.click("Award this route")
    expect tab.texts(css("dialog small"))
      == ["Mar 2 – Mar 8", "Mar 10 – Mar 13", "Mar 15 – Mar 18, 2028"]
  })
}

test "an offer that changes or goes while the designer is confirming stops the award" {
  play(() => {
    market = open_market()
    tab = market.ann.open_tab(market.address())
    tab.click("Award this route")

    join = copy market.compare().routes[1].quotes[1]
    is_withdrawn = each(false, true)
    if is_withdrawn {
      market.di.send(Server.offers.withdraw(market.part, join.id, Seen.of(join.terms)))
    } else {
      requote(market.di, market.part, join.id, join.terms, terms(5_500, 10, 13))
    }

    wait(5s)
    tab.click("Award for $710")
    reason = if is_withdrawn {
      "One of the offers has been withdrawn."
    } else {
      "di Co has changed its offer since you saw it."
    }

    expect tab.is_visible("{reason} Nothing was awarded.")
    tab.click("See the routes as they are now")
    expect tab.texts(css(".route .total")) == ["$880.25", "$860"]
  })
}
