// A part is reopened through the page. helpers/starts.tests has the figures.
import test_tabs { css }
import server/scenarios { wait }
import ./helpers/accounts { shop }
import ./helpers/forms { type_offer }
import ./helpers/market { go_to }
import ./helpers/samples { march }
import ./helpers/starts {
  awarded_market, confirmed_market, reopen_with_cy_late, reopened_market, sent_market,
}
import ./main { play }

with scenarios, test_tabs

test "a designer is shown who would be released, and reopens the part even if the reply is lost" {
  play(() => {
    market = awarded_market()
    go_to(3)
    tab = market.ann.open_tab(market.address())
    expect not tab.screen().contains("Reopen")
    market.give_up(market.cy, 1)
    wait(5s)
    tab.click("Reopen from step 2 (Joining)")
    expect tab.texts(css("dialog li div"))
      == ["Joining by cy Co Mar 6 – Mar 8", "Plating by ed Co Mar 10 – Mar 12"]
    tab.set_network(each(:ok, :lost_reply(1)))
    tab.click("Release and reopen")
    wait(45s)
    expect tab.count(css("dialog[open]")) == 0 and tab.texts(css(".facts dd")).last() == "2"
    expect tab.texts(css(".job strong, .job .status")) == ["$300", "Held for a new award", "bo Co"]
    expect tab.is_visible("“Furnace is down”") and not tab.is_visible("Add drawings")
    expect tab.texts(css(".empty p"))
      == ["It's waiting for shops to confirm their offers for Joining and Plating."]
  })
}

test "a designer who says not yet neither reopens nor awards, and is warned before she cancels" {
  play(() => {
    market = awarded_market()
    go_to(3)
    market.give_up(market.cy, 1)
    tab = market.ann.open_tab(market.address())
    tab.click("Reopen from step 2 (Joining)")
    tab.click("Not yet")
    expect tab.count(css("dialog[open]")) == 0
    expect tab.is_visible("Awarded") and market.revision() == 1

    tab.click("Reopen from step 2 (Joining)")
    tab.click("Release and reopen")
    market.confirm(market.di, 550)
    market.confirm(market.ed, 60)
    wait(5s)
    tab.click("Award this route")
    expect tab.texts(css("dialog li:first-child div")) == ["Cutting by bo Co Already awarded"]
    expect tab.texts(css("dialog li:last-child > *")) == ["Total", "$910"]
    tab.click("Not yet")
    expect tab.count(css("dialog[open]")) == 0
    expect tab.is_visible("Open for offers") and market.winners() == ["bo Co"]

    tab.click("Cancel part")
    expect tab.is_visible(
      "It leaves the board for good, and every step that hasn't been sent is released."
    )
  })
}

test "a designer is told if the step that she's reopening has just been sent" {
  play(() => {
    market = awarded_market()
    go_to(5)
    tab = market.ann.open_tab(market.address())
    tab.click("Reopen from step 1 (Cutting)")
    market.mark_sent(market.bo, 0)
    wait(5s)
    tab.click("Release and reopen")
    expect tab.is_visible("The steps have changed since you saw them. Nobody was released.")
    tab.click("See the steps as they are now")
    expect tab.is_visible("Reopen from step 2 (Joining)") and market.winners().size == 3
  })
}

test "a designer moves a reopened part's deadline, which is all that its form has" {
  play(() => {
    market = reopened_market()
    tab = market.ann.open_tab(market.address())
    tab.click("Change deadline")
    expect tab.count(css("form input, form textarea, form select")) == 1
    tab.type("Deadline", "2027-03-25")
    tab.click("Save")
    expect tab.texts(css(".facts dd")) == ["C110 copper", "4", "Thu, Mar 25", "2 days", "2"]
  })
}

test "a deadline that's refused and then canceled leaves the part and its form as they were" {
  play(() => {
    market = reopened_market()
    tab = market.ann.open_tab(market.address())
    tab.click("Change deadline")
    tab.type("Deadline", "2027-03-02")
    tab.click("Save")
    expect tab.is_visible("That date has already passed.")
    tab.type("Deadline", "2027-03-25")
    tab.click("Cancel")
    expect tab.texts(css(".facts dd")) == ["C110 copper", "4", "Sat, Mar 20", "2 days", "2"]
    tab.click("Change deadline")
    expect tab.value("Deadline") == "2027-03-20"
  })
}

test "shops are offered only the released steps, and are told why they have to confirm" {
  play(() => {
    market = reopened_market()
    fay = shop("fay").open_tab("/", browser: "fay's")
    expect fay.texts(css(".step-chain .badge")) == ["Joining", "Plating"]
    fay.click("Cold plate")
    expect [1, 2, 3].map(step => fay.is_visible("Quote for step {step}")) == [false, true, true]

    bo = market.bo.open_tab(market.address(), browser: "bo's")
    expect bo.texts(css(".offer .badge, .offer button")) == ["Won"]
    expect market.di.open_tab("/", browser: "di's").texts(css(".to-do small"))
      == ["The part has been reopened since you quoted $550."]
  })
}

test "a new route is shown and awarded with the kept steps in its total" {
  play(() => {
    market = confirmed_market()
    tab = market.ann.open_tab(market.address())
    expect tab.texts(css(".route-start")) == [
      "bo Co has been told to hold the part. It can start the next step from Mar 4, and any other shop from Mar 6. Each total includes the kept steps.",
    ]
    expect tab.texts(css(".route > *")) == ["Thu, Mar 18", "$910", "Cheapest"]
    expect tab.texts(css(".summary h3, .timeline h4"))
      == ["$910 through 3 shops", "2. Joining", "3. Plating"]
    tab.click("Award this route")
    expect tab.texts(css("dialog .number")) == ["$300", "$550", "$60", "$910"]
    tab.click("Award for $910")
    expect tab.is_visible("$910 in all, to finish on Thu, Mar 18.")
  })
}

test "a designer is told who counts as having a part that has been sent" {
  play(() => {
    market = sent_market()
    reopen_with_cy_late(market)
    expect market.ann.open_tab(market.address()).texts(css(".route-start")) == [
      "cy Co counts as having the part, and can start from Mar 9. Any other shop can start from Mar 13, since the part would come back through you. Each total includes the kept steps.",
    ]
  })
}

test "a shop whose part is on its way to a released shop is told that it has no next shop" {
  play(() => {
    market = sent_market()
    market.give_up(market.cy, 1)
    market.reopen_from(1)
    expect market.bo.open_tab(market.address(), browser: "bo's").texts(css(".to > *"))
      == ["No next shop", "The step after yours has been released."]
    expect market.ann.open_tab(market.address()).texts(css(".route-start")) == [
      "cy Co counts as having the part, and can start from Mar 6. Any other shop can start from Mar 10, since the part would come back through you. Each total includes the kept steps.",
    ]
  })
}

test "a kept step that's given up leaves no route, and its shop is told not to send the part" {
  play(() => {
    market = reopened_market()
    market.confirm(market.di, 550)
    market.confirm(market.ed, 60)
    market.give_up(market.bo, 0)
    tab = market.ann.open_tab(market.address())
    expect tab.texts(css(".route, .empty p"))
      == ["A kept step has been given up. Reopen the part further back."]

    bo = market.bo.open_tab(market.address(), browser: "bo's")
    expect bo.texts(css(".to h3, .job button")) == ["Don't send it"]
  })
}

test "a shop is shown its earliest start, and both sides are told of an offer that's too early" {
  play(() => {
    market = reopened_market()
    go_to(6)
    market.confirm(market.ed, 60)
    tab = shop("fay").open_tab(market.address(), browser: "fay's")
    expect tab.texts(css(".hint")) == [
      "The earliest that you could start is Mar 8.",
      "To catch the next step, send it by Mar 13.",
    ]
    type_offer(tab, 2, "400", march(7), march(9))
    tab.click("Send offer")
    too_early = "That offer is on no route, since you couldn't have the part in time."
    expect tab.is_visible(too_early)
    expect market.ann.open_tab(market.address()).texts(css(".empty p"))
      == ["Every offer for Joining needs the part before it could get there."]

    tab.click("Change the $400 offer")
    tab.type("You need it on", "2027-03-08")
    tab.click("Save offer")
    expect not tab.is_visible(too_early)
  })
}
