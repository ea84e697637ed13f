// These read each list back from the page. helpers/starts.tests has the figures.
import test_tabs { css }
import server/scenarios { wait }
import ./helpers/accounts { designer, joined, shop }
import ./helpers/requests { cancel_part, change_part, post_cold_plate, quote }
import ./helpers/samples { plating, terms }
import ./helpers/starts { open_market, rush_awarded }
import ./main { play }

with scenarios, test_tabs

const all_but_steps: Literal = "tbody td:not(:nth-child(2))"

test "a designer's list has the cheapest route of an open part, newest part first" {
  play(() => {
    market = open_market()
    _ = post_cold_plate(market.ann)
    _ = post_cold_plate(designer("al"))
    expect market.ann.open_tab("/").texts(css(all_but_steps)) == [
      "Cold plate", "Open for offers", "Mar 20", "0", "No route",
      "Cold plate", "Open for offers", "Mar 20", "7", "$710 by Mar 18",
    ]
  })
}

test "a designer's list has the awarded route, even if another was cheaper" {
  play(() => {
    expect rush_awarded().ann.open_tab("/").texts(css(all_but_steps))
      == ["Cold plate", "Awarded", "Mar 20", "7", "$880.25 by Mar 12"]
  })
}

test "the board has the parts that are still open, and can be narrowed to a shop's work" {
  play(() => {
    (ann, bo) = (designer("ann"), shop("bo", [:plating]))
    ids = List.filled_by(4, _ => post_cold_plate(ann))
    for bidder in [copy bo, shop("cy")] { _ = quote(bidder, ids[0], plating, terms(1, 5, 6)) }
    change_part(ann, ids[1], it => {
      (it.work.title, it.deadline.day) = ("Due today", 3)
      it.work.steps.truncate(2)
    })

    change_part(ann, ids[2], it => { it.deadline.day = 2 })
    cancel_part(ann, ids[3])
    wait(48h)

    tab = bo.open_tab("/")
    expect tab.texts(css(".row-link")) == ["Due today", "Cold plate"]
    tab.click("Only work that we do")
    expect tab.texts(css("tbody td:nth-child(n+3)")) == ["C110 copper", "4", "Mar 20", "1"]
    for other in [ann, joined("di")] { expect other.send(Server.lists.board()).is_empty() }
  })
}

test "a shop sees how its offers did, and is reminded of a job until it has sent it" {
  play(() => {
    market = rush_awarded()
    tab = market.bo.open_tab("/offers")
    expect tab.texts(css("tbody td:nth-child(n+2)")) == [
      "Cutting", "Mar 2 – Mar 4", "Won", "$300", "Cutting", "Mar 2 – Mar 8", "Not chosen", "$100",
    ]

    tab.click("Board")
    expect tab.texts(css(".to-do div > *"))
      == ["Cutting for Cold plate", "Send it on by Thu, Mar 4."]
    market.mark_sent(market.bo, 0)
    wait(5s)
    expect not tab.is_visible("Waiting on you")
  })
}

test "a later shop is still reminded of its job once the first has sent the part" {
  play(() => {
    market = rush_awarded()
    market.mark_sent(market.bo, 0)
    expect market.cy.open_tab("/").texts(css(".to-do div > *"))
      == ["Joining for Cold plate", "Send it on by Mon, Mar 8."]
  })
}

test "a shop is asked to confirm an offer after a revision, until the part is canceled" {
  play(() => {
    market = open_market()
    change_part(market.ann, market.part, it => { it.work.quantity = 5 })
    tab = market.di.open_tab("/")
    expect tab.texts(css(".to-do div > *")) == [
      "Joining for Cold plate",
      "The work has changed or the shipping time has been shortened since you quoted $550.",
    ]
    cancel_part(market.ann, market.part)
    wait(5s)
    expect not tab.is_visible("Waiting on you")
    tab.click("Offers")
    expect tab.texts(css("tbody .badge")) == ["Part canceled"]
  })
}

test "each empty list says so" {
  play(() => {
    expect designer("ann").open_tab("/").is_visible("Nothing posted yet")
    tab = shop("bo").open_tab("/", browser: "bo's")
    expect tab.is_visible("There's nothing to quote for right now.")
    tab.click("Offers")
    expect tab.is_visible("Open a part on the board to make your first offer.")
  })
}

test "a shop isn't asked to confirm an offer once the part's deadline has passed" {
  play(() => {
    market = open_market()
    change_part(market.ann, market.part, it => { (it.work.quantity, it.deadline.day) = (5, 2) })
    wait(48h)
    tab = market.di.open_tab("/")
    expect not tab.is_visible("Waiting on you")
    tab.visit(market.address())
    expect tab.texts(css(".offer .badge, .offer button")) == ["After the deadline", "Withdraw"]
  })
}
