// Follows the example in README.md, press by press.
import test_tabs { BrowserTab, css, open_tab }
import time { Date }
import server/scenarios { move_clock }
import ./helpers/accounts { join_by_form, sign_in_by_form }
import ./helpers/forms { type_offer }
import ./main { play }

with scenarios, test_tabs

fn set_up(tab: BrowserTab, name: Str, side: Str, company: Str) {
  join_by_form(tab, name)
  tab.click(side)
  tab.type("Company", company)
  tab.type("Shipping address", "1 {name} Street")
  tab.click(css("form .primary"))
}

// Each offer has its step's number, its price, and the days on which it needs and sends the part.
fn quote_as(tab: BrowserTab, name: Str, company: Str, month: Date, offers: [(Int, Int, Int, Int)]) {
  tab.click("Sign out")
  set_up(tab, name, "I run a shop", company)
  tab.click("Cold plate")
  for (step, price, needs_on, sends_on) in offers {
    type_offer(
      tab,
      step,
      "{price}",
      Date { ..month, day: needs_on },
      Date { ..month, day: sends_on },
    )
    tab.click("Send offer")
  }
}

fn switch_to(tab: BrowserTab, name: Str) {
  tab.click("Sign out")
  sign_in_by_form(tab, name, "a-password")
}

test "the example runs as shown, on the first or last day of a month or a year" {
  play(() => {
    (days_from_march_1, month, fourth) = each(
      (0, Date { year: 2027, month: 4, day: 1 }, "Apr 4"),
      (30, Date { year: 2027, month: 4, day: 1 }, "Apr 4"),
      (305, Date { year: 2028, month: 1, day: 1 }, "Jan 4, 2028"),
    )

    move_clock(24h * days_from_march_1)
    tab = open_tab("/")
    set_up(tab, "ann", "I design parts", "Ann Labs")
    tab.click("Post a part")
    tab.type("Part name", "Cold plate")
    tab.type("Material", "Copper")
    tab.type("Deadline", "{Date { ..month, day: 20 }}")
    tab.click("Post to the board")

    quote_as(tab, "bo", "Bo Metals", month, [(1, 300, 2, 4), (3, 80, 10, 12), (3, 60, 15, 18)])
    quote_as(tab, "cy", "Cy Brazing", month, [(2, 500, 6, 8), (2, 400, 10, 13)])

    switch_to(tab, "ann")
    tab.click("Cold plate")
    expect tab.texts(css(".route .total, .route .verdict"))
      == ["$880", "6 days sooner, +$120", "$760", "Cheapest"]
    expect tab.texts(css(".route .date")).map(it => it.words().list()[2].first_bytes(2))
      == ["12", "18"]
    tab.click("Award this route")
    tab.click("Award for $760")
    expect tab.is_visible("Awarded")
    expect tab.is_visible("At Bo Metals for step 1 (Cutting), due out {fourth}.")

    switch_to(tab, "bo")
    tab.click("Cutting for Cold plate")
    expect tab.texts(css(".to h3, .to strong, .to .prose"))[..3]
      == ["Send it to", "Cy Brazing", "1 cy Street"]
    expect tab.is_visible("Mark as sent")
  })
}
