// Whatever people type has to wrap within its place. These tests measure that in Chromium.
import test_tabs { BrowserTab, css }
import server/scenarios { TestClient }
import ./giving_up
import ./helpers/accounts { joined, shop, signed_in }
import ./helpers/requests { attach, change_part, quote, sending }
import ./helpers/samples { cold_plate, cutting, joining, plating, terms }
import ./main { play }
import ./offers { Terms }
import ./parts
import ./people
import ./profile { Side }
import ./profiles { Details }

with scenarios, test_tabs

// W is the widest letter.
fn word(length: Size) -> Text { "W".repeat(length) }

fn with_long_profile(name: Str, side: Side, company: Str) -> TestClient {
  client = joined(name)
  details = Details { company, address: word(300), phone: word(40), processes: [] }
  client.send(Server.profiles.create(side, details))
  client
}

test "a long title or company stays on the part's screen, and leaves the board's columns in view" {
  play(() => {
    ann = with_long_profile("ann", :designer, word(60))
    var posting = cold_plate()
    posting.work.title = word(80)
    part = ann.send(Server.parts.post(posting))
    tab = each(ann, shop("bo")).open_tab("/parts/{part}")
    for width in [390, 1280] {
      tab.resize(width, 800)
      expect not tab.overflows_horizontally(css("html"))
    }

    tab.visit("/")
    table = tab.bounding_box(css("table"))
    expect table.x + table.width <= 1280.0 and not tab.overflows_horizontally(css(":has(> table)"))
  })
}

// The page, whatever could scroll or clip inside it, and each kind of box that holds text.
const all_that_wraps: Literal = "html, dialog, :has(> table), header, nav, .card, .timeline, .shop, .offer, h1, h2, p, dd, li, td, address"

fn check_fit(tab: BrowserTab) {
  for width in [390, 800, 1280] {
    tab.resize(width, 800)
    expect not tab.overflows_horizontally(css(all_that_wraps))
  }
}

fn check_screens(tab: BrowserTab, addresses: [Text]) {
  for address in addresses {
    tab.visit(address)
    check_fit(tab)
  }
}

test "nothing is wider than its place on any screen, with every text as long as it can be" {
  set_time_limit(5m)
  play(() => {
    ann = with_long_profile(word(60), :designer, word(60))
    (bo, cy) = (with_long_profile("bo", :shop, word(60)), with_long_profile("cy", :shop, word(59)))
    var posting = cold_plate()
    (posting.work.title, posting.work.material, posting.work.notes) =
      (word(80), word(80), word(2_000))
    for edit step in posting.work.steps { step.detail = word(200) }
    part = ann.send(Server.parts.post(posting))
    attach(ann, part, word(200))
    offered = Terms { ..terms(1_000_000, 2, 4), note: word(300) }
    _ = quote(bo, part, plating, offered)
    change_part(ann, part, it => it.work.steps.truncate(2))
    _ = quote(bo, part, cutting, offered)
    _ = quote(cy, part, joining, Terms { ..terms(200, 8, 10), note: word(300) })

    address: Text = "/parts/{part}"
    workshop = bo.open_tab("/", browser: "bo's")
    check_screens(workshop, ["/", "/offers", "/account", address])
    workshop.click("Quote for step 2")
    check_fit(workshop)

    office = ann.open_tab("/")
    check_screens(office, ["/", "{address}/edit", address])
    office.click("Remove {word(200)}")
    check_fit(office)
    office.press("escape")
    office.click("Award this route")
    check_fit(office)
    office.click("Award for $1,000,200")
    bo.send(sending(bo, part, 0, word(100)))
    check_screens(office, [address])
    check_screens(cy.open_tab("/", browser: "cy's"), ["/", address])

    cy.send(Server.giving_up.give_up(part, 1, word(300)))
    check_screens(office, ["/", address])
    office.click("Reopen from step 2 (Joining)")
    check_fit(office)
    office.click("Release and reopen")
    _ = quote(bo, part, joining, Terms { ..terms(200, 12, 12), note: word(300) })
    check_screens(office, ["{address}/edit", address])
    office.click("Award this route")
    check_fit(office)
    office.click("Award for $1,000,200")
    check_screens(cy.open_tab("/", browser: "cy's"), ["/", address])
    check_screens(workshop, [address])
    workshop.click("Give up step 2")
    check_fit(workshop)

    admin = signed_in("admin")
    admin.send(Server.people.invite(word(100), "{word(64)}@example.com", :member))
    check_fit(admin.open_tab("/people", browser: "admin's"))
  })
}
