// When the board's day ends, and which dates show their year.
import test_tabs { css, open_blank_tab }
import time
import server/scenarios { checkpoint, move_clock, wait }
import ./handoffs
import ./helpers/accounts { designer, shop, sign_in_by_form, signed_in }
import ./helpers/requests { attach, award_of_first, change_part, post_cold_plate, quote }
import ./helpers/samples { cold_plate, cutting, joining, march, plating, terms }
import ./helpers/starts { market_with_a_route }
import ./lists
import ./main { play }
import ./parts
import ./posting { Posting }

fn wait_until(utc: Str) {
  moment = time.parse(utc) else panic("that isn't a time")
  wait(Duration.from_ms(moment.ms() - checkpoint().at))
}

test "a step isn't late until midnight Pacific, and is sent on the Pacific day"
    with scenarios, test_tabs {
  play(() => {
    market = market_with_a_route()
    market.award_first()
    (utc, status, day) = each(("07:59", "Due out Mar 4", 4), ("08:00", "1 day late", 5))
    wait_until("2027-03-05T{utc}:00Z")
    tab = market.bo.open_tab(market.address())
    expect tab.texts(css(".job .status")) == [status]
    tab.click("Mark as sent")
    expect market.ann.send(Server.handoffs.jobs(market.part))[0].outgoing?.sent_on == march(day)
  })
}

test "a route can be awarded until midnight Pacific on the day that it starts" with scenarios {
  play(() => {
    market = market_with_a_route()
    award = market.awarding_first()
    if each(true, false) {
      wait_until("2027-03-03T07:59:00Z")
      market.ann.send(award)
    } else {
      wait_until("2027-03-03T08:00:00Z")
      expect market.compare().quotes.map(it => it.standing) == [:expired, :valid]
      expect market.ann.send(award) fails e
        and e.message == "The offer from bo Co no longer stands. Nothing was awarded."
    }
  })
}

test "a part that's due today can be posted, read and quoted for until midnight Pacific"
    with scenarios {
  play(() => {
    (ann, bo, cy) = (designer("ann"), shop("bo"), shop("cy"))
    wait_until("2027-03-02T07:59:00Z")
    posting = Server.parts.post(Posting { ..cold_plate(), deadline: march(1) })
    part = ann.send(posting)
    attach(ann, part, "base.step")
    _ = quote(bo, part, cutting, terms(100, 1, 1))
    drawing: Text = "/drawings/{part}/{cy.send(Server.parts.sheet(part)).drawings[0].id}"
    expect cy.get(drawing).status() == 200 and cy.send(Server.lists.board()).size == 1

    wait_until("2027-03-02T08:00:00Z")
    expect cy.get(drawing).status() == 404 and cy.send(Server.lists.board()).is_empty()
    passed = "That date has already passed."
    expect ann.send(posting) fails e and e.message == passed
    expect quote(bo, part, cutting, terms(100, 1, 1)) fails e and e.message == passed
  })
}

test "an open screen's year turns at midnight Pacific, wherever it's read"
    with scenarios, test_tabs {
  play(() => {
    part = post_cold_plate(designer("ann"))
    wait_until("2028-01-01T07:59:00Z")
    tab = open_blank_tab()
    tab.set_time_zone(each("UTC", "Asia/Tokyo", "Pacific/Honolulu"))
    tab.visit("/parts/{part}")
    sign_in_by_form(tab, "ann", "a-password")
    expect tab.texts(css(".facts dd"))[2] == "Sat, Mar 20"
    wait_until("2028-01-01T08:00:05Z")
    expect tab.texts(css(".facts dd"))[2] == "Sat, Mar 20, 2027"
  })
}

test "the part form says when a day ends" with scenarios, test_tabs {
  play(() => {
    expect designer("ann")
      .open_tab("/new")
      .has_text(css("form"), "A day ends at midnight Pacific Standard Time (UTC−8), all year.")
  })
}

// What follows each date in March, such as ", 2028".
fn after_each_date(screen: Str) -> List<Text> {
  pieces = screen.split_text("Mar ").list()
  pieces[1..].map(
    piece => Text(piece[piece.bytes.skip(0, ascii_set("0123456789"))..].first_bytes(6))
  )
}

// A deadline may be two years away and the lists go back for good, so a day and a month aren't
// enough to name a date.
test "on every screen, a date that isn't in this year says which year it's in"
    with scenarios, test_tabs {
  play(() => {
    (ann, bo, cy) = (designer("ann"), shop("bo"), shop("cy"))
    (part, year) = (post_cold_plate(ann), each(2027, 2028))
    change_part(ann, part, it => { it.deadline.year = year })
    for (bidder, step, day) in [(copy bo, cutting, 2), (cy, joining, 6), (bo, plating, 10)] {
      var offered = terms(100, day, day + 1)
      (offered.needs_on.year, offered.sends_on.year) = (year, year)
      _ = quote(bidder, part, step, offered)
    }

    if each(false, true) { ann.send(award_of_first(ann, part)) }

    if year == 2027 { wait(320 * 24h) }
    for name in ["ann", "bo"] {
      tab = signed_in(name).open_tab("/parts/{part}", browser: name)
      expect not after_each_date(tab.screen()).is_empty()
      for address in ["/", "/offers", "/parts/{part}"] {
        tab.visit(address)
        expect after_each_date(tab.screen()).filter(it => it != ", {year}") == []
      }
    }
  })
}
