// A deadline may be two years away and the lists go back for good, so a day and a month aren't
// enough to name a date.
import test_tabs
import server/scenarios { wait }
import ./account { signed_in }
import ./awards { award_of }
import ./comparing
import ./main { play }
import ./offers { quote, terms }
import ./parts { change_part, cutting, joining, plating, post_cold_plate }
import ./profiles { designer, shop }

// What follows each date in March, such as ", 2028".
fn after_each_date(screen: Str) -> List<Text> {
  pieces = screen.split_text("Mar ").list()
  pieces[1..].map(
    piece => Text(piece[piece.bytes.skip(0, ascii_set("0123456789"))..].first_bytes(6))
  )
}

test "on every screen, a date that isn't in this year says which year it's in"
    with scenarios, test_tabs {
  play(() => {
    (ann, bo, cy) = (designer("ann"), shop("bo"), shop("cy"))
    (part, year) = (post_cold_plate(ann), each(2027, 2028))
    change_part(ann, part, it => { it.deadline.year = year })
    for (bidder, step, day) in [(copy bo, cutting, 2), (cy, joining, 6), (bo, plating, 10)] {
      var offered = terms(100, day, day + 1)
      (offered.needs_on.year, offered.sends_on.year) = (year, year)
      _ = quote(bidder, part, step, offered)
    }

    if each(false, true) {
      ann.send(award_of(part, ann.send(Server.comparing.compare(part)).routes[0]))
    }

    if year == 2027 { wait(320 * 24h) }
    for name in ["ann", "bo"] {
      tab = signed_in(name).open_tab("/parts/{part}", browser: name)
      expect not after_each_date(tab.screen()).is_empty()
      for address in ["/", "/offers", "/parts/{part}"] {
        tab.visit(address)
        expect after_each_date(tab.screen()).filter(it => it != ", {year}") == []
      }
    }
  })
}
