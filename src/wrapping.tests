// Whatever people type has to wrap within its place. These tests measure that in Chromium.
import test_tabs { css }
import server/scenarios { TestClient }
import ./account { joined }
import ./main { play }
import ./parts { cold_plate }
import ./profile { Side }
import ./profiles { Details, shop }

with scenarios, test_tabs

// W is the widest letter.
fn word(length: Size) -> Text { "W".repeat(length) }

fn with_long_profile(name: Str, side: Side, company: Str) -> TestClient {
  client = joined(name)
  details = Details { company, address: word(300), phone: word(40), processes: [] }
  client.send(Server.profiles.create(side, details))
  client
}

test "a long title or company stays on the part's screen, and leaves the board's columns in view" {
  play(() => {
    ann = with_long_profile("ann", :designer, word(60))
    var posting = cold_plate()
    posting.work.title = word(80)
    part = ann.send(Server.parts.post(posting))
    tab = each(ann, shop("bo")).open_tab("/parts/{part}")
    for width in [390, 1280] {
      tab.resize(width, 800)
      expect not tab.overflows_horizontally(css("html"))
    }

    tab.visit("/")
    table = tab.bounding_box(css("table"))
    expect table.x + table.width <= 1280.0 and not tab.overflows_horizontally(css(":has(table)"))
  })
}
