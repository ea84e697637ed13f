// A part with offers from four shops, which many scenes start from. Shipping takes two days.
//
//   Cutting   bo $300 Mar 2-4     bo $100 Mar 2-8
//   Joining   cy $500 Mar 6-8     di $550 Mar 10-13
//   Plating   ed $80.25 Mar 10-12 ed $60 Mar 15-18     cy $10 Mar 7-9
//
// So the rush route ends on the 12th for $880.25, and the slow one on the 18th for $710. Cy's
// plating starts before any joining ends.
import server/scenarios { TestClient }
import ./comparing { Comparison }
import ./offers { quote, terms }
import ./parts { cutting, joining, plating, post_cold_plate }
import ./profiles { designer, shop }

pub data Market {
  part: Text,
  ann: TestClient,
  bo: TestClient,
  cy: TestClient,
  di: TestClient,
  ed: TestClient,
}

pub fn open_market() -> Market {
  (ann, bo, cy, di, ed) = (designer("ann"), shop("bo"), shop("cy"), shop("di"), shop("ed"))
  part = post_cold_plate(ann)
  _ = quote(bo, part, cutting, terms(300, 2, 4))
  _ = quote(bo, part, cutting, terms(100, 2, 8))
  _ = quote(cy, part, joining, terms(500, 6, 8))
  _ = quote(di, part, joining, terms(550, 10, 13))
  _ = quote(ed, part, plating, terms(80.25, 10, 12))
  _ = quote(ed, part, plating, terms(60, 15, 18))
  _ = quote(cy, part, plating, terms(10, 7, 9))
  Market { part, ann, bo, cy, di, ed }
}

pub fn Market.compare(self) -> Comparison { @ann.send(Server.comparing.compare(@part)) }

pub fn Market.address(self) -> Text { "/parts/{@part}" }
