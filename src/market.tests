// A part with offers from four shops, which many scenes start from. Shipping takes two days.
//
//   Cutting   bo $300 Mar 2-4     bo $100 Mar 2-8
//   Joining   cy $500 Mar 6-8     di $550 Mar 10-13
//   Plating   ed $80.25 Mar 10-12 ed $60 Mar 15-18     cy $10 Mar 7-9
//
// So the rush route ends on the 12th for $880.25, and the slow one on the 18th for $710. Cy's
// plating starts before any joining ends.
import calls { ExportCall, Seen }
import server/scenarios { checkpoint, move_clock, TestClient, wait }
import ./comparing { Comparison, Quote }
import ./giving_up
import ./handoffs { Job }
import ./helpers/accounts { designer, shop }
import ./helpers/requests { award_of, post_cold_plate, quote, requote, sending }
import ./helpers/samples { cold_plate, cutting, joining, march, plating, terms }
import ./offer { Price }
import ./offers { Terms }
import ./parts
import ./reopening

pub data Market {
  part: Text,
  ann: TestClient,
  bo: TestClient,
  cy: TestClient,
  di: TestClient,
  ed: TestClient,
}

pub fn open_market() -> Market {
  (ann, bo, cy, di, ed) = (designer("ann"), shop("bo"), shop("cy"), shop("di"), shop("ed"))
  part = post_cold_plate(ann)
  _ = quote(bo, part, cutting, terms(300, 2, 4))
  _ = quote(bo, part, cutting, terms(100, 2, 8))
  _ = quote(cy, part, joining, terms(500, 6, 8))
  _ = quote(di, part, joining, terms(550, 10, 13))
  _ = quote(ed, part, plating, terms(80.25, 10, 12))
  _ = quote(ed, part, plating, terms(60, 15, 18))
  _ = quote(cy, part, plating, terms(10, 7, 9))
  Market { part, ann, bo, cy, di, ed }
}

// A smaller start, at noon Pacific. The part is only cut and joined, and its one offer is Bo's, to
// cut it for $100 on March 2-4.
pub fn open_small_market() -> Market {
  wait(11h)
  (ann, bo, cy, di, ed) = (designer("ann"), shop("bo"), shop("cy"), shop("di"), shop("ed"))
  var posting = cold_plate()
  posting.work.steps.truncate(2)
  part = ann.send(Server.parts.post(posting))
  _ = quote(bo, part, cutting, terms(100, 2, 4))
  Market { part, ann, bo, cy, di, ed }
}

// Where re-routing starts from. Ann has awarded the first column, for $880.
//
//   Cutting   bo $300 Mar 2-4
//   Joining   cy $500 Mar 6-8     di $550 Mar 10-13
//   Plating   ed $80 Mar 10-12    ed $60 Mar 15-18
pub fn awarded_market() -> Market {
  (ann, bo, cy, di, ed) = (designer("ann"), shop("bo"), shop("cy"), shop("di"), shop("ed"))
  part = post_cold_plate(ann)
  _ = quote(bo, part, cutting, terms(300, 2, 4))
  _ = quote(cy, part, joining, terms(500, 6, 8))
  _ = quote(di, part, joining, terms(550, 10, 13))
  _ = quote(ed, part, plating, terms(80, 10, 12))
  _ = quote(ed, part, plating, terms(60, 15, 18))
  market = Market { part, ann, bo, cy, di, ed }
  ann.send(award_of(part, market.compare().routes[0]))
  market
}

// Goes to noon Pacific on that day in March.
pub fn go_to(day: Int) {
  move_clock(Duration.from_ms((march(day).start_of_day() + 20h).ms() - checkpoint().at))
}

pub fn Market.jobs(self, client: TestClient) -> List<Job> {
  client.send(Server.handoffs.jobs(@part))
}

pub fn Market.mark_sent(self, client: TestClient, position: Size) {
  client.send(sending(@ann, @part, position, "parcel {position}"))
}

pub fn Market.give_up(self, client: TestClient, position: Size) {
  client.send(Server.giving_up.give_up(@part, position, "Furnace is down"))
}

// What the designer's screen would send, to reopen the part from that step.
pub fn Market.reopening_from(self, position: Size) -> ExportCall<()> {
  Server.reopening.reopen(@part, @jobs(@ann)[position..].map(job => job.pick))
}

pub fn Market.reopen_from(self, position: Size) { @ann.send(@reopening_from(position)) }

// On March 3, Cy has given up joining, and Ann has reopened the part from there.
pub fn reopened_market() -> Market {
  market = awarded_market()
  go_to(3)
  market.give_up(market.cy, 1)
  market.reopen_from(1)
  market
}

// No two offers have the same price, so that says which is meant.
pub fn Market.offer_at(self, price: Price) -> Quote {
  copy @compare().quotes.first_where(it => it.terms.price == price) else panic("there's none")
}

pub fn Market.change(self, client: TestClient, price: Price, now: Terms) {
  was = @offer_at(price)
  requote(client, @part, was.id, was.terms, now)
}

pub fn Market.confirm(self, client: TestClient, price: Price) {
  @change(client, price, @offer_at(price).terms)
}

pub fn Market.withdraw(self, client: TestClient, price: Price) {
  was = @offer_at(price)
  client.send(Server.offers.withdraw(@part, was.id, Seen.of(was.terms)))
}

pub fn Market.compare(self) -> Comparison { @ann.send(Server.comparing.compare(@part)) }

pub fn Market.address(self) -> Text { "/parts/{@part}" }

pub fn Market.revision(self) -> Int { @ann.send(Server.parts.sheet(@part)).revision }
