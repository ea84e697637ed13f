// One part with its designer and four shops, as starts.tests sets them up.
import calls { ExportCall, Seen }
import server/scenarios { checkpoint, move_clock, TestClient }
import ../comparing { Comparison, Quote }
import ../giving_up
import ../handoffs { Job }
import ../lists
import ../offer { Price }
import ../offers { Terms }
import ../parts
import ../progress { Trouble }
import ../quoting
import ../reopening
import ./requests { award_of_first, requote, sending }
import ./samples { march }

pub data Market {
  part: Text,
  ann: TestClient,
  bo: TestClient,
  cy: TestClient,
  di: TestClient,
  ed: TestClient,
}

// Goes to noon Pacific on that day in March.
pub fn go_to(day: Int) {
  move_clock(Duration.from_ms((march(day).start_of_day() + 20h).ms() - checkpoint().at))
}

pub fn Market.address(self) -> Text { "/parts/{@part}" }

// ## What people are shown

pub fn Market.revision(self) -> Int { @ann.send(Server.parts.sheet(@part)).revision }

pub fn Market.compare(self) -> Comparison { @ann.send(Server.comparing.compare(@part)) }

// No two offers have the same price, so that says which is meant.
pub fn Market.offer_at(self, price: Price) -> Quote {
  copy @compare().quotes.first_where(it => it.terms.price == price) else panic("there's none")
}

pub fn Market.routes(self) -> List<Text> {
  @compare().routes.map(route => {
    "{route.finishes_on.day}: {route.total} by {route.quotes.map(it => it.shop).join(", ")}"
  })
}

// The day of the month on which each shop could start the first released step.
pub fn Market.earliest_starts(self, shops: [TestClient]) -> List<Int> {
  shops.flat_map(client => {
    client.send(Server.quoting.steps(@part)).filter_map(step => step.earliest_start?.day)
  })
}

pub fn Market.jobs(self, client: TestClient) -> List<Job> {
  client.send(Server.handoffs.jobs(@part))
}

pub fn Market.winners(self) -> List<Text> { @jobs(@ann).map(job => job.shop.company) }

// It also checks that the designer's list agrees.
pub fn Market.troubles(self) -> List<Trouble?> {
  found = @jobs(@ann).map(job => job.trouble)
  expect @ann.send(Server.lists.my_parts())[0].is_in_trouble == found.any(it => it is not none)
  found
}

// ## What people do

pub fn Market.change(self, client: TestClient, price: Price, now: Terms) {
  was = @offer_at(price)
  requote(client, @part, was.id, was.terms, now)
}

pub fn Market.confirm(self, client: TestClient, price: Price) {
  @change(client, price, @offer_at(price).terms)
}

pub fn Market.withdraw(self, client: TestClient, price: Price) {
  was = @offer_at(price)
  client.send(Server.offers.withdraw(@part, was.id, Seen.of(was.terms)))
}

pub fn Market.awarding_first(self) -> ExportCall<()> { award_of_first(@ann, @part) }

pub fn Market.award_first(self) { @ann.send(@awarding_first()) }

pub fn Market.mark_sent(self, client: TestClient, position: Size) {
  client.send(sending(@ann, @part, position, "parcel {position}"))
}

pub fn Market.give_up(self, client: TestClient, position: Size) {
  client.send(Server.giving_up.give_up(@part, position, "Furnace is down"))
}

// What the designer's screen would send, to reopen the part from that step.
pub fn Market.reopening_from(self, position: Size) -> ExportCall<()> {
  Server.reopening.reopen(@part, @jobs(@ann)[position..].map(job => job.pick))
}

pub fn Market.reopen_from(self, position: Size) { @ann.send(@reopening_from(position)) }
