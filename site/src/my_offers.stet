// All of a shop's offers, and those that are waiting on it.
import extra/data_table { column, DataTable }
import ../../src/lists { ListedOffer }
import ./layout { Shell }
import ./sheet_views { PartLink, StandingBadge }
import ./words

view OffersScreen() at "/offers" in Shell {
  live offers = await Server.lists.my_offers()
  live columns = [
    column("title", "Part", cell_class: "wrap", also_shows: ["designer"]),
    column("process", "Step", also_shows: ["process_label"]),
    column("needs_on", "Dates"),
    column("standing", "Status", searchable: false),
    column("price", "Price"),
  ]
  live table = data_table.table(@offers, offer => offer.id, @columns)

  <title>"Your offers"</title>
  <header><hgroup><h1>"Your offers"</h1><p>"No other shop sees these prices."</p></hgroup></header>
  <DataTable
    table={@table}
    label="Your offers"
    empty="Open a part on the board to make your first offer."
    cell={OfferCell}
  />
}

view OfferCell(offer: ListedOffer, field: Text) {
  match field {
    "title" => <PartLink id={offer.part_id} title={offer.title} designer={offer.designer}/>
    "process" => "{step_of(offer)}"
    "needs_on" => "{words.span(offer.needs_on, offer.sends_on)}"
    "standing" => <StandingBadge standing={offer.standing}/>
    else => "{words.price(offer.price)}"
  }
}

fn step_of(offer: ListedOffer) -> Text { offer.process?.label else "–" }

// The steps that a shop has won and not yet sent on, and the offers that it has to confirm.
pub view ToDo() {
  live offers = Server.lists.my_offers()
  live waiting = (@offers else []).filter(offer => {
    offer.standing is :won | :outdated and offer.progress is not some(:sent | :given_up)
  })

  if @waiting.is_empty() { return }
  <div class="card stack">
    <h2>"Waiting on you"</h2>
    <ul class="list to-do">
      for offer in @waiting.sorted_by(it => it.due_on else it.sends_on) key offer.id {
        <li>
          <div>
            <a href="/parts/{offer.part_id}">"{step_of(offer)} for {offer.title}"</a>
            <small>
              if offer.progress == :held {
                {words.hold_for_award}
              } else if offer.due_on is some(day) {
                "Send it on by {words.weekday_and_day(day)}."
              } else if offer.was_reopened {
                "The part has been reopened since you quoted {words.price(offer.price)}."
              } else {
                "The work has changed or the shipping time has been shortened since you quoted {words.price(offer.price)}."
              }
            </small>
          </div>
          <StandingBadge standing={offer.standing}/>
        </li>
      }
    </ul>
  </div>
}
