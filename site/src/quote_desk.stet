// A shop's side of a part: a card for each step, with its own offers.
import calls
import icons { Icon }
import widgets/dialog
import ../../share/limits { max_offers_per_part, max_offers_per_step }
import ../../src/offers
import ../../src/parts { Sheet }
import ../../src/quoting { OwnOffer, StepToQuote }
import ./date_hints { DateHints }
import ./offer_forms { NewOfferDialog, OfferEditor }
import ./revision_watch { revision_watch }
import ./sheet_views { StandingBadge, StepHeading }
import ./words

pub view QuoteDesk(sheet: Sheet) {
  live steps = Server.quoting.steps(sheet.id)

  // A shop reads the part long before it opens a form, so this lasts as long as the screen does.
  live watch = revision_watch(sheet)

  <section>
    <hgroup>
      <h2>"Your offers"</h2>
      <p>"Only the designer sees your prices. Each offer is for one step, and may win alone."</p>
    </hgroup>
    <div class="step-cards">
      for entry in @steps else [] key entry.step.id {
        <StepCard sheet={sheet} watch={@watch} entry={entry}/>
      }
    </div>
    if awaits_award(sheet) { <RemovedSteps sheet={sheet}/> }
  </section>
}

fn awaits_award(sheet: Sheet) -> Bool { sheet.stage is :quoting | :designer_disabled | :overdue }

view RemovedSteps(sheet: Sheet) {
  live loaded = Server.quoting.offers_for_removed_steps(sheet.id)

  left_over = @loaded else return

  if left_over.is_empty() { return }
  <div class="card stack removed">
    <hgroup>
      <h3>"For removed steps"</h3>
      <p>
        "These can't win, but they count toward your {max_offers_per_part} offers for this part."
      </p>
    </hgroup>
    <div class="offers">
      for offer in left_over { <OfferCard sheet={sheet} offer={offer}/> }
    </div>
  </div>
}

view StepCard(sheet: Sheet, watch: revision_watch, entry: StepToQuote) {
  var is_quoting = false
  live is_kept = entry.number <= sheet.kept_count
  live takes_offers = sheet.stage is :quoting and not @is_kept

  <article class="card">
    <StepHeading number={entry.number} step={entry.step}/>
    if @is_kept and awaits_award(sheet) { <p class="muted">"This step is still awarded."</p> }
    if @takes_offers { <DateHints entry={entry}/> }
    for offer in entry.offers {
      <StepOffer sheet={sheet} watch={watch} entry={entry} offer={offer}/>
    }
    if @takes_offers and entry.offers.size < max_offers_per_step {
      <button aria-label="Quote for step {entry.number}" on.click={@is_quoting = true}>
        <Icon name={icons.plus}/>
        if entry.offers.is_empty() { "Quote for this step" } else { "Add another option" }
      </button>
    }
    if @is_quoting {
      <NewOfferDialog sheet={sheet} watch={watch} entry={entry} on.close={@is_quoting = false}/>
    }
  </article>
}

view StepOffer(sheet: Sheet, watch: revision_watch, entry: StepToQuote, offer: OwnOffer) {
  var is_editing = false

  <OfferCard sheet={sheet} offer={offer}>
    verb = if offer.standing is :outdated { "Confirm" } else { "Change" }
    if sheet.stage is :quoting {
      <button
        class="small"
        aria-label="{verb} the {words.price(offer.terms.price)} offer"
        on.click={@is_editing = true}
      >
        {verb}
      </button>
    }
  </OfferCard>
  if offer.standing is :valid and entry.earliest_start is some(day) and offer.terms.needs_on < day {
    <p class="alert warning">
      "That offer is on no route, since you couldn't have the part in time."
    </p>
  }
  if @is_editing {
    <OfferEditor
      sheet={sheet}
      watch={watch}
      entry={entry}
      offer={offer}
      on.close={@is_editing = false}
    />
  }
}

// `children` are any buttons that go before Withdraw.
view OfferCard(sheet: Sheet, offer: OwnOffer, children: view() = view() {}) {
  live decision = calls.deciding_on(offer.terms)
  live price = words.price(offer.terms.price)

  <div class="offer">
    <div class="row">
      <strong class="price">{@price}</strong>
      <span class="end"><StandingBadge standing={offer.standing}/></span>
    </div>
    <p class="dates">{words.span(offer.terms.needs_on, offer.terms.sends_on)}</p>
    if not offer.terms.note.is_blank() { <p class="prose muted">{offer.terms.note}</p> }
    if awaits_award(sheet) and offer.standing is not :won | :lost {
      <div class="row">
        children()
        <button
          class="small ghost"
          aria-label="Withdraw the {@price} offer"
          on.click={
            if await dialog.confirm(
              "Withdraw your {@price} offer?",
              accept: "Withdraw it",
              is_destructive: true,
            ) {
              await Server.offers.withdraw(sheet.id, offer.id, @decision.seen)
            }
          }
        >
          "Withdraw"
        </button>
      </div>
    }
  </div>
}
