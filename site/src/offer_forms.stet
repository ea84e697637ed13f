// The dialogs in which a shop makes an offer and changes one.
import editing { Draft }
import widgets/dialog
import ../../src/offers { Terms }
import ../../src/parts { Sheet }
import ../../src/quoting { OwnOffer, StepToQuote }
import ./date_hints { DateHints }
import ./layout { Field }
import ./revision_watch { revision_watch }
import ./words

pub view NewOfferDialog(sheet: Sheet, watch: revision_watch, entry: StepToQuote, on.close) {
  var draft = Draft<Terms>.blank()

  <OfferDialog
    label="New offer"
    save_label="Send offer"
    on.close={on.close()}
    edits={edit @draft}
    key={entry.step.id}
    on.submit={
      _ = await Server.offers.make(sheet.id, entry.step.id, watch.seen, form) catch error {
        await watch.show_refusal(error)
      }
      on.close()
    }
  >
    <TermsFields sheet={sheet} entry={entry} terms={edit @draft}/>
  </OfferDialog>
}

pub view OfferEditor(
  sheet: Sheet,
  watch: revision_watch,
  entry: StepToQuote,
  offer: OwnOffer,
  on.close,
) {
  var draft = Draft.of(offer.terms)
  live is_outdated = offer.standing is :outdated

  <OfferDialog
    label="Your offer"
    save_label={if @is_outdated { "Confirm for revision {sheet.revision}" } else { "Save offer" }}
    on.close={on.close()}
    edits={edit @draft}
    key={offer.id}
    on.submit={
      await Server.offers.revise(sheet.id, offer.id, watch.seen, form) catch error {
        await watch.show_refusal(error)
      }
      on.close()
    }
  >
    <TermsFields sheet={sheet} entry={entry} terms={edit @draft}/>
  </OfferDialog>
}

// The dialog around an offer's fields. Its caller has the draft, since only that view can send it.
view OfferDialog(label: Str, save_label: Str, children: view(), on.close, ...form) {
  <dialog.Dialog aria-label={label} on.close={on.close()}>
    <form ...>
      children()
      <footer>
        <button type="button" on.click={on.close()}>"Cancel"</button>
        <button class="primary">{save_label}</button>
      </footer>
    </form>
  </dialog.Dialog>
}

view TermsFields(sheet: Sheet, entry: StepToQuote, edit terms: Draft<Terms>) {
  live work = sheet.posting.work

  <hgroup>
    <h2>"{entry.step.process.label} for {@work.title}"</h2>
    <p>
      "{@work.quantity.with_commas()} in {@work.material}, due {words.day(sheet.posting.deadline)}"
    </p>
  </hgroup>
  <Field
    label="Price in dollars"
    hint="For the whole batch, including sending it on."
    inputmode="decimal"
    value={edit @terms.price}
    required
    autofocus
  />
  <div class="field-row">
    <Field label="You need it on" type="date" value={edit @terms.needs_on} required/>
    <Field label="You send it on" type="date" value={edit @terms.sends_on} required/>
  </div>
  <DateHints entry={entry}/>
  <div><label>"Note for the designer" <textarea value={edit @terms.note}></textarea></label></div>
}
