// The last look at a route before it's awarded.
import widgets/toasts
import ../../src/awards
import ../../src/comparing { Quote, Route }
import ../../src/posting { Pick }
import ./decision_dialog { DecisionDialog }
import ./words

pub view AwardDialog(part_id: Text, kept: List<Quote>, route: Route, on.close) {
  live picks = route.quotes.map(quote => Pick { offer_id: quote.id, revision: quote.revision })

  fn award() {
    await Server.awards.award(part_id, @picks)
    toasts.show("The route has been awarded.", kind: :success)
  }

  <DecisionDialog
    label="Award"
    look_again_label="See the routes as they are now"
    on.decide={await award()}
    on.close={on.close()}
  >
    <hgroup>
      <h2>"Award this route?"</h2>
      <p>
        "These offers are accepted together, and all others are declined. It's final, unless a step gets into trouble."
      </p>
    </hgroup>
    <ul class="list">
      for quote in kept {
        <li>
          <div>"{quote.step.process.label} by {quote.shop}" <small>"Already awarded"</small></div>
          <span class="number">{words.price(quote.terms.price)}</span>
        </li>
      }
      for quote in route.quotes {
        <li>
          <div>
            "{quote.step.process.label} by {quote.shop}"
            <small>{words.span(quote.terms.needs_on, quote.terms.sends_on)}</small>
            if not quote.terms.note.is_blank() {
              <small class="prose">"“{quote.terms.note}”"</small>
            }
          </div>
          <span class="number">{words.price(quote.terms.price)}</span>
        </li>
      }
      <li>
        <div><strong>"Total"</strong></div>
        <strong class="number">{words.price(route.total)}</strong>
      </li>
    </ul>
    view button() {
      <button class="primary">"Award for {words.price(route.total)}"</button>
    }
  </DecisionDialog>
}
