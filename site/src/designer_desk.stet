// A designer's side of a part: its routes while it's open, and every offer under its step.
import ../../src/comparing { Quote }
import ../../src/parts { Sheet }
import ./route_picker { RoutePicker }
import ./sheet_views { StandingBadge, StepHeading }
import ./words

pub view DesignerDesk(sheet: Sheet) {
  live loaded = Server.comparing.compare(sheet.id)

  comparison = @loaded else return

  if sheet.stage is :quoting | :overdue { <RoutePicker sheet={sheet} comparison={comparison}/> }
  <section>
    <h2>"Offers by step"</h2>
    <div class="step-cards">
      for i, step in sheet.posting.work.steps {
        quotes = comparison.quotes.filter(quote => quote.step.id == step.id)
        <article class="card">
          <StepHeading number={i + 1} step={step}/>
          if quotes.is_empty() {
            <p class="muted">"No offers."</p>
          } else {
            <ul class="list">
              for quote in quotes.sorted_by(it => it.terms.price) { <QuoteRow quote={quote}/> }
            </ul>
          }
        </article>
      }
    </div>
  </section>
}

view QuoteRow(quote: Quote) {
  <li>
    <div>
      <span class="shop">{quote.shop}</span>
      <small class="dates">{words.span(quote.terms.needs_on, quote.terms.sends_on)}</small>
      if not quote.terms.note.is_blank() { <small class="prose">"“{quote.terms.note}”"</small> }
    </div>
    if quote.standing is not :valid | :lost | :canceled {
      <StandingBadge standing={quote.standing}/>
    }
    <strong class="number">{words.price(quote.terms.price)}</strong>
  </li>
}
