// A chart of when each shop would have the part, with one route picked out.
import icons { Icon }
import locale
import time { Date }
import ../../src/comparing { Quote, Route }
import ../../src/posting { Posting }
import ./time_scale { Scale }
import ./words

// `quotes` are those that could be awarded, and so include the route's.
pub view Timeline(posting: Posting, quotes: List<Quote>, route: Route) {
  first = quotes.map(quote => quote.terms.needs_on).min() else return
  last = quotes.map(quote => quote.terms.sends_on).max() else return
  scale = Scale.covering(first, last, posting.deadline)
  kept_count = posting.work.steps.size - route.quotes.size

  <div class="timeline" role="group" aria-label="Timeline" tabindex="0">
    <div class="chart">
      <Axis scale={scale} deadline={posting.deadline}/>
      for i, chosen in route.quotes key chosen.step.id {
        is_shipped = route.quotes.get(i + 1) is some(next) and next.shop_id != chosen.shop_id
        rivals = quotes.filter(quote => quote.step.id == chosen.step.id)
        <div class="step">
          <h4>"{kept_count + i + 1}. {chosen.step.process.label}"</h4>
          for quote in rivals.sorted_by(it => (it.terms.needs_on, it.terms.sends_on)) {
            is_chosen = quote.id == chosen.id
            <Lane
              quote={quote}
              scale={scale}
              is_chosen={is_chosen}
              shipping_days={if is_chosen and is_shipped { posting.shipping_days } else { 0 }}
            />
          }
        </div>
      }
    </div>
  </div>
  <p class="legend muted">
    <span><i class="swatch on-route"></i>"This route"</span>
    <span><i class="swatch in-transit"></i>"Shipping"</span>
    <span><i class="swatch"></i>"Other offers"</span>
    if posting.deadline <= scale.last { <span><i class="swatch due"></i>"Deadline"</span> }
  </p>
}

view Axis(scale: Scale, deadline: Date) {
  live ticks = scale.ticks()

  <div class="axis" aria-hidden="true">
    for i, date in @ticks key i {
      <div
        class="tick"
        class.weekend={scale.days_per_tick() == 1 and date.weekday() > 5}
        style.left="{scale.start_of(date)}%"
        style.width="{scale.width(scale.days_per_tick())}%"
      >
        <b>
          if i == 0 or @ticks[i - 1].month != date.month { {locale.date(date, :short_month)} }
        </b>
        <span>"{date.day}"</span>
      </div>
    }
    if deadline <= scale.last {
      <div
        class="deadline"
        style.left="{scale.start_of(deadline)}%"
        style.width="{scale.width(1)}%"
      ></div>
    }
  </div>
}

view Lane(quote: Quote, scale: Scale, is_chosen: Bool, shipping_days: Int) {
  live terms = quote.terms
  live start = scale.start_of(@terms.needs_on)
  live width = scale.width(time.days_between(@terms.needs_on, @terms.sends_on) + 1)
  live dates = words.span(@terms.needs_on, @terms.sends_on)

  <div class="lane" class.chosen={is_chosen}>
    <div class="who">
      <span class="shop">{quote.shop}</span>
      <span class="amount">{words.price(@terms.price)}</span>
      if is_chosen { <span class="sr-only">"On this route"</span> }
    </div>
    <div class="track">
      <div
        class="bar"
        role="img"
        aria-label={@dates}
        data-tip={@dates}
        style.left="{@start}%"
        style.width="{@width}%"
      ></div>
      if shipping_days > 0 {
        <div
          class="truck"
          style.left="{@start + @width}%"
          style.width="{scale.width(shipping_days)}%"
        >
          <Icon name={icons.truck}/>
        </div>
      }
    </div>
  </div>
}
