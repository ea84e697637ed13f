// A designer's side of an open part: the cheapest route for each finishing date, to award one.
import icons { Icon }
import locale
import time { Date }
import uploads
import ../../src/comparing { Comparison, Gap, Quote, Route, RouteStart }
import ../../src/parts { Sheet }
import ../../src/posting { Step }
import ./award_dialog { AwardDialog }
import ./timeline { Timeline }
import ./words

pub view RoutePicker(sheet: Sheet, comparison: Comparison) {
  var chosen_date: Date? = none

  // This is a copy, so that what the designer confirms can't change under them.
  var confirming: Route? = none

  live routes = comparison.routes
  live kept = comparison.quotes
    .filter(quote => quote.standing is :won)
    .sorted_by(quote => sheet.posting.work.steps.find(quote.step) else 0)
  live cheapest: Route? = @routes.min_by(route => route.total)

  <section>
    <hgroup><h2>"Routes"</h2><p>"The cheapest way to finish on each date."</p></hgroup>
    if comparison.route_start is some(start) {
      <p class="route-start">{when_it_can_start(start)} " Each total includes the kept steps."</p>
    }
    if @cheapest is some(cheapest) {
      chosen = @routes.first_where(route => route.finishes_on == @chosen_date) else cheapest
      <div class="routes">
        for route in @routes {
          <RouteButton
            route={route}
            all={@routes}
            cheapest={cheapest}
            aria-pressed={route.finishes_on == chosen.finishes_on}
            on.click={@chosen_date = route.finishes_on}
          />
        }
      </div>
      <div class="card stack">
        <RouteSummary sheet={sheet} kept={@kept} route={chosen} on.award={@confirming = chosen}/>
        <Timeline
          posting={sheet.posting}
          quotes={comparison.quotes.filter(quote => quote.standing is :valid)}
          route={chosen}
        />
      </div>
    } else {
      <NoRoute sheet={sheet} gap={comparison.gap}/>
    }
  </section>
  if @confirming is some(route) {
    <AwardDialog part_id={sheet.id} kept={@kept} route={route} on.close={@confirming = none}/>
  }
}

fn when_it_can_start(start: RouteStart) -> Text {
  (shop, own, other) = (start.shop, words.day(start.own_start), words.day(start.other_start))
  if start.is_released {
    "{shop} counts as having the part, and can start from {own}. Any other shop can start from {other}, since the part would come back through you."
  } else {
    "{shop} has been told to hold the part. It can start the next step from {own}, and any other shop from {other}."
  }
}

view RouteButton(route: Route, all: [Route], cheapest: Route, ...button) {
  live earlier = all.filter(other => other.finishes_on < route.finishes_on)
  live is_beaten = @earlier.any(other => other.total <= route.total)

  <button class="plain route" class.beaten={@is_beaten} ...>
    <span class="date">{words.weekday_and_day(route.finishes_on)}</span>
    <strong class="total">{words.price(route.total)}</strong>
    if route.finishes_on == cheapest.finishes_on {
      <span class="verdict badge success">"Cheapest"</span>
    } else if @is_beaten {
      <small class="verdict muted">"Later, and no cheaper"</small>
    } else {
      days_saved = time.days_between(route.finishes_on, cheapest.finishes_on)
      <small class="verdict muted">
        "{words.days(days_saved)} sooner, +{words.price(route.total - cheapest.total)}"
      </small>
    }
  </button>
}

view RouteSummary(sheet: Sheet, kept: List<Quote>, route: Route, on.award) {
  live shop_count = Set.of((kept + route.quotes).map(quote => quote.shop_id)).size
  live spare_days = time.days_between(route.finishes_on, sheet.posting.deadline)
  live margin: Text = if @spare_days == 0 { "right on" } else { "{words.days(@spare_days)} before" }

  <div class="row">
    <hgroup class="summary">
      <h3>"{words.price(route.total)} through {@shop_count.with_noun("shop", "shops")}"</h3>
      <p>
        "Finishes {words.day(route.finishes_on)}, {@margin} your deadline."
        if route.finishes_on.plus_days(sheet.posting.shipping_days) is some(arrival) {
          " It should reach you {words.day(arrival)}."
        }
      </p>
    </hgroup>
    // A drawing that's on its way would be refused once the part had been awarded.
    <button class="primary end" disabled={uploads.is_sending(sheet.id)} on.click={on.award()}>
      <Icon name={icons.handshake}/>"Award this route"
    </button>
  </div>
}

view NoRoute(sheet: Sheet, gap: Gap?) {
  <div class="empty">
    <Icon name={icons.unlink}/>
    <h3>"No complete route yet"</h3>
    <p>
      match gap {
        _
          if sheet.stage
            is :overdue => "The deadline has passed. Move it to put the part back on the board."
        some(:no_offers(unconfirmed, unquoted)) => {
          if not unconfirmed.is_empty() {
            "It's waiting for shops to confirm their offers for {names_of(unconfirmed)}. "
          }
          if not unquoted.is_empty() { "It still needs an offer for {names_of(unquoted)}." }
        }
        some(:too_early(step, previous_ends_on)) => {
          "Every offer for {step.process.label} needs the part too early. "
          "The step before it can't end until {words.day(previous_ends_on)}, "
          "and shipping takes {words.days(sheet.posting.shipping_days)}."
        }
        some(
          :out_of_reach(step)
        ) => "Every offer for {step.process.label} needs the part before it could get there."
        some(:stranded) => "A kept step has been given up. Reopen the part further back."
        none => {}
      }
    </p>
  </div>
}

fn names_of(steps: [Step]) -> Text { locale.list(steps.map(step => Text(step.process.label))) }
