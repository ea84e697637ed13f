// The dates that would connect an offer with the steps on either side.
import icons { Icon }
import locale
import time { Date }
import ../../src/quoting { StepToQuote }
import ./words

pub view DateHints(entry: StepToQuote) {
  if entry.earliest_start is some(day) {
    <p class="hint">
      <Icon name={icons.log_in}/>"The earliest that you could start is {words.day(day)}."
    </p>
  }
  if not entry.arrivals.is_empty() {
    <p class="hint">
      <Icon name={icons.log_in}/>"The step before could get it to you on {either(entry.arrivals)}."
    </p>
  }
  if not entry.departures.is_empty() {
    <p class="hint">
      <Icon name={icons.log_out}/>"To catch the next step, send it by {either(entry.departures)}."
    </p>
  }
}

fn either(dates: [Date]) -> Text { locale.list(dates.map(words.day), :disjunction) }
