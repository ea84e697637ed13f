// Tells a designer which steps are in trouble and why, and lets them reopen the part.
import widgets/toasts
import ../../src/handoffs { Job }
import ../../src/parts { Sheet }
import ../../src/progress { Trouble }
import ../../src/reopening
import ./decision_dialog { DecisionDialog }
import ./words

pub view TroubleAlert(sheet: Sheet, jobs: List<Job>) {
  // This is a copy, so that what the designer confirms can't change under them.
  var releasing: List<Job>? = none

  if jobs.find_where(job => job.trouble is not none) is some(first) {
    <div class="alert danger trouble">
      <div class="stack">
        for job in jobs {
          trouble = job.trouble else continue
          <p>
            <strong>"There's trouble with {words.step(sheet, job.position)}. "</strong>
            {explained(job, trouble)}
          </p>
        }
        <div>
          <button on.click={@releasing = copy jobs[first..]}>
            "Reopen from {words.step(sheet, jobs[first].position)}"
          </button>
        </div>
      </div>
    </div>
  }
  if @releasing is some(released) {
    <ReopenDialog sheet={sheet} released={released} on.close={@releasing = none}/>
  }
}

view ReopenDialog(sheet: Sheet, released: List<Job>, on.close) {
  fn reopen() {
    await Server.reopening.reopen(sheet.id, released.map(job => job.pick))
    toasts.show("The part has been reopened.", kind: :success)
    await on.close()
  }

  <DecisionDialog
    label="Reopen"
    look_again_label="See the steps as they are now"
    on.decide={await reopen()}
    on.close={on.close()}
  >
    <hgroup>
      <h2>"Reopen from {words.step(sheet, released[0].position)}?"</h2>
      <p>
        "These shops are released, and every offer for their steps will need confirming. You'll only be able to change the deadline. It can't be undone."
      </p>
    </hgroup>
    <ul class="list">
      for job in released {
        <li>
          <div>
            "{job.step.process.label} by {job.shop.company}"
            <small>{words.span(job.terms.needs_on, job.terms.sends_on)}</small>
          </div>
          <span class="number">{words.price(job.terms.price)}</span>
        </li>
      }
    </ul>
    view button() { <button class="danger">"Release and reopen"</button> }
  </DecisionDialog>
}

fn explained(job: Job, trouble: Trouble) -> Text {
  shop = job.shop.company
  match trouble {
    :given_up => "{shop} has given it up."
    :shop_disabled => "The account of {shop} has been disabled."
    :late => "{shop} is late, and was due to send it on {words.day(job.due_on)}."
    :arrives_late(date) => "The step before was sent too late. It arrives on {words.day(date)}, and {shop} needs it on {words.day(job.terms.needs_on)}."
  }
}
