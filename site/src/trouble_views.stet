// Tells a designer which steps are in trouble, and why.
import ../../src/handoffs { Job }
import ../../src/parts { Sheet }
import ../../src/progress { Trouble }
import ./words

pub view TroubleAlert(sheet: Sheet, jobs: List<Job>) {
  if jobs.all(job => job.trouble is none) { return }
  <div class="alert danger trouble">
    <div class="stack">
      for job in jobs {
        trouble = job.trouble else continue
        <p>
          <strong>"There's trouble with {words.step(sheet, job.position)}. "</strong>
          {explained(job, trouble)}
        </p>
      }
    </div>
  </div>
}

fn explained(job: Job, trouble: Trouble) -> Text {
  shop = job.shop.company
  match trouble {
    :given_up => "{shop} has given it up."
    :shop_disabled => "The account of {shop} has been disabled."
    :late => "{shop} is late, and was due to send it on {words.day(job.terms.sends_on)}."
    :arrives_late(date) => "The step before was sent too late. It arrives on {words.day(date)}, and {shop} needs it on {words.day(job.terms.needs_on)}."
  }
}
