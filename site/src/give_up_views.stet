// How a shop gives up a step, and the reasons that it and the designer can read afterward.
import widgets/dialog
import ../../src/giving_up
import ../../src/handoffs { Job }
import ../../src/parts { Sheet }
import ./words

pub view GiveUpButton(part_id: Text, job: Job) {
  var is_asking = false

  <button class="small" aria-label="Give up step {job.position + 1}" on.click={@is_asking = true}>
    "Give up this step"
  </button>
  if @is_asking {
    <dialog.Dialog aria-label="Give up" on.close={@is_asking = false}>
      <form on.submit={await Server.giving_up.give_up(part_id, job.position, form)}>
        <hgroup>
          <h2>"Give up {job.step.process.label}?"</h2>
          <p>"You can't take this back, or send the step afterward."</p>
        </hgroup>
        <div>
          <label>"Reason" <textarea name="reason" autofocus></textarea></label>
          <small class="muted">"Up to 300 characters. Only you and the designer see it."</small>
        </div>
        <footer>
          <button type="button" on.click={@is_asking = false}>"Keep it"</button>
          <button class="danger">"Give it up"</button>
        </footer>
      </form>
    </dialog.Dialog>
  }
}

pub view Reasons(sheet: Sheet) {
  live loaded = Server.giving_up.reasons(sheet.id)

  all = @loaded else return

  if all.is_empty() { return }
  <ul class="list reasons" aria-label="Steps given up">
    for i, given in all.sorted_by(it => (it.given_up_on, it.position)) key i {
      <li>
        <div>
          <span>
            "{given.shop} gave up {words.step(sheet, given.position)} on {words.day(given.given_up_on)}."
          </span>
          if not given.reason.is_blank() { <small class="prose">"“{given.reason}”"</small> }
        </div>
      </li>
    }
  </ul>
}
