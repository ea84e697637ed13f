// How a shop says that it has finished its step, and corrects its tracking number later.
import editing { Draft }
import widgets/toasts
import ../../src/handoffs { Job }
import ../../src/posting { Tracking }
import ./layout { Field }
import ./next_shop_watch { next_shop_watch }

pub view SendForm(part_id: Text, job: Job, watch: next_shop_watch) {
  match (job.next, job.outgoing) {
    (:same_shop, some(_)) => {}
    (_, some(parcel)) => <TrackingEditor part_id={part_id} job={job} tracking={parcel.tracking}/>
    (next, none) => {
      // A new award can swap these buttons, so they share the form that shows the warning.
      <form
        on.submit={
          await Server.handoffs.mark_sent(
            part_id,
            job.position,
            watch.seen(job),
            form,
          ) catch error {
            await watch.note_refusal(error, job.position)
            fail error
          }
        }
      >
        if next is :same_shop {
          <input type="hidden" name="tracking" value=""/>
          <button class="primary">"Mark as done"</button>
        } else {
          <Field label="Carrier and tracking number" name="tracking"/>
          <button class="primary">"Mark as sent"</button>
        }
      </form>
    }
  }
}

view TrackingEditor(part_id: Text, job: Job, tracking: Tracking) {
  var draft = Draft.of(tracking)

  <form
    edits={edit @draft}
    key={job.position}
    on.submit={
      await Server.handoffs.correct_tracking(part_id, job.position, form)
      toasts.show("The tracking number has been saved.", kind: :success)
    }
  >
    <Field label="Carrier and tracking number" value={edit @draft}/>
    <button>"Save tracking"</button>
  </form>
}
