// How a shop says that it has finished its step, and corrects its tracking number later.
import calls { Seen }
import editing { Draft }
import widgets/toasts
import ../../src/handoffs { Job }
import ../../src/posting { Tracking }
import ./layout { Field }

pub view SendForm(part_id: Text, job: Job) {
  live seen = Seen.of([job.next_shop_id].filter_map(id => id))

  match (job.next, job.outgoing) {
    (:same_shop, some(_)) => {}
    (:same_shop, none) => {
      <button
        class="primary"
        on.click={await Server.handoffs.mark_sent(part_id, job.position, @seen, "")}
      >
        "Mark as done"
      </button>
    }
    (_, some(parcel)) => <TrackingEditor part_id={part_id} job={job} tracking={parcel.tracking}/>
    (_, none) => {
      <form on.submit={await Server.handoffs.mark_sent(part_id, job.position, @seen, form)}>
        <Field label="Carrier and tracking number" name="tracking"/>
        <button class="primary">"Mark as sent"</button>
      </form>
    }
  }
}

view TrackingEditor(part_id: Text, job: Job, tracking: Tracking) {
  var draft = Draft.of(tracking)

  <form
    edits={edit @draft}
    key={job.position}
    on.submit={
      await Server.handoffs.correct_tracking(part_id, job.position, form)
      toasts.show("The tracking number has been saved.", kind: :success)
    }
  >
    <Field label="Carrier and tracking number" value={edit @draft}/>
    <button>"Save tracking"</button>
  </form>
}
