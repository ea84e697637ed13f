// Keeps a shop from marking a step as sent, unwarned, to a shop that it may not have sent it to.
import calls { CallError, Seen }
import ../../share/warnings { next_shop_warning }
import ../../src/handoffs { Job }

// This remembers each step's next shops since the screen opened, or last warned of that step. The
// server refuses to mark it as sent unless that's just the one that it has now.
pub helper next_shop_watch(part_id: Text, jobs: List<Job>) {
  var known = Set<(Size, Text)>()

  task remember {
    restart on jobs

    for job in jobs { add(job) }
  }

  fn add(job: Job) {
    if job.next_shop_id is some(id) { _ = @known.add((job.position, id)) }
  }

  // `job` counts too, since a warning can come before the screen has the shop that it's about.
  pub fn seen(job: Job) -> Seen<List<Text>> {
    add(job)

    // allow(unchecked-edit): a refresh only adds to these.
    Seen.of(@known.keys().filter(it => it.0 == job.position).map(it => it.1))
  }

  // Call this with each refusal, just before it's shown.
  pub fn note_refusal(error: CallError, position: Size) {
    if error.message != next_shop_warning { return }
    latest = await Server.handoffs.jobs(part_id)
    @known.retain(it => it.0 != position)
    for job in latest.filter(it => it.position == position) { add(job) }
  }
}
