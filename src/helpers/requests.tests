// The calls that the page would make, for a scene that doesn't need a screen.
import calls { Edit, ExportCall, Seen }
import server/scenarios { TestClient }
import ../awards
import ../comparing { Route }
import ../drawings
import ../handoffs
import ../notices { Duty }
import ../offers { Terms }
import ../parts
import ../posting { Pick, Posting, Tracking }
import ./samples { cold_plate }

// ## Parts

pub fn post_cold_plate(owner: TestClient) -> Text { owner.send(Server.parts.post(cold_plate())) }

pub fn change_part(owner: TestClient, id: Str, make_edit: fn(edit Posting)) {
  was = owner.send(Server.parts.sheet(id)).posting
  var now = copy was
  make_edit(edit now)
  _ = owner.send(Server.parts.revise(id, Edit.of(was, now)))
}

pub fn cancel_part(owner: TestClient, id: Str) {
  owner.send(Server.parts.cancel(id, Seen.of(owner.send(Server.parts.sheet(id)).posting)))
}

pub fn attach(client: TestClient, part_id: Str, name: Str) {
  upload = calls.Upload<10_000_000> {
    client_file_name: name,
    client_content_type: "model/step",
    bytes: concat(["A model of {name}"]),
  }

  client.send(Server.drawings.add(part_id, upload))
}

// ## Offers and awards

fn revision_of(client: TestClient, part_id: Str) -> Seen<Int> {
  Seen.of(client.send(Server.parts.sheet(part_id)).revision)
}

pub fn quote(client: TestClient, part_id: Str, step_id: Int, quoted: Terms) -> Text {
  client.send(Server.offers.make(part_id, step_id, revision_of(client, part_id), quoted))
}

pub fn requote(client: TestClient, part_id: Str, id: Str, was: Terms, now: Terms) {
  _ = client.send(
    Server.offers.revise(part_id, id, revision_of(client, part_id), Edit.of(was, now))
  )
}

pub fn picks_of(route: Route) -> List<Pick> {
  route.quotes.map(it => Pick { offer_id: it.id, revision: it.revision })
}

pub fn award_of(part_id: Str, route: Route) -> ExportCall<()> {
  Server.awards.award(part_id, picks_of(route))
}

// The call that would award the route that finishes first.
pub fn award_of_first(owner: TestClient, part_id: Str) -> ExportCall<()> {
  award_of(part_id, owner.send(Server.comparing.compare(part_id)).routes[0])
}

// ## After an award

// The call that a newly opened screen would make, going by the jobs that `reader` is shown.
pub fn sending(
  reader: TestClient,
  part_id: Str,
  position: Size,
  tracking: Tracking,
) -> ExportCall<()> {
  jobs = reader.send(Server.handoffs.jobs(part_id)).filter(job => job.position == position)
  Server.handoffs.mark_sent(
    part_id,
    position,
    Seen.of(jobs.filter_map(job => job.next_shop_id)),
    tracking,
  )
}

pub fn addresses_sent_to(client: TestClient, part_id: Str) -> List<Text> {
  reply = client.post_call(Server.handoffs.jobs(part_id))
  names: List<Text> = ["ann", "bo", "cy", "di", "ed"]
  names.filter(name => reply.contains("1 {name} Street") or reply.contains("{name} Co"))
}

// The positions and the duty in each of the notices on a shop's board.
pub fn on_board(client: TestClient) -> List<(List<Size>, Duty?)> {
  client.send(Server.notices.for_board()).map(it => (it.steps.map(step => step.position), it.duty))
}
