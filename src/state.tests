// These tests break each rule in `State.rules` on purpose. The mutations never do, so nothing else
// would notice if a rule were weakened or removed.
import server/backend_uploads { SavedFile }
import server/private_rows { Private }
import ./helpers/samples { cold_plate, cutting, joining, march, offer_for, on_march, plating, slot }
import ./offer { Bid }
import ./posting { Drawing, Pick, Status }
import ./profile { Contact }

fn profile_of(user_id: Str, side: Side) -> Profile {
  contact = Private(user_id, Contact { address: "1 Mill Lane", phone: "" })
  Profile { side, company: "{user_id} Co", processes: [], contact }
}

fn set_side(edit db: State, user_id: Str, side: Side) {
  db.profiles.put(user_id, profile_of(user_id, side))
}

fn part_by(designer_id: Str) -> Part { Part { designer_id, posting: cold_plate() } }

fn offer_by(shop_id: Str) -> Offer { offer_for(slot(cutting, shop_id, 2, 4)) }

// Ann and Al are designers, and Bo and Cy have shops. Ann has an open part, a canceled one and an
// awarded one, and Bo has offered to cut each.
fn sample_state() -> State {
  var db = State {}
  for id in ["ann", "al"] { set_side(edit db, id, :designer) }
  for id in ["bo", "cy"] { set_side(edit db, id, :shop) }
  db.parts.put("open", part_by("ann"))
  db.parts.put("canceled", Part { ..part_by("ann"), status: :canceled })
  for id in ["open", "canceled", "awarded"] { db.offers.put((id, "cut"), offer_by("bo")) }
  db.offers.put(("open", "join"), offer_for(slot(joining, "cy", 6, 8)))
  db.offers.put(("open", "hasty"), offer_for(slot(joining, "cy", 5, 8)))
  db.offers.put(("open", "plate"), offer_for(slot(plating, "cy", 8, 9)))

  picks = ["cut", "join"].map(offer_id => Pick { offer_id, revision: 1 })
  db.offers.put(("awarded", "join"), offer_for(slot(joining, "cy", 6, 8)))
  db.parts.put("awarded", Part { ..part_by("ann"), status: :awarded(picks) })
  db
}

// Returns whether the rules let `user_id` make this edit to `before`, on that day in March.
fn is_allowed(
  user_id: Str,
  before: State = sample_state(),
  day: Int = 1,
  role: Role = :member,
  make_edit: fn(edit State),
) -> Bool {
  var after = copy before, tx = saved_state.fake_tx(user_id, on_march(day), role.rank())
  make_edit(edit after)
  saved_state.run_rules(before, after, edit tx)
  tx.broken_rule is none  // It's an Error, whose text() is the rule's message, or else its name.
}

test "only staff can set someone else's name" {
  expect is_allowed("ann", current => current.names.put("ann", "Ann"))
  expect not is_allowed("bo", current => current.names.put("ann", "Ann"))
  expect is_allowed("bo", role: :staff, current => current.names.put("ann", "Ann"))
}

test "only staff disable or enable someone" {
  expect not is_allowed("bo", db => db.disabled.put("cy", Moment.epoch()))
  expect is_allowed("bo", role: :staff, db => db.disabled.put("cy", Moment.epoch()))
}

test "people change only their own profile" {
  expect is_allowed("di", db => set_side(edit db, "di", :shop))
  expect not is_allowed("bo", db => set_side(edit db, "di", :shop))
  with_bos_contact = Profile { ..profile_of("bo", :shop), company: "di Co" }
  expect not is_allowed("di", db => db.profiles.put("di", with_bos_contact))
}

test "nobody changes sides, even by starting again" {
  expect not is_allowed("bo", db => set_side(edit db, "bo", :designer))
  expect not is_allowed("ann", db => set_side(edit db, "ann", :shop))
  expect not is_allowed("bo", db => db.profiles.remove("bo"))
}

test "no shop takes another shop's name" {
  user_id = each("ann", "bo", "cy", "di")
  side: Side = if user_id == "ann" { :designer } else { :shop }
  renamed = Profile { ..profile_of(user_id, side), company: each("bo Co", "B.O. CO") }
  expect is_allowed(user_id, db => db.profiles.put(user_id, renamed)) == (user_id is "ann" | "bo")
}

test "only its designer posts or changes a part" {
  expect is_allowed("al", db => db.parts.put("new", part_by("al")))
  expect not is_allowed("al", db => db.parts.put("new", part_by("ann")))
  expect not is_allowed("al", db => db.parts.put("open", part_by("al")))
  expect not is_allowed("bo", db => db.parts.put("new", part_by("bo")))
}

test "a designer has only so many parts, and one who has too many can still close them" {
  (status, limit) = each((Status.open, 200), (Status.canceled, 5_000))
  var before = sample_state()
  count = limit + each(-1, 0, 1)
  for i in 0..count { before.parts.put("{i}", Part { ..part_by("al"), status }) }
  expect is_allowed("al", before, db => db.parts.put("new", part_by("al"))) == (count < limit)
  canceled = Part { ..part_by("al"), status: :canceled }
  expect is_allowed("al", before, db => db.parts.put("0", canceled))
}

test "a closed part doesn't simply open again" {
  closed = each("canceled", "awarded")
  expect not is_allowed("ann", db => db.parts.put(closed, part_by("ann")))
}

test "a change to the work makes a new revision" {
  var larger = part_by("ann")
  larger.posting.work.quantity = 40
  expect not is_allowed("ann", db => db.parts.put("open", larger))
  expect is_allowed("ann", db => db.parts.put("open", Part { ..larger, revision: 2 }))
}

test "a shorter shipping time makes a new revision" {
  var changed = part_by("ann")
  days = each(0..4)
  changed.posting.shipping_days = days
  expect is_allowed("ann", db => db.parts.put("open", changed)) == (days >= 2)
  expect is_allowed("ann", db => db.parts.put("open", Part { ..changed, revision: 2 }))
}

test "a change to the drawings makes a new revision" {
  file = SavedFile { file: attachments.fake_file(), name: "base.step", media_type: "model/step" }
  drawn = Part { ..part_by("ann"), drawings: [Drawing { id: "base", file }] }
  expect not is_allowed("ann", db => db.parts.put("open", drawn))
  expect is_allowed("ann", db => db.parts.put("open", Part { ..drawn, revision: 2 }))
}

test "a part's revision never goes back, even by removing the part" {
  expect not is_allowed("ann", db => db.parts.put("open", Part { ..part_by("ann"), revision: 0 }))
  expect not is_allowed("ann", db => db.parts.remove("open"))
}

test "only its shop makes or changes an offer" {
  expect is_allowed("cy", db => db.offers.put(("open", "new"), offer_by("cy")))
  expect not is_allowed("cy", db => db.offers.put(("open", "new"), offer_by("bo")))
  expect not is_allowed("ann", db => db.offers.put(("open", "new"), offer_by("ann")))
  expect not is_allowed(each("ann", "cy"), db => db.offers.remove(("open", "cut")))
}

test "offers change only while their part is open" {
  expect is_allowed("bo", db => db.offers.remove(("open", "cut")))
  expect not is_allowed("bo", db => db.offers.remove(("canceled", "cut")))
  expect not is_allowed("bo", db => db.offers.remove(("awarded", "cut")))
  part_id = each("canceled", "awarded", "missing")
  expect not is_allowed("bo", db => db.offers.put((part_id, "new"), offer_by("bo")))
}

// Nobody owns both a part and an offer, so other rules refuse this too. It asks the one rule alone.
test "the change that awards a part can't touch its offers" {
  before = sample_state()
  var after = copy before
  award(edit after, good_route)
  after.offers.remove(("open", "cut"))
  expect not rules.offers_change_while_open(before, after)
}

test "an offer is for the work as it is when quoted" {
  var before = sample_state()
  before.parts.put("open", Part { ..part_by("ann"), revision: 2 })
  (id, part_revision, step_id) = (each("new", "cut"), each(1, 2, 3), each(cutting, 99))
  offer = Offer { ..offer_for(slot(step_id, "bo", 2, 4)), part_revision, revision: 2 }
  expect is_allowed("bo", before, db => db.offers.put(("open", id), offer))
    == (part_revision == 2 and step_id == cutting)
}

test "a part that's on hold takes no offers, but they can be withdrawn" {
  var before = sample_state()
  before.disabled.put("ann", on_march(1))
  (id, offer) = (each("new", "cut"), Offer { ..offer_by("bo"), revision: 2 })
  expect not is_allowed("bo", before, db => db.offers.put(("open", id), offer))
  expect is_allowed("bo", before, db => db.offers.remove(("open", "cut")))
}

test "a change to an offer makes a new revision" {
  dearer = Offer { ..offer_by("bo"), bid: Private("bo", Bid { price: 900, note: "" }) }
  expect not is_allowed("bo", db => db.offers.put(("open", "cut"), dearer))
  expect is_allowed("bo", db => db.offers.put(("open", "cut"), Offer { ..dearer, revision: 2 }))
  expect not is_allowed("bo", db => db.offers.put(("open", "cut"), Offer { ..dearer, revision: 0 }))
}

fn award(edit db: State, offer_ids: [Str], revision: Int = 1) {
  picks = offer_ids.map(offer_id => Pick { offer_id, revision })
  _ = db.parts.update("open", part => { part.status = :awarded(picks) })
}

const good_route: [Str] = ["cut", "join", "plate"]

test "an award is a whole route of unchanged offers" {
  expect is_allowed("ann", db => award(edit db, good_route))
  expect not is_allowed("ann", db => award(edit db, ["cut", "join"]))
  expect not is_allowed("ann", db => award(edit db, ["cut", "hasty", "plate"]))
  expect not is_allowed("ann", db => award(edit db, ["cut", "join", "withdrawn"]))
  expect not is_allowed("ann", db => award(edit db, good_route, revision: 0))

  var revised = sample_state()
  revised.parts.put("open", Part { ..part_by("ann"), revision: 2 })
  expect not is_allowed("ann", revised, db => award(edit db, good_route))
}

test "an award may start today, and no earlier" {
  expect is_allowed("ann", day: 2, db => award(edit db, good_route))
  expect not is_allowed("ann", day: 3, db => award(edit db, good_route))
}

test "an award can't make room for its route by changing the part" {
  expect not is_allowed("ann", db => {
    award(edit db, ["cut", "hasty", "plate"])
    _ = db.parts.update("open", part => { part.posting.shipping_days = 1 })
  })

  var due_sooner = sample_state()
  _ = due_sooner.parts.update("open", part => { part.posting.deadline = march(8) })
  expect not is_allowed("ann", due_sooner, db => {
    award(edit db, good_route)
    _ = db.parts.update("open", part => { part.posting.deadline = march(20) })
  })
}

test "an award changes nothing else about its part, even if the route would still fit" {
  expect not is_allowed("ann", db => {
    award(edit db, good_route)
    _ = db.parts.update("open", part => match each(0..3) {
      0 => part.posting.shipping_days = 1
      1 => part.posting.deadline = march(9)
      else => (part.posting.work.quantity, part.revision) = (400, 2)
    })
  })
}

test "nothing is awarded to a disabled shop, or by a disabled designer" {
  var before = sample_state()
  before.disabled.put(each("bo", "cy", "ann"), on_march(1))
  expect not is_allowed("ann", before, db => award(edit db, good_route))
}

test "only its winner sends a step on, after the one before" {
  sent = Dispatch { sent_on: march(1), tracking: "" }
  expect is_allowed("bo", db => db.dispatches.put(("awarded", 0), sent))
  expect not is_allowed(each("ann", "cy"), db => db.dispatches.put(("awarded", 0), sent))
  expect not is_allowed("cy", db => db.dispatches.put(("awarded", 1), sent))
  expect not is_allowed("bo", db => db.dispatches.put(("open", 0), sent))
}

test "a shop can correct its tracking, but not take back or redate that it sent the part" {
  var before = sample_state()
  before.dispatches.put(("awarded", 0), Dispatch { sent_on: march(1), tracking: "a typo" })
  corrected = Dispatch { sent_on: march(1), tracking: "UPS 1Z99" }
  redated = Dispatch { sent_on: march(2), tracking: "a typo" }
  expect is_allowed("bo", before, day: 2, db => db.dispatches.put(("awarded", 0), corrected))
  expect not is_allowed("bo", before, day: 2, db => db.dispatches.put(("awarded", 0), redated))
  expect not is_allowed("bo", before, day: 2, db => db.dispatches.remove(("awarded", 0)))
}

fn give_up(edit db: State, shop_id: Str, offer_id: Str, position: Size) {
  reason = Private<posting.Reason>(shop_id, "Too busy")
  db.give_ups.put(("awarded", offer_id, 1), GiveUp { position, given_up_on: march(1), reason })
}

fn send(edit db: State, position: Int) {
  db.dispatches.put(("awarded", position), Dispatch { sent_on: march(4), tracking: "" })
}

test "only its winner gives up an unsent step, for good" {
  expect is_allowed("cy", db => give_up(edit db, "cy", "join", 1))
  expect not is_allowed(each("ann", "bo"), db => give_up(edit db, "cy", "join", 1))
  expect not is_allowed("bo", db => give_up(edit db, "bo", "join", each(0, 1)))
  expect not is_allowed("cy", db => give_up(edit db, "bo", "join", 1))

  var before = sample_state()
  send(edit before, 0)
  give_up(edit before, "cy", "join", 1)
  expect not is_allowed("bo", before, db => give_up(edit db, "bo", "cut", 0))
  expect not is_allowed("cy", before, db => db.give_ups.remove(("awarded", "join", 1)))
}

test "a step that's given up or held isn't sent" {
  var before = sample_state()
  give_up(edit before, "cy", "join", 1)
  expect not is_allowed("bo", before, db => send(edit db, 0))
  send(edit before, 0)
  expect not is_allowed("cy", before, db => send(edit db, 1))
}

// Puts back the awarded part with just its first steps kept.
fn keep(edit db: State, count: Size, status: Status = :open, revision: Int = 2) {
  picks = ["cut", "join"].map(offer_id => Pick { offer_id, revision: 1 })
  kept = copy picks[..count]
  db.parts.put("awarded", Part {
    ..part_by("ann"),
    status,
    revision,
    kept,
    displaced_shop_id: "cy",
  })
}

fn with_joining_given_up() -> State {
  var db = sample_state()
  give_up(edit db, "cy", "join", 1)
  db
}

test "a part is reopened only from its first step in trouble, and at a new revision" {
  (count, revision) = (each(0..=2), each(1, 2))
  expect not is_allowed("ann", db => keep(edit db, count, revision: revision))
  expect is_allowed("ann", with_joining_given_up(), db => keep(edit db, count, revision: revision))
    == (count == 1 and revision == 2)
}

test "an awarded part isn't canceled or edited, even when it's in trouble" {
  expect not is_allowed("ann", with_joining_given_up(), db => keep(edit db, 0, :canceled))
  expect not is_allowed("ann", with_joining_given_up(), db => {
    keep(edit db, 1)
    _ = db.parts.update("awarded", part => { part.posting.deadline = march(25) })
  })
}

test "a designer with 200 parts open can't reopen another" {
  var before = with_joining_given_up()
  count = each(199, 200)
  for i in 1..count { before.parts.put("{i}", part_by("ann")) }
  expect is_allowed("ann", before, db => keep(edit db, 1)) == (count < 200)
}

test "a kept step keeps its winner" {
  var before = sample_state()
  keep(edit before, 1)
  expect not is_allowed("ann", before, db => {
    _ = db.parts.update("awarded", part => { part.kept[0].offer_id = "join" })
  })
}

test "canceling releases just the unsent steps" {
  var before = sample_state()
  keep(edit before, 2)
  send(edit before, 0)
  count = each(0..=2)
  expect is_allowed("ann", before, db => keep(edit db, count, :canceled)) == (count == 1)

  var after = copy before
  keep(edit after, count, :canceled)
  expect rules.steps_keep_their_winners(before, after) == (count >= 1)
}

test "only a reopened part's deadline is edited" {
  var before = sample_state()
  keep(edit before, each(0, 1))
  choice = each(0..4)
  is_accepted = is_allowed("ann", before, db => {
    _ = db.parts.update("awarded", part => match choice {
      0 => part.posting.deadline = march(25)
      1 => part.posting.shipping_days = 3
      2 => part.displaced_shop_id = none
      else => (part.posting.work.quantity, part.revision) = (400, 3)
    })
  })

  expect is_accepted == (choice == 0)
}

test "the offers for a kept step never change" {
  var before = sample_state()
  keep(edit before, 1)
  (id, step_id) = (each("cut", "new"), each(cutting, joining))
  offer = Offer { ..offer_for(slot(step_id, "bo", 2, 4)), part_revision: 2, revision: 2 }
  expect is_allowed("bo", before, db => db.offers.put(("awarded", id), offer))
    == (id == "new" and step_id == joining)
  expect not is_allowed("bo", before, db => db.offers.remove(("awarded", "cut")))
  expect is_allowed("cy", before, db => db.offers.remove(("awarded", "join")))
}

test "a new award is a route for the released steps, which the part can reach" {
  var before = sample_state()
  keep(edit before, 1)
  (needs_on, part_revision) = (each(5, 6), each(1, 2))
  for (id, booked) in [
    ("join", slot(joining, "cy", needs_on, 8)),
    ("plate", slot(plating, "cy", 8, 9)),
  ] {
    before.offers.put(("awarded", id), Offer { ..offer_for(booked), part_revision })
  }

  first = each("cut", "join")
  picks = [first, "join", "plate"].map(offer_id => Pick { offer_id, revision: 1 })
  is_accepted = is_allowed("ann", before, db => {
    _ = db.parts.update("awarded", part => { (part.status, part.kept) = (:awarded(picks), []) })
  })

  expect is_accepted == (needs_on == 6 and part_revision == 2 and first == "cut")
}

test "only a new award ends a hold or makes a detour" {
  var before = sample_state()
  if each(false, true) { keep(edit before, 1) }
  user_id = each("ann", "bo")
  expect not is_allowed(user_id, before, db => db.resumptions.put(("awarded", 0), march(9)))
  expect not is_allowed(user_id, before, db => db.detours.put(("awarded", 1), march(9)))
}

test "only the designer gives notice, and only to a winner" {
  (user_id, shop_id) = (each("ann", "al", "cy"), each("cy", "di"))
  release = Release { positions: [1] }
  expect is_allowed(user_id, db => db.releases.put((shop_id, "awarded"), release))
    == (user_id == "ann" and shop_id == "cy")

  var before = sample_state()
  key: (Text, Text) = ("cy", "awarded")
  before.releases.put(key, release)
  expect is_allowed(user_id, before, db => db.releases.put(key, Release {
    ..release,
    is_dismissed: true,
  })) == (user_id != "al")

  expect not is_allowed("cy", before, db => db.releases.put(key, Release {}))
  expect not is_allowed(user_id, before, db => db.releases.remove(key))
}
