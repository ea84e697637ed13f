// Anyone can join, so no one account may spoil the board for everyone else. A request has 256 MB.
// These tests give it a sixteenth of that, so that fewer parts will do.
import calls { Seen }
import tasks
import server/backend { fake_user }
import server/saved_state
import ./helpers/samples { cold_plate, cutting, joining, offer_for, on_march, slot }
import ./lists
import ./parts
import ./posting { Part, Pick, Posting, Step }
import ./profiles
import ./reopening
import ./state { State }

fn largest_posting() -> Posting {
  var posting = cold_plate()
  posting.work.notes = "🔥".repeat(2_000)
  posting.work.steps =
    List.filled_by(8, id => Step { id, process: :other, detail: "🔥".repeat(200) })
  posting
}

// Ann and Al are designers, and Bo has a shop.
fn with_members() -> State {
  var db = State {}
  details = profiles.Details { company: "A company", address: "A street", phone: "", processes: [] }
  for name in ["ann", "al"] {
    profiles.create(fake_user(name), edit db, :designer, details)
  }

  profiles.create(fake_user("bo"), edit db, :shop, details)
  db
}

fn post(edit db: State, designer: Str, posting: Posting) -> Text {
  var tx = saved_state.fake_tx(designer, on_march(1) + 1s * db.parts.size())
  parts.post(fake_user(designer), edit db, edit tx, posting)
}

fn board_size(db: State) -> Int {
  tasks.isolated(limits: tasks.Limits { memory: 16 << 20 }, () => {
    lists.board(fake_user("bo"), db, on_march(2)).size
  })
}

test "the board opens however many parts one designer tries to post" {
  var db = with_members()
  for _ in 0..2_000 {
    _ = post(edit db, "al", largest_posting()) catch _ { break }
  }

  _ = post(edit db, "ann", cold_plate())
  expect board_size(db) == db.parts.size()
}

test "the board opens again once those who flooded it have been disabled" {
  var db = with_members()
  for i in 0..2_000 {
    designer_id: Text = "flooder {i / 100}"
    db.parts.put("{i}", Part { designer_id, posting: largest_posting() })
    db.disabled.put(designer_id, on_march(1))
  }

  _ = post(edit db, "ann", cold_plate())
  expect board_size(db) == 1
}

test "a designer can have 200 parts open and 5,000 in all, whatever others have" {
  var db = with_members()
  for i in 0..4_799 {
    db.parts.put("{i}", Part { designer_id: "ann", posting: cold_plate(), status: :canceled })
  }

  ids = List.filled_by(200, _ => post(edit db, "ann", cold_plate()))
  expect post(edit db, "ann", cold_plate()) fails calls.CallError(e)
    and e.message.contains("200 parts open")
  for id in ids[..2] {
    parts.cancel(fake_user("ann"), edit db, id, Seen.of(cold_plate()))
  }

  _ = post(edit db, "ann", cold_plate())
  expect post(edit db, "ann", cold_plate()) fails calls.CallError(e)
    and e.message.contains("up to 5,000 parts")
  _ = post(edit db, "al", cold_plate())
}

test "a reopened part counts toward the 200, and can still be reopened further back" {
  var db = with_members()
  for i in 0..199 {
    db.parts.put("{i}", Part { designer_id: "ann", posting: cold_plate() })
  }

  picks = ["cut", "join"].map(offer_id => Pick { offer_id, revision: 1 })
  for id in ["first", "second"] {
    db.parts.put(id, Part { designer_id: "ann", posting: cold_plate(), status: :awarded(picks) })
    db.offers.put((id, "cut"), offer_for(slot(cutting, "bo", 2, 4)))
    db.offers.put((id, "join"), offer_for(slot(joining, "cy", 6, 8)))
  }

  var tx = saved_state.fake_tx("ann", on_march(1))
  db.disabled.put("cy", on_march(1))
  reopening.reopen(fake_user("ann"), edit db, edit tx, "first", [picks[1]])
  expect post(edit db, "ann", cold_plate()) fails calls.CallError(e)
    and e.message.contains("200 parts open")
  expect reopening.reopen(fake_user("ann"), edit db, edit tx, "second", [
    picks[1],
  ]) fails calls.CallError(e) and e.message.contains("200 parts open")

  db.disabled.put("bo", on_march(1))
  reopening.reopen(fake_user("ann"), edit db, edit tx, "first", [picks[0]])
}
