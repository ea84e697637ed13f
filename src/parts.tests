import server/scenarios { anonymous, wait }
import ./helpers/accounts { designer, joined, set_disabled, shop, signed_in }
import ./helpers/requests { attach, cancel_part, change_part, post_cold_plate, quote }
import ./helpers/samples { cold_plate, cutting, joining, march, terms }
import ./main { play }
import ./posting { Steps }
import ./quoting

test "only a designer can post a part" with scenarios {
  play(() => {
    for other in [shop("bo"), joined("cy"), signed_in("admin")] {
      expect post_cold_plate(other) fails e and e.message == "Only a designer can do that."
    }
  })
}

test "an open part is seen by its designer and by shops, and changed only by its designer"
    with scenarios {
  play(() => {
    (ann, al, bo) = (designer("ann"), designer("al"), shop("bo"))
    id = post_cold_plate(ann)
    expect bo.send(Server.parts.sheet(id)).designer == "ann Co"
    expect anonymous().send(Server.parts.sheet(id)) fails e and e.kind is :signed_out
    for other in [copy al, joined("cy"), signed_in("admin")] {
      expect other.send(Server.parts.sheet(id)) fails e and e.kind is :not_found
    }

    for other in [al, bo] {
      change = Edit.of(cold_plate(), cold_plate())
      expect other.send(Server.parts.revise(id, change)) fails e and e.kind is :not_found
      expect other.send(Server.parts.cancel(id, Seen.of(cold_plate()))) fails e
        and e.kind is :not_found
    }
  })
}

test "a posting needs a likely deadline, and steps that can be told apart" with scenarios {
  play(() => {
    ann = designer("ann")
    id = post_cold_plate(ann)
    wait(48h)
    expect change_part(ann, id, it => { it.deadline = march(2) }) fails e
      and e.message == "That date has already passed."
    change_part(ann, id, it => { it.deadline = march(3) })
    mistyped = Posting { ..cold_plate(), deadline: Date { year: 2207, month: 3, day: 20 } }
    expect ann.send(Server.parts.post(mistyped)) fails e and e.message.contains("within two years")
    expect change_part(ann, id, it => { it.work.steps[0].id = joining }) fails e
      and e.message == "A step is listed twice."
  })
}

test "a part has 1 to 8 steps, and is due within 730 days" with scenarios {
  expect [0, 1, 8, 9].map(count => Steps.of(List.filled(count, cold_plate().work.steps[0])) is none)
    == [true, false, false, true]
  play(() => {
    ann = designer("ann")
    id = post_cold_plate(ann)
    change_part(ann, id, it => { it.deadline = Date { year: 2029, month: 2, day: 28 } })
    expect change_part(ann, id, it => {
      it.deadline = Date { year: 2029, month: 3, day: 1 }
    }) fails e and e.message.contains("within two years")
  })
}

test "changing the work makes a revision, and moving the deadline doesn't" with scenarios {
  play(() => {
    ann = designer("ann")
    id = post_cold_plate(ann)
    change_part(ann, id, it => { it.deadline = march(25) })
    expect ann.send(Server.parts.sheet(id)).revision == 1
    change_part(ann, id, it => { it.work.quantity = 40 })
    expect ann.send(Server.parts.sheet(id)).revision == 2
    expect ann.send(Server.parts.cancel(id, Seen.of(cold_plate()))) fails e
      and e.code == "changed_elsewhere"
    stale = Edit.of(cold_plate(), Posting { ..cold_plate(), shipping_days: 5 })
    expect ann.send(Server.parts.revise(id, stale)) fails e and e.code == "changed_elsewhere"
  })
}

test "a canceled part can't be changed, and shops no longer see it" with scenarios {
  play(() => {
    ann = designer("ann")
    id = post_cold_plate(ann)
    cancel_part(ann, id)
    expect change_part(ann, id, it => { it.work.quantity = 40 }) fails e
      and e.message == "This part has been canceled."
    expect shop("bo").send(Server.parts.sheet(id)) fails e and e.kind is :not_found
  })
}

type Exit = designer_disabled | deadline_passed | canceled

test "the link to a part that has left the board works only for shops that quoted" with scenarios {
  play(() => {
    (ann, bo, cy) = (designer("ann"), shop("bo"), shop("cy"))
    id = post_cold_plate(ann)
    change_part(ann, id, it => { it.deadline = march(2) })
    attach(ann, id, "base.step")
    _ = quote(bo, id, cutting, terms(100, 2, 2))
    wait(24h)  // It's still on the board on the day of its deadline.
    drawing: Text = "/drawings/{id}/{cy.send(Server.parts.sheet(id)).drawings[0].id}"

    match each(Exit.designer_disabled, :deadline_passed, :canceled) {
      :designer_disabled => set_disabled("ann", true)
      :deadline_passed => wait(24h)
      :canceled => cancel_part(ann, id)
    }

    expect cy.send(Server.parts.sheet(id)) fails e and e.kind is :not_found
    expect cy.send(Server.quoting.steps(id)) fails e and e.kind is :not_found
    expect cy.get(drawing).status() == 404
    expect bo.send(Server.parts.sheet(id)).stage is not :quoting
    expect bo.get(drawing).status() == 200
  })
}
