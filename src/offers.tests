import server/scenarios { wait }
import ../share/warnings { part_has_changed }
import ./helpers/accounts { designer, joined, set_disabled, shop }
import ./helpers/requests { cancel_part, change_part, post_cold_plate, quote, requote }
import ./helpers/samples { cutting, joining, terms }
import ./main { play }

test "only a shop can quote, and only that shop can change the offer" with scenarios {
  play(() => {
    (ann, bo, usual) = (designer("ann"), shop("bo"), terms(100, 2, 4))
    part = post_cold_plate(ann)
    for other in [ann, joined("di")] {
      expect other.send(Server.offers.make(part, cutting, Seen.of(1), usual)) fails e
        and e.message == "Only a shop can do that."
    }

    (id, cy) = (quote(bo, part, cutting, usual), shop("cy"))

    // A right guess at the price gets the same answer as a wrong one.
    for guess in [copy usual, terms(99, 2, 4)] {
      expect requote(cy, part, id, guess, usual) fails e and e.kind is :not_found
      expect cy.send(Server.offers.withdraw(part, id, Seen.of(guess))) fails e
        and e.kind is :not_found
    }

    bo.send(Server.offers.withdraw(part, id, Seen.of(usual)))
  })
}

test "an offer's dates are in order, between today and the deadline" with scenarios {
  play(() => {
    (part, bo) = (post_cold_plate(designer("ann")), shop("bo"))
    wait(24h)
    expect quote(bo, part, cutting, terms(100, 1, 4)) fails e
      and e.message.contains("already passed")
    expect quote(bo, part, cutting, terms(100, 5, 4)) fails e
      and e.message.contains("before you have it")
    expect quote(bo, part, cutting, terms(100, 5, 21)) fails e and e.message.contains("deadline")
    expect quote(bo, part, 99, terms(100, 2, 4)) fails e
      and e.message.contains("no longer has this step")
    _ = quote(bo, part, cutting, terms(100, 2, 20))
  })
}

test "each shop has up to three offers for each step" with scenarios {
  play(() => {
    (part, bo, usual) = (post_cold_plate(designer("ann")), shop("bo"), terms(100, 2, 4))
    for _ in 0..3 { _ = quote(bo, part, cutting, usual) }
    expect quote(bo, part, cutting, usual) fails e and e.message.contains("already have 3 offers")
    _ = quote(bo, part, joining, usual)
    _ = quote(shop("cy"), part, cutting, usual)
  })
}

test "nobody quotes for work that has changed unseen, or for a canceled part" with scenarios {
  play(() => {
    (ann, bo, usual) = (designer("ann"), shop("bo"), terms(100, 2, 4))
    part = post_cold_plate(ann)
    id = quote(bo, part, cutting, usual)
    change_part(ann, part, it => { it.work.quantity = 400 })
    expect bo.send(Server.offers.make(part, cutting, Seen.of(1), usual)) fails e
      and e.message == part_has_changed
    expect bo.send(Server.offers.revise(part, id, Seen.of(1), Edit.of(usual, usual))) fails e
      and e.message == part_has_changed

    cancel_part(ann, part)
    expect quote(bo, part, cutting, usual) fails e and e.message == "This part has been canceled."
  })
}

test "while its designer is disabled, an offer can be withdrawn but not made or changed"
    with scenarios {
  play(() => {
    (part, bo, cy) = (post_cold_plate(designer("ann")), shop("bo"), shop("cy"))
    usual = terms(100, 2, 4)
    (kept, dropped) = (quote(bo, part, cutting, usual), quote(bo, part, joining, usual))
    set_disabled("ann", true)

    making = Server.offers.make(part, cutting, Seen.of(1), usual)
    expect cy.send(making) fails e and e.kind is :not_found
    expect bo.send(making) fails e and e.message.contains("on hold")
    expect requote(bo, part, kept, usual, terms(90, 2, 4)) fails e and e.message.contains("on hold")
    bo.send(Server.offers.withdraw(part, dropped, Seen.of(usual)))

    set_disabled("ann", false)
    requote(bo, part, kept, usual, terms(90, 2, 4))
    _ = cy.send(making)
  })
}

test "a stale screen can't change or withdraw an offer" with scenarios {
  play(() => {
    (part, bo, first) = (post_cold_plate(designer("ann")), shop("bo"), terms(100, 2, 4))
    id = quote(bo, part, cutting, first)
    requote(bo, part, id, first, terms(150, 2, 4))
    expect requote(bo, part, id, first, terms(100, 2, 5)) fails e and e.code == "changed_elsewhere"
    expect bo.send(Server.offers.withdraw(part, id, Seen.of(first))) fails e
      and e.code == "changed_elsewhere"
  })
}
