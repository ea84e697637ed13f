import server/scenarios { TestClient, wait }
import ./awards { award_of }
import ./chain { march }
import ./main { play }
import ./market { Market, open_market }

with scenarios

// Bo cuts it, Cy joins it and Ed plates it.
pub fn rush_awarded() -> Market {
  market = open_market()
  market.ann.send(award_of(market.part, market.compare().routes[0]))
  market
}

fn addresses_sent_to(client: TestClient, part_id: Str) -> List<Text> {
  reply = client.post_call(Server.handoffs.jobs(part_id))
  names: List<Text> = ["ann", "bo", "cy", "di", "ed"]
  names.filter(name => reply.contains("1 {name} Street") or reply.contains("{name} Co"))
}

test "each shop learns of its neighbors and the designer, and of nobody else" {
  play(() => {
    Market { part, ann, bo, cy, di, ed } = rush_awarded()
    expect addresses_sent_to(ann, part) == ["ann", "bo", "cy", "ed"]
    expect addresses_sent_to(bo, part) == ["ann", "bo", "cy"]
    expect addresses_sent_to(cy, part) == ["ann", "bo", "cy", "ed"]
    expect addresses_sent_to(ed, part) == ["ann", "cy", "ed"]
    expect addresses_sent_to(di, part).is_empty()
  })
}

test "before an award, nobody has a job or can send the part on" {
  play(() => {
    Market { part, ann, bo, .. } = open_market()
    expect addresses_sent_to(ann, part).is_empty() and addresses_sent_to(bo, part).is_empty()
    expect bo.send(Server.handoffs.mark_sent(part, 0, "")) fails e and e.kind is :not_found
  })
}

test "only its winner sends a step on, and only after the step before" {
  play(() => {
    Market { part, ann, bo, cy, di, .. } = rush_awarded()
    expect cy.send(Server.handoffs.mark_sent(part, 1, "")) fails e
      and e.message == "The step before yours hasn't been sent on yet."
    for other in [ann, copy cy, di] {
      expect other.send(Server.handoffs.mark_sent(part, 0, "")) fails e and e.kind is :not_found
    }

    bo.send(Server.handoffs.mark_sent(part, 0, "a typo"))
    wait(24h)
    bo.send(Server.handoffs.mark_sent(part, 0, "UPS 1Z99"))
    expect cy.send(Server.handoffs.jobs(part))[0].incoming
      == Parcel { sent_on: march(1), tracking: "UPS 1Z99" }
    cy.send(Server.handoffs.mark_sent(part, 1, ""))
  })
}
