import calls { Seen }
import tasks
import server/scenarios { TestClient }
import ./drawings
import ./helpers/accounts { designer, set_disabled, shop, signed_in }
import ./helpers/market { go_to, Market }
import ./helpers/requests { attach, cancel_part, change_part, on_board, quote, sending }
import ./helpers/samples { cutting, joining, march, plating, terms }
import ./helpers/starts { awarded_market, reopened_market }
import ./lists
import ./main { play }
import ./offers

with scenarios

fn steps_on_board(client: TestClient) -> List<List<Int>> {
  client.send(Server.lists.board()).map(part => part.steps.map(step => step.id))
}

test "a part can't be reopened unless a step is in trouble" {
  play(() => {
    market = awarded_market()
    go_to(3)
    if each(false, true) {
      for position, sender in [market.bo, market.cy, market.ed] {
        market.mark_sent(sender, position)
      }

      go_to(21)
    }

    expect market.reopen_from(each(0..=3)) fails e
      and e.message == "No step is in trouble. Nobody was released."
  })
}

test "only its designer reopens a part, and only from its first step in trouble" {
  play(() => {
    market = awarded_market()
    market.give_up(market.cy, 1)
    market.give_up(market.ed, 2)
    for other in [designer("al"), market.bo, market.cy, signed_in("admin")] {
      expect other.send(market.reopening_from(1)) fails e and e.kind is :not_found
    }

    for position in [0, 2] {
      expect market.reopen_from(position) fails e and e.kind is :invalid
    }

    market.reopen_from(1)
    expect market.winners() == ["bo Co"] and market.revision() == 2
    expect market.compare().quotes.map(it => it.standing)
      == [:won, :outdated, :outdated, :outdated, :outdated]
  })
}

test "a reopened part is on the board for its released steps, and the kept ones are frozen" {
  play(() => {
    (market, fay) = (reopened_market(), shop("fay"))
    expect steps_on_board(fay) == [[joining, plating]]
    expect market.bo.send(Server.lists.board())[0].own_offer_count == 0
    _ = quote(fay, market.part, joining, terms(400, 7, 9))

    frozen = "This step is still awarded, so its offers are frozen."
    expect quote(fay, market.part, cutting, terms(1, 4, 4)) fails e and e.message == frozen
    expect market.change(market.bo, 300, terms(999, 4, 4)) fails e and e.message == frozen
    expect market.withdraw(market.bo, 300) fails e and e.message == frozen
    expect market.mark_sent(market.bo, 0) fails e and e.message.starts_with("Hold the part")
    expect market.mark_sent(market.cy, 1) fails e and e.kind is :not_found

    // A page that's still showing the first revision is told what happened.
    expect fay.send(Server.offers.make(market.part, joining, Seen.of(1), terms(1, 7, 9))) fails e
      and e.message.starts_with("The designer has just reopened this part.")
  })
}

test "only the deadline of a reopened part can be changed, even with no step kept" {
  play(() => {
    market = reopened_market()
    Market { ann, part, bo, .. } = market
    if each(false, true) {
      market.give_up(bo, 0)
      market.reopen_from(0)
      expect market.winners() == [] and steps_on_board(bo) == [[cutting, joining, plating]]
    }

    (fixed, revision) = ("Only the deadline of a reopened part can be changed.", market.revision())
    expect change_part(ann, part, it => { it.work.quantity = 9 }) fails e and e.message == fixed
    for days in [1, 3] {
      expect change_part(ann, part, it => { it.shipping_days = days }) fails e
        and e.message == fixed
    }

    expect attach(ann, part, "base.step") fails e and e.message == fixed
    expect ann.send(Server.drawings.remove(part, "any")) fails e and e.message == fixed
    change_part(ann, part, it => { it.deadline = march(25) })
    expect market.revision() == revision
  })
}

test "a reopening is refused if the late shop has sent the part meanwhile" {
  play(() => {
    market = awarded_market()
    go_to(5)
    from_cutting = market.reopening_from(0)
    market.mark_sent(market.bo, 0)
    expect market.ann.send(from_cutting) fails e
      and e.message == "The steps have changed since you saw them. Nobody was released."
    expect market.winners() == ["bo Co", "cy Co", "ed Co"]
  })
}

test "if a late shop sends the part as the designer reopens it, exactly one succeeds" {
  play(() => {
    market = awarded_market()
    go_to(5)
    (from_cutting, send) = (market.reopening_from(0), sending(market.bo, market.part, 0, ""))
    simulate(only: [], () => {
      worked = tasks.map_index(2, i => {
        reply = match i {
          0 => market.ann.post_call(from_cutting)
          else => market.bo.post_call(send)
        }

        reply.status() == 200
      })

      expect worked[0] != worked[1] and market.winners().size == if worked[0] { 0 } else { 3 }
    })
  })
}

test "a part that's reopened after its deadline is off the board until that's moved" {
  play(() => {
    market = awarded_market()
    set_disabled("ed", true)
    market.mark_sent(market.bo, 0)
    market.mark_sent(market.cy, 1)
    go_to(21)
    market.reopen_from(2)
    expect steps_on_board(market.di) == []
    change_part(market.ann, market.part, it => { it.deadline = march(30) })
    expect steps_on_board(market.di) == [[plating]]
  })
}

test "canceling releases the kept steps that haven't been sent, and no others" {
  play(() => {
    market = awarded_market()
    market.give_up(market.ed, 2)
    market.reopen_from(2)
    is_sent = each(false, true)
    if is_sent { market.mark_sent(market.bo, 0) }
    cancel_part(market.ann, market.part)
    expect market.winners() == if is_sent { ["bo Co"] } else { [] }
    expect market.offer_at(300).standing == if is_sent { :won } else { :canceled }
    expect market.offer_at(500).standing is :canceled
    expect market.reopen_from(0) fails e and e.message.starts_with("This part has been canceled.")
  })
}

test "a crash or a failing disk leaves all of a reopening or none of it" {
  play(() => {
    market = awarded_market()
    market.give_up(market.cy, 1)
    call = market.reopening_from(1)
    same_call = market.ann.with_header("idempotency-key", "the-reopening")
    _ = simulate(() => same_call.post_call(call))
    expect (market.winners().size, on_board(market.ed).size) is (3, 0) | (1, 1)
    same_call.send(call)
    expect market.revision() == 2 and on_board(market.ed).size == 1
  })
}
