import tasks
import test_tabs { css }
import server/scenarios
import ./helpers/accounts { designer, signed_in }
import ./helpers/market { go_to }
import ./helpers/requests { sending }
import ./helpers/starts { awarded_market }
import ./main { play }

with scenarios

test "only its winner gives up a step, once, and it can't then send it" {
  play(() => {
    market = awarded_market()
    for other in [market.ann, market.bo, market.di, designer("al"), signed_in("admin")] {
      expect market.give_up(other, 1) fails e and e.kind is :not_found
    }

    market.mark_sent(market.bo, 0)
    expect market.give_up(market.bo, 0) fails e and e.message == "You've already sent this step."
    market.give_up(market.cy, 1)
    expect market.give_up(market.cy, 1) fails e and e.message.contains("already given up")
    expect market.mark_sent(market.cy, 1) fails e and e.message == "You've given up this step."
  })
}

test "a reason has up to 300 characters" {
  expect [0, 300, 301].map(size => Reason.of("é".repeat(size)) is none) == [false, false, true]
}

test "only the designer and the shop itself are sent a reason" {
  play(() => {
    market = awarded_market()
    market.give_up(market.cy, 1)
    market.ed.send(Server.giving_up.give_up(market.part, 2, "No nickel"))
    readers = [market.ann, market.bo, market.cy, market.di, market.ed]
    expect readers.map(it => it.send(Server.giving_up.reasons(market.part)).map(one => one.reason))
      == [["Furnace is down", "No nickel"], [], ["Furnace is down"], [], ["No nickel"]]
  })
}

test "a shop gives up on its screen, and the shop before it is told to hold the part"
    with test_tabs {
  play(() => {
    market = awarded_market()
    go_to(3)
    tab = market.cy.open_tab(market.address())
    tab.click("Give up step 2")
    tab.type("Reason", "Furnace is down")
    tab.click("Give it up")
    expect tab.texts(css(".job .status")) == ["Given up"] and tab.count(css(".job button")) == 0
    tab.click("Board")
    expect not tab.is_visible("Waiting on you")
    expect market.ann.open_tab(market.address(), browser: "ann's").texts(css(".reasons div > *"))
      == ["cy Co gave up step 2 (Joining) on Mar 3.", "“Furnace is down”"]

    // Bo was due on the 4th.
    go_to(6)
    hold = "Hold the part, and don't send it until the next step has been awarded again."
    before = market.bo.open_tab(market.address(), browser: "bo's")
    expect before.texts(css(".job .status, .to p")) == ["Held for a new award", hold]
    expect not before.is_visible("Mark as sent") and not before.screen().contains("Furnace")
    before.click("Board")
    expect before.texts(css(".to-do small")) == [hold]
    expect market.mark_sent(market.bo, 0) fails e and e.message.starts_with("Hold the part")
  })
}

test "if a shop sends the part as the next one gives up, it's either sent or held" {
  play(() => {
    market = awarded_market()
    sends = [sending(market.bo, market.part, 0, ""), sending(market.cy, market.part, 1, "")]
    simulate(only: [], () => {
      worked = tasks.map_index(3, i => {
        reply = match i {
          0 => market.bo.post_call(sends[0])
          1 => market.cy.post_call(Server.giving_up.give_up(market.part, 1, ""))
          else => market.cy.post_call(sends[1])
        }

        reply.status() == 200
      })

      expect worked[1] != worked[2]
      expect market.jobs(market.bo)[0].progress == if worked[0] { :sent } else { :held }
    })
  })
}
