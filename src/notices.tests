import test_tabs { BrowserTab, css }
import server/scenarios { TestClient, wait }
import ./helpers/accounts { set_disabled, signed_in }
import ./helpers/market { go_to, Market }
import ./helpers/requests { cancel_part, on_board, quote }
import ./helpers/samples { joining, plating, terms }
import ./helpers/starts {
  awarded_market, confirmed_market, detoured_market, leave_only_dis_route, reopen_with_cy_late,
  sent_market,
}
import ./main { play }

with scenarios

fn dismissal(market: Market, client: TestClient) -> calls.ExportCall<()> {
  Server.notices.dismiss(market.part, Seen.of(client.send(Server.notices.for_board())[0]))
}

fn names_shown(tab: BrowserTab) -> List<Text> {
  names: List<Text> = ["ann", "bo", "di", "ed"]
  names.filter(name => tab.screen().contains("{name} Co") or tab.screen().contains("{name} Street"))
}

test "a released shop is told on its board until it dismisses that or wins again" with test_tabs {
  play(() => {
    market = confirmed_market()
    Market { bo, cy, di, ed, .. } = market
    expect [bo, cy, di, ed].map(on_board) == [[], [([1], none)], [], [([2], none)]]
    market.award_first()
    expect on_board(ed) == [] and ed.send(Server.notices.for_part(market.part)) is none

    tab = cy.open_tab("/")
    released = "ann Co has released you from step 2 (Joining)."
    expect tab.texts(css(".notice p")) == [released]
    tab.click("Dismiss the notice for Cold plate")
    expect tab.count(css(".notice")) == 0
    tab.visit(market.address())
    expect tab.texts(css(".notice p, .notice .prose")) == [released, "1 ann Street"]
    expect names_shown(tab) == ["ann"]
  })
}

test "the shop that has the part is told to hold it and then to return it, even with no offer left"
    with test_tabs {
  play(() => {
    market = sent_market()
    reopen_with_cy_late(market)
    expect [market.cy, market.ed].map(on_board) == [[([1], some(:hold))], [([2], none)]]
    tab = market.cy.open_tab(market.address())
    expect tab.texts(css(".notice .alert"))[0].starts_with("Hold the part")
    leave_only_dis_route(market)
    old_dismissal = dismissal(market, market.cy)
    market.cy.send(old_dismissal)

    market.award_first()
    wait(5s)
    told: List<Text> = ["Return the part to the designer, at this address.", "1 ann Street"]
    expect tab.texts(css(".notice .alert, .notice .prose")) == told and names_shown(tab) == ["ann"]
    expect market.cy.send(old_dismissal) fails e and e.code == "changed_elsewhere"
    tab.click("Board")
    expect tab.texts(css(".notice .alert, .notice .prose")) == told
  })
}

test "a shop that wins a later step is still told to return the part, until it has moved on" {
  play(() => {
    market = sent_market()
    reopen_with_cy_late(market)
    market.change(market.di, 550, terms(550, 13, 14))
    _ = quote(market.cy, market.part, plating, terms(10, 16, 17))
    market.award_first()
    expect on_board(market.cy) == [([1], some(:send_back))]
    market.mark_sent(market.di, 1)
    expect on_board(market.cy) == []
  })
}

test "a shop that wins its step back isn't told to return the part" {
  play(() => {
    market = detoured_market()
    market.give_up(market.di, 1)
    market.reopen_from(1)
    expect [market.cy, market.di].map(on_board) == [[([1], some(:send_back))], [([1], some(:hold))]]
    _ = quote(market.cy, market.part, joining, terms(500, 17, 17))
    market.change(market.ed, 90, terms(90, 19, 20))
    market.award_first()
    expect [market.cy, market.di].map(on_board) == [[], [([1], some(:send_back))]]
  })
}

test "canceling leaves the sent steps won, and has the part returned" with test_tabs {
  play(() => {
    market = sent_market()
    go_to(8)
    market.mark_sent(market.cy, 1)
    go_to(9)
    set_disabled("ed", true)
    expect market.troubles() == [none, none, some(:shop_disabled)]
    set_disabled("ed", false)
    expect market.troubles() == [none, none, none]
    go_to(21)
    market.reopen_from(2)
    office = market.ann.open_tab(market.address())
    office.click("Cancel part")
    office.click("Cancel it")
    expect office.is_visible("$800 in all. The later steps have been released.")

    shown = css(".agreed, .job .status, .offer .badge")
    expect market.bo.open_tab(market.address(), browser: "bo's").texts(shown)
      == ["$300 · Mar 2 – Mar 4", "Sent Mar 4", "Won"]
    expect market.cy.open_tab(market.address(), browser: "cy's").texts(shown)
      == ["$500 · Mar 6 – Mar 8", "Sent Mar 8", "Won"]
    expect on_board(signed_in("ed")) == [([2], some(:send_back))]
  })
}

test "canceling tells a kept shop that it's released, and to return the part if it was sent one" {
  play(() => {
    market = awarded_market()
    market.give_up(market.ed, 2)
    market.reopen_from(2)
    is_sent = each(false, true)
    if is_sent { market.mark_sent(market.bo, 0) }
    cancel_part(market.ann, market.part)
    expect [market.bo, market.cy, market.ed].map(on_board)
      == if is_sent {
        [[], [([1], some(:send_back))], [([2], none)]]
      } else {
        [[([0], none)], [([1], none)], [([2], none)]]
      }
  })
}
