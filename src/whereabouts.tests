// Who is told where the part is, and which of them are told the shop's name. helpers/starts.tests
// has the figures.
import server/scenarios { TestClient, wait }
import ./helpers/accounts { designer, shop, signed_in }
import ./helpers/market { go_to, Market }
import ./helpers/requests { cancel_part, quote }
import ./helpers/samples { joining, march, plating, terms }
import ./helpers/starts {
  awarded_market, detoured_market, open_market, reopen_with_cy_late, reopened_market, sent_market,
}
import ./main { play }

with scenarios

fn line_for(market: Market, client: TestClient) -> Line? {
  client.send(Server.whereabouts.line(market.part))
}

// What Ann, Bo, Cy, Di and Ed are each told of the shop. Any who have a line must have this one.
fn shops_named(market: Market, position: Size, expected: Situation) -> List<Text> {
  [market.ann, market.bo, market.cy, market.di, market.ed].map(client => {
    told = line_for(market, client) else return "no line"
    :unfinished(at, name, how) = told else panic("it isn't finished")
    expect (at, how) == (position, expected)
    name else "unnamed"
  })
}

test "only the designer and the shops that have a step are sent a line" {
  play(() => {
    market = awarded_market()
    expect shops_named(market, 0, :due(march(4)))
      == ["bo Co", "bo Co", "bo Co", "no line", "unnamed"]
    for stranger in [designer("al"), signed_in("admin"), shop("fay")] {
      expect line_for(market, stranger) fails e and e.kind is :not_found
    }
  })
}

test "the part arrives at midnight Pacific" {
  play(() => {
    market = sent_market()
    go_to(5)
    wait(12h - 1m)
    expect line_for(market, market.cy) == :unfinished(1, "cy Co", :on_its_way(march(6), false))
    wait(1m)
    expect line_for(market, market.cy) == :unfinished(1, "cy Co", :due(march(8)))
  })
}

test "there's no line before the first award" {
  play(() => {
    market = open_market()
    for client in [market.ann, market.bo] {
      expect line_for(market, client) fails e and e.kind is :not_found
    }
  })
}

test "a shop that has sent its step keeps its line, which names only its neighbor" {
  play(() => {
    market = sent_market()
    expect shops_named(market, 1, :on_its_way(march(6), false))
      == ["cy Co", "cy Co", "cy Co", "no line", "cy Co"]
    go_to(8)
    market.mark_sent(market.cy, 1)
    expect shops_named(market, 2, :on_its_way(march(10), false))
      == ["ed Co", "unnamed", "ed Co", "no line", "ed Co"]
  })
}

test "a released shop has no line, and nor has one that finds the part on the board" {
  play(() => {
    market = reopened_market()
    expect shops_named(market, 0, :held) == ["bo Co", "bo Co", "no line", "no line", "no line"]
    expect line_for(market, shop("fay")) is none
  })
}

test "a released shop that has the part is named only to the designer" {
  play(() => {
    market = sent_market()
    go_to(5)
    market.give_up(market.cy, 1)
    market.reopen_from(1)
    named: List<Text> = ["cy Co", "unnamed", "no line", "no line", "no line"]
    expect shops_named(market, 1, :on_its_way(march(6), false)) == named
    go_to(6)
    expect shops_named(market, 1, :held) == named
  })
}

test "a shop isn't told who gets the part through the designer, even once that shop is released" {
  play(() => {
    market = detoured_market()
    expect shops_named(market, 1, :on_its_way(march(13), true))
      == ["di Co", "unnamed", "no line", "di Co", "di Co"]
    market.give_up(market.di, 1)
    market.reopen_from(1)
    named: List<Text> = ["di Co", "unnamed", "no line", "no line", "no line"]
    expect shops_named(market, 1, :on_its_way(march(13), true)) == named
    go_to(13)
    expect shops_named(market, 1, :held) == named
  })
}

test "a kept shop is told that it has the part itself, if it's released from the next step" {
  play(() => {
    market = reopened_market()
    _ = quote(market.bo, market.part, joining, terms(700, 4, 5))
    market.confirm(market.ed, 80)
    market.award_first()
    market.mark_sent(market.bo, 0)
    market.give_up(market.bo, 1)
    market.reopen_from(1)
    expect shops_named(market, 1, :held) == ["bo Co", "bo Co", "no line", "no line", "no line"]
  })
}

test "a shop isn't told that its neighbor has a later step too" {
  play(() => {
    market = reopened_market()
    market.confirm(market.cy, 500)
    _ = quote(market.cy, market.part, plating, terms(10, 8, 9))
    market.award_first()
    market.mark_sent(market.bo, 0)
    market.mark_sent(market.cy, 1)
    expect shops_named(market, 2, :due(march(9)))
      == ["cy Co", "unnamed", "cy Co", "no line", "no line"]
  })
}

test "a canceled part has no line, even for a shop whose step stands" {
  play(() => {
    market = sent_market()
    reopen_with_cy_late(market)
    cancel_part(market.ann, market.part)
    expect shops_named(market, 1, :held).all(it => it == "no line")
  })
}
