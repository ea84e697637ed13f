// The line that says where the part is. Each screen is opened once and never reloaded, so these
// also show that it keeps up with changes and with the day. helpers/starts.tests has the figures.
import test_tabs { BrowserTab, css }
import server/scenarios { TestClient, wait }
import ./helpers/market { go_to, Market }
import ./helpers/requests { cancel_part, quote }
import ./helpers/samples { joining, terms }
import ./helpers/starts {
  awarded_market, leave_only_dis_route, open_market, open_small_market, reopen_with_cy_late,
  sent_market,
}
import ./main { play }

with scenarios, test_tabs

const everyone: [Str] = ["ann", "bo", "cy", "di", "ed"]

// Each person's name, and their tab.
fn open_screens(market: Market, names: [Str]) -> List<(Text, BrowserTab)> {
  Market { ann, bo, cy, di, ed, .. } = market
  clients: List<(Text, TestClient)> = [("ann", ann), ("bo", bo), ("cy", cy), ("di", di), ("ed", ed)]
  clients
    .filter(it => names.has(it.0))
    .map(((name, client)) => (name, client.open_tab(market.address(), browser: name)))
}

// Each line that's shown, after the names of those who see it.
fn lines_on(screens: [(Text, BrowserTab)]) -> List<Text> {
  wait(5s)
  var readers = Map<Text, List<Text>>()
  for (name, tab) in screens {
    expect tab.count(css(".facts")) == 1
    for line in tab.texts(css(".whereabouts-line")) { readers.get_or_insert(line, []).push(name) }
  }

  readers.map((line, names) => "{names.join(" ")}: {line}")
}

test "the line appears with the award" {
  play(() => {
    market = open_market()
    screens = open_screens(market, ["ann", "bo"])
    expect lines_on(screens) == []
    market.award_first()
    expect lines_on(screens) == ["ann bo: At bo Co for step 1 (Cutting), due out Mar 4."]
  })
}

test "the part is at the first shop, and becomes late there" {
  play(() => {
    screens = open_screens(awarded_market(), everyone)
    for (day, state) in [
      (1, "due out Mar 4"), (4, "due out Mar 4"), (5, "1 day late"), (6, "2 days late"),
    ] {
      go_to(day)
      expect lines_on(screens) == [
        "ann bo cy: At bo Co for step 1 (Cutting), {state}.",
        "ed: At another shop for step 1 (Cutting), {state}.",
      ]
    }
  })
}

test "the line follows the part from shop to shop, and back to the designer" {
  play(() => {
    market = sent_market()
    screens = open_screens(market, everyone)
    for day in [4, 5] {
      go_to(day)
      expect lines_on(screens)
        == ["ann bo cy ed: On its way to cy Co for step 2 (Joining), expected Mar 6."]
    }

    go_to(6)
    expect lines_on(screens) == ["ann bo cy ed: At cy Co for step 2 (Joining), due out Mar 8."]
    go_to(8)
    market.mark_sent(market.cy, 1)
    expect lines_on(screens) == [
      "ann cy ed: On its way to ed Co for step 3 (Plating), expected Mar 10.",
      "bo: On its way to another shop for step 3 (Plating), expected Mar 10.",
    ]

    go_to(12)
    market.mark_sent(market.ed, 2)
    for day in [12, 25] {
      go_to(day)
      expect lines_on(screens) == ["ann bo cy ed: Finished, and sent to ann Co on Mar 12."]
    }
  })
}

test "a part that was sent late is on its way, and then late at the next shop" {
  play(() => {
    market = awarded_market()
    screens = open_screens(market, ["ann", "cy"])
    go_to(8)
    market.mark_sent(market.bo, 0)
    go_to(9)
    expect lines_on(screens)
      == ["ann cy: On its way to cy Co for step 2 (Joining), expected Mar 10."]
    go_to(10)
    expect lines_on(screens) == ["ann cy: At cy Co for step 2 (Joining), 2 days late."]
  })
}

test "a part is held from when the next step is given up until there's a new award" {
  play(() => {
    market = awarded_market()
    screens = open_screens(market, everyone)
    go_to(3)
    market.give_up(market.cy, 1)
    expect lines_on(screens) == [
      "ann bo cy: At bo Co for step 1 (Cutting), held for a new award.",
      "ed: At another shop for step 1 (Cutting), held for a new award.",
    ]

    market.reopen_from(1)
    expect lines_on(screens) == ["ann bo: At bo Co for step 1 (Cutting), held for a new award."]
    go_to(6)
    market.confirm(market.di, 550)
    market.confirm(market.ed, 60)
    market.award_first()
    expect lines_on(screens) == [
      "ann bo di: At bo Co for step 1 (Cutting), due out Mar 6.",
      "ed: At another shop for step 1 (Cutting), due out Mar 6.",
    ]
  })
}

test "a released shop holds the part, which then goes on through the designer" {
  play(() => {
    market = sent_market()
    screens = open_screens(market, everyone)
    reopen_with_cy_late(market)
    expect lines_on(screens) == [
      "ann: At cy Co for step 2 (Joining), held for a new award.",
      "bo: At another shop for step 2 (Joining), held for a new award.",
    ]

    leave_only_dis_route(market)
    market.award_first()
    expect lines_on(screens) == [
      "ann di ed: On its way to di Co for step 2 (Joining), through ann Co, expected Mar 13.",
      "bo: On its way to another shop for step 2 (Joining), through ann Co, expected Mar 13.",
    ]

    go_to(13)
    expect lines_on(screens) == [
      "ann di ed: At di Co for step 2 (Joining), due out Mar 14.",
      "bo: At another shop for step 2 (Joining), due out Mar 14.",
    ]
  })
}

test "the line says that a step is given up, and goes when no step is kept" {
  play(() => {
    market = awarded_market()
    screens = open_screens(market, everyone)
    go_to(3)
    market.give_up(market.bo, 0)
    expect lines_on(screens) == [
      "ann bo cy: At bo Co for step 1 (Cutting), given up.",
      "ed: At another shop for step 1 (Cutting), given up.",
    ]

    market.reopen_from(0)
    expect lines_on(screens) == []
  })
}

test "the line goes when the part is canceled" {
  play(() => {
    market = sent_market()
    screens = open_screens(market, everyone)
    reopen_with_cy_late(market)
    cancel_part(market.ann, market.part)
    expect lines_on(screens) == []
  })
}

test "a part that stays in one shop is there for the next step at once" {
  play(() => {
    market = open_small_market()
    _ = quote(market.bo, market.part, joining, terms(200, 4, 6))
    market.award_first()
    screens = open_screens(market, ["ann", "bo"])
    go_to(4)
    market.mark_sent(market.bo, 0)
    expect lines_on(screens) == ["ann bo: At bo Co for step 2 (Joining), due out Mar 6."]
  })
}
