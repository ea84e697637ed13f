import test_tabs { css }
import server/scenarios { wait }
import ./helpers/accounts { set_disabled }
import ./helpers/market { go_to }
import ./helpers/samples { march }
import ./helpers/starts { awarded_market }
import ./main { play }

with scenarios

test "a step is late only once its turn has come, and its due day has ended" {
  play(() => {
    market = awarded_market()
    go_to(4)
    expect market.troubles() == [none, none, none]
    if each(true, false) {
      market.mark_sent(market.bo, 0)
      go_to(8)
      expect market.troubles() == [none, none, none]
      go_to(13)
      expect market.troubles() == [none, some(:late), none]
    } else {
      go_to(13)
      expect market.troubles() == [some(:late), none, none]
    }
  })
}

test "a step is in trouble as soon as the one before is sent too late, until it's sent itself" {
  play(() => {
    market = awarded_market()
    go_to(5)
    market.mark_sent(market.bo, 0)
    expect market.troubles() == [none, some(:arrives_late(march(7))), none]
    go_to(8)
    market.mark_sent(market.cy, 1)
    expect market.troubles() == [none, none, none]
  })
}

test "a shop that's holding the part isn't late, and a sent step is never in trouble" {
  play(() => {
    market = awarded_market()
    if each(true, false) {
      market.mark_sent(market.bo, 0)
      set_disabled("bo", true)
    }

    market.give_up(market.cy, 1)
    go_to(6)
    expect market.troubles() == [none, some(:given_up), none]
  })
}

test "a disabled shop's step is in trouble until it's enabled, and the shop before is warned"
    with test_tabs {
  play(() => {
    market = awarded_market()
    tab = market.bo.open_tab(market.address())
    for is_disabled in [true, false] {
      set_disabled("cy", is_disabled)
      wait(5s)
      expect market.troubles() == [none, if is_disabled { :shop_disabled } else { none }, none]
      expect tab.has_text(css(".job"), "Ask the designer before you send it.") == is_disabled
    }
  })
}

test "the designer's list flags the part, and its screen says which steps and why" with test_tabs {
  play(() => {
    market = awarded_market()
    go_to(5)
    tab = market.ann.open_tab("/")
    expect tab.texts(css("td:nth-child(3) .badge")) == ["Awarded", "In trouble"]
    tab.click("Cold plate")
    expect tab.texts(css(".trouble p"))
      == ["There's trouble with step 1 (Cutting). bo Co is late, and was due to send it on Mar 4."]

    market.mark_sent(market.bo, 0)
    set_disabled("ed", true)
    wait(5s)
    expect tab.texts(css(".trouble p")) == [
      "There's trouble with step 2 (Joining). The step before was sent too late. It arrives on Mar 7, and cy Co needs it on Mar 6.",
      "There's trouble with step 3 (Plating). The account of ed Co has been disabled.",
    ]

    market.give_up(market.cy, 1)
    wait(5s)
    expect tab.texts(css(".trouble p"))[0].ends_with("(Joining). cy Co has given it up.")
  })
}
