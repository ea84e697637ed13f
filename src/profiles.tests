import test_tabs { open_tab }
import server/scenarios
import ./helpers/accounts { details_of, join_by_form, joined, shop }
import ./main { play }

test "a newcomer sets up a shop, and later moves it" with scenarios, test_tabs {
  play(() => {
    tab = open_tab("/")
    join_by_form(tab, "bo")
    tab.click("I run a shop")
    tab.type("Company", "Bo's Brazing")
    tab.type("Shipping address", " ")
    tab.type("What your shop does", "joi")
    tab.click("Joining")
    tab.click("Continue as a shop")
    expect tab.is_visible("Enter an address of up to 300 characters.")
    tab.type("Shipping address", "1 Mill Lane")
    tab.click("Continue as a shop")

    tab.click("Your account")
    tab.type("Shipping address", "2 Forge Road")
    tab.click("Save profile")
    tab.reload()
    expect tab.value("Company") == "Bo's Brazing" and tab.is_visible("Joining")
    expect tab.value("Shipping address") == "2 Forge Road"
  })
}

test "a shop can't set itself up again as a designer" with scenarios {
  play(() => {
    bo = shop("bo")
    expect bo.send(Server.profiles.create(:designer, details_of("bo", []))) fails e
      and e.message == "You've already set up your profile."
    expect bo.send(Server.profiles.mine())?.side == :shop
  })
}

// handoffs.tests has who is really sent each address.
test "each side is told who will get its address" with scenarios, test_tabs {
  play(() => {
    (side, readers) = each(
      ("I design parts", "every shop on the route"),
      ("I run a shop", "the designer and the shops just before and after you"),
    )
    tab = joined("ann").open_tab("/")
    tab.click(side)
    expect tab.is_visible("Your address and phone are shared only after an award, with {readers}.")
  })
}

test "signing out clears every tab" with scenarios, test_tabs {
  play(() => {
    tab = open_tab("/")
    join_by_form(tab, "ann")
    open_tab("/").click("Sign out")
    expect tab.is_visible("Sign in") and not tab.is_visible("I design parts")
  })
}
