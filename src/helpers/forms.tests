// What people do on a part's screen.
import test_tabs { BrowserTab, css }
import time { Date }

// Opens the form for a new offer, and fills it in without sending it.
pub fn type_offer(tab: BrowserTab, step_number: Int, price: Str, needs_on: Date, sends_on: Date) {
  tab.click("Quote for step {step_number}")
  tab.type("Price in dollars", price)
  tab.type("You need it on", "{needs_on}")
  tab.type("You send it on", "{sends_on}")
}

pub fn withdraw_offer(tab: BrowserTab, dollars: Int) {
  tab.click("Withdraw the ${dollars} offer")
  tab.click("Withdraw it")
}

// The file takes ten seconds to reach the server.
pub fn start_slow_upload(tab: BrowserTab, name: Str) {
  tab.add_file(name, "model/step", "A model".bytes)
  tab.set_network(:late_request(10s))
  tab.type(css("input[type=file]"), name)
  tab.set_network(:ok)
}
