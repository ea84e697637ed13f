// A designer posts and revises parts through the page.
import test_tabs { css }
import server/scenarios
import ./helpers/accounts { designer, shop }
import ./helpers/requests { post_cold_plate }
import ./main { play }

with scenarios, test_tabs

test "a designer lists the steps, puts them in order and posts the part" {
  play(() => {
    tab = designer("ann").open_tab("/new")
    tab.type("Part name", "Vapor chamber")
    tab.type("Material", "Copper")
    tab.type("Quantity", "1200")
    tab.type("Details of step 3", "Nickel")
    tab.click("Remove step 2")
    tab.click("Add a step")
    tab.type("Process of step 3", "Lapping")
    tab.type("Details of step 3", "Flat to 10 µm")
    tab.press_in(css("li:last-child button:not(.ghost)"), "space")
    tab.press("up")
    tab.press("space")
    tab.type("Deadline", "2027-02-28")
    tab.click("Post to the board")
    expect tab.is_visible("That date has already passed.")

    tab.type("Deadline", "2027-03-19")
    tab.click("Post to the board")
    expect tab.texts(css(".facts dd")) == ["Copper", "1,200", "Fri, Mar 19", "2 days", "1"]
    expect tab.texts(css(".step-heading h3")) == ["Cutting", "Lapping", "Plating"]
    expect tab.texts(css(".step-heading p")) == ["", "Flat to 10 µm", "Nickel"]
  })
}

test "a designer revises a part and then cancels it, and a shop is offered neither" {
  play(() => {
    ann = designer("ann")
    address = "/parts/{post_cold_plate(ann)}"
    expect not shop("bo").open_tab(address).is_visible("Edit part")

    tab = ann.open_tab(address)
    tab.click("Edit part")
    tab.type("Quantity", "6")
    tab.type("Shipping days", "1")
    tab.click("Save")
    expect tab.texts(css(".facts dd")) == ["C110 copper", "6", "Sat, Mar 20", "1 day", "2"]

    tab.click("Cancel part")
    tab.click("Cancel it")
    expect tab.is_visible("Canceled") and not tab.is_visible("Edit part")
  })
}

test "a part that's being written outlasts a reload, until it's saved or given up" {
  play(() => {
    ann = designer("ann")
    (address, save) =
      each((Text("/new"), "Post to the board"), ("/parts/{post_cold_plate(ann)}/edit", "Save"))
    tab = ann.open_tab(address)
    tab.type("Part name", "Vapor chamber")
    tab.type("Material", "Copper")
    tab.click("Remove step 1")
    tab.click("Add a step")
    tab.type("Process of step 3", "Lapping")
    tab.type("Deadline", "2027-03-19")
    tab.reload()
    expect tab.value("Part name") == "Vapor chamber"
    expect [1, 2, 3].map(n => tab.value("Process of step {n}")) == ["joining", "plating", "lapping"]

    is_saved = each(true, false)
    tab.click(if is_saved { save } else { "Cancel" })
    if is_saved {
      expect tab.texts(css(".step-heading h3")) == ["Joining", "Plating", "Lapping"]
    }

    tab.visit(address)
    expect (tab.value("Part name") == "Vapor chamber") == (is_saved and address != "/new")
  })
}
