import test_tabs { css }
import server/scenarios { anonymous, wait }
import ./helpers/accounts { designer, shop }
import ./helpers/forms { start_slow_upload }
import ./helpers/requests { attach, cancel_part, post_cold_plate }
import ./helpers/starts { open_market }
import ./main { play }
import ./parts

test "a drawing is added by the part's designer, and read by those who see the part"
    with scenarios {
  play(() => {
    (ann, bo) = (designer("ann"), shop("bo"))
    part = post_cold_plate(ann)
    expect attach(bo, part, "base.step") fails e and e.kind is :not_found
    for _ in 0..6 { attach(ann, part, "base.step") }
    expect attach(ann, part, "fins.step") fails e and e.message.contains("up to 6")

    id = copy bo.send(Server.parts.sheet(part)).drawings[0].id
    expect bo.get("/drawings/{part}/{id}").contains("A model of base.step")
    expect designer("al").get("/drawings/{part}/{id}").status() == 404
    expect anonymous().get("/drawings/{part}/{id}").status() == 401
    expect bo.send(Server.drawings.remove(part, id)) fails e and e.kind is :not_found

    cancel_part(ann, part)
    expect attach(ann, part, "fins.step") fails e and e.message.contains("canceled")
    expect ann.send(Server.drawings.remove(part, id)) fails e and e.message.contains("canceled")
  })
}

test "of several drawings, each link opens its own, and only the one that's named is removed"
    with scenarios {
  play(() => {
    ann = designer("ann")
    part = post_cold_plate(ann)
    for name in ["base", "fins", "lid"] { attach(ann, part, name) }
    fins: Text = ann.send(Server.parts.sheet(part)).drawings[1].id
    expect ann.get("/drawings/{part}/{fins}").contains("A model of fins")
    ann.send(Server.drawings.remove(part, fins))
    expect ann.send(Server.parts.sheet(part)).drawings.map(it => it.name) == ["base", "lid"]
    expect ann.get("/drawings/{part}/{fins}").status() == 404
  })
}

test "adding a drawing makes a revision, and so does removing one" with scenarios, test_tabs {
  play(() => {
    ann = designer("ann")
    tab = ann.open_tab("/parts/{post_cold_plate(ann)}")
    tab.add_file("base.step", "model/step", "A model".bytes)
    tab.type(css("input[type=file]"), "base.step")
    expect tab.texts(css(".facts div:last-child dd, .drawing a")) == ["2", "base.step"]
    tab.click("Remove base.step")
    tab.click("Remove it")
    expect tab.texts(css(".facts div:last-child dd, .drawing a")) == ["3"]
  })
}

test "a route can't be awarded while a drawing is on its way" with scenarios, test_tabs {
  play(() => {
    market = open_market()
    tab = market.ann.open_tab(market.address())
    start_slow_upload(tab, "base.step")
    expect tab.is_disabled("Award this route")
    wait(30s)
    expect tab.texts(css(".drawing a")) == ["base.step"] and tab.is_visible("No complete route yet")
  })
}

test "nothing that closes a part overtakes its drawings" with scenarios, test_tabs {
  play(() => {
    market = open_market()
    tab = market.ann.open_tab(market.address())
    names: List<Text> = each(["base.step"], ["base.step", "fins.step"])
    for name in names { start_slow_upload(tab, name) }
    (ask, confirm) = each(("Award this route", "Award for $710"), ("Cancel part", "Cancel it"))
    if not tab.is_disabled(ask) {
      tab.click(ask)
      tab.click(confirm)
    }

    // The files are sent side by side, so either may arrive first.
    wait(1m)
    saved = market.ann.send(Server.parts.sheet(market.part)).drawings
    expect saved.map(it => it.name).sorted() == names
  })
}
