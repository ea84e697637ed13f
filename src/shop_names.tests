// Before an award, a designer knows a shop only by its name.
import calls { Edit, ExportCall }
import tasks
import test_tabs
import server/backend { fake_user }
import server/saved_state
import server/scenarios { TestClient }
import ./helpers/accounts { designer, joined, set_disabled, shop }
import ./helpers/samples { on_march }
import ./main { play }
import ./profile { Company }
import ./profiles { Details }
import ./state { State }

const taken = "That name is taken by another shop."

fn named(company: Company) -> Details {
  Details { company, address: "1 Mill Lane", phone: "", processes: [] }
}

fn renaming(client: TestClient, company: Company) -> ExportCall<Details> {
  was = (client.send(Server.profiles.mine()) else panic("they have a profile")).details
  Server.profiles.update(Edit.of(was, named(company)))
}

fn bos_machining() -> TestClient {
  bo = joined("bo")
  bo.send(Server.profiles.create(:shop, named("Bo's Machining")))
  bo
}

test "a shop can't take another's name, however it's punctuated, even if that one is disabled"
    with scenarios {
  play(() => {
    (_, cy, newcomer) = (bos_machining(), shop("cy"), joined("di"))
    if each(false, true) { set_disabled("bo", true) }

    for name in ["Bo's Machining", "BOS  machining.", "Bo’s-Machining"] {
      expect newcomer.send(Server.profiles.create(:shop, named(name))) fails e
        and e.message == taken
      expect cy.send(renaming(cy, name)) fails e and e.message == taken
    }

    _ = cy.send(renaming(cy, "Bo's Machining 2"))
  })
}

test "a shop can respell its name, and frees it by taking another" with scenarios {
  play(() => {
    (bo, cy) = (bos_machining(), shop("cy"))
    _ = bo.send(renaming(bo, "BO'S MACHINING"))
    _ = bo.send(renaming(bo, "Bo's Brazing"))
    _ = cy.send(renaming(cy, "Bo's Machining"))
  })
}

test "designers' names aren't counted or restricted" with scenarios {
  play(() => {
    (bo, ann) = (bos_machining(), designer("ann"))
    joined("al").send(Server.profiles.create(:designer, named("Bo's Machining")))
    _ = bo.send(renaming(bo, "ann Co"))
    _ = shop("cy")
    _ = ann.send(renaming(ann, "cy Co"))
  })
}

test "shops that already share a name keep it, and can change their other details" {
  var before = State {}
  for id in ["bo", "cy"] {
    profiles.create(fake_user(id), edit before, :shop, named("{id} Co"))
  }

  _ = before.profiles.update("cy", row => { row.company = "BO-CO" })  // as an older release allowed

  var after = copy before, tx = saved_state.fake_tx("cy", on_march(1))
  (cy, moved) = (fake_user("cy"), Details { ..named("BO-CO"), address: "2 Forge Road" })
  expect profiles.update(cy, edit after, Edit.of(named("BO-CO"), moved)) == moved
  saved_state.run_rules(before, after, edit tx)
  expect tx.broken_rule is none

  // A designer can still tell these two apart, and Cy can't put an end to that.
  expect profiles.update(cy, edit after, Edit.of(moved, named("bo Co"))) fails calls.CallError(e)
    and e.message == taken
}

test "of several shops that ask for a free name at once, exactly one gets it" with scenarios {
  play(() => {
    askers = [shop("bo"), shop("cy"), joined("di")]
    renamings = askers[..2].map(asker => renaming(asker, "Fin Works"))
    simulate(only: [], () => {
      replies = tasks.map_index(3, i => match renamings.get(i) {
        some(call) => askers[i].post_call(call)
        none => askers[i].post_call(Server.profiles.create(:shop, named("Fin Works")))
      })

      worked = replies.map(reply => reply.status() == 200)
      expect worked.count(it => it) == 1 and replies.count(reply => reply.contains(taken)) == 2
      expect askers.map(it => it.send(Server.profiles.mine())?.details.company == "Fin Works")
        == worked
    })
  })
}

test "each form says that the name is taken, and keeps what was typed" with scenarios, test_tabs {
  play(() => {
    (_, tab) = (bos_machining(), joined("cy").open_tab("/"))
    tab.click("I run a shop")
    for i, button in ["Continue as a shop", "Save profile"] {
      tab.type("Company", "BOS  machining.")
      tab.type("Shipping address", "{i} Forge Road")
      tab.click(button)
      expect tab.is_visible(taken) and tab.attribute("Company", "aria-invalid") == "true"
      expect tab.value("Company") == "BOS  machining."
      expect tab.value("Shipping address") == "{i} Forge Road"

      tab.type("Company", "Cy's Plating {i}")
      tab.click(button)
      tab.visit("/account")
      expect tab.is_visible("Cy's Plating {i}")
    }
  })
}
