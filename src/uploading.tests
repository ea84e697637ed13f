// An upload belongs to its own part, wherever the designer goes meanwhile.
import test_tabs { BrowserTab, css, in_row }
import server/scenarios { wait }
import ./helpers/forms { start_slow_upload }
import ./helpers/market { Market }
import ./helpers/requests { quote }
import ./helpers/samples { cold_plate, cutting, terms }
import ./helpers/starts { open_market, open_small_market }
import ./main { play }
import ./parts

with scenarios, test_tabs

// It has one step, and a route.
fn post_part(market: Market, title: Str) -> Text {
  var posting = cold_plate()
  posting.work.title = title
  posting.work.steps.truncate(1)
  part = market.ann.send(Server.parts.post(posting))
  _ = quote(market.bo, part, cutting, terms(50, 2, 4))
  part
}

fn open_part(tab: BrowserTab, title: Str) {
  tab.click("Parts")
  tab.click(title)
}

fn fail_to_upload(tab: BrowserTab, name: Str) {
  tab.add_file(name, "model/step", "A model".bytes)
  tab.set_network(:offline)
  tab.type(css("input[type=file]"), name)
  wait(45s)
  tab.set_network(:ok)
  wait(5s)
}

test "a failed upload is listed only on its own part, where it can be tried again" {
  play(() => {
    market = open_market()
    other = post_part(market, "Part B")
    tab = market.ann.open_tab(market.address())
    fail_to_upload(tab, "a.step")
    open_part(tab, "Part B")
    expect not tab.screen().contains("a.step")

    open_part(tab, "Cold plate")
    tab.click(css(".uploads button", text: "Try again"))
    wait(5s)
    expect tab.texts(css(".drawing a")) == ["a.step"]
    expect market.revision() == 2 and market.ann.send(Server.parts.sheet(other)).revision == 1
  })
}

test "a running upload isn't listed on another part, and doesn't hold up its award" {
  play(() => {
    market = open_market()
    _ = post_part(market, "Part B")
    tab = market.ann.open_tab(market.address())
    start_slow_upload(tab, "a.step")
    open_part(tab, "Part B")
    expect not tab.screen().contains("a.step")
    tab.click("Award this route")
    tab.click("Award for $50")
    expect tab.is_visible("The awarded route")

    open_part(tab, "Cold plate")
    expect tab.screen().contains("a.step") and tab.is_disabled("Award this route")
    wait(30s)
    expect tab.texts(css(".drawing a")) == ["a.step"]
  })
}

test "an upload that fails while the designer is on another part says which it was for" {
  play(() => {
    market = open_market()
    other = post_part(market, "Part B")
    tab = market.ann.open_tab("/parts/{other}")
    open_part(tab, "Cold plate")
    tab.add_file("a.step", "model/step", "A model".bytes)
    tab.set_network(:offline)
    tab.type(css("input[type=file]"), "a.step")
    tab.back()
    tab.back()
    wait(45s)
    tab.set_network(:ok)
    wait(10s)
    expect tab.texts(css("h1, .uploads")) == ["Part B"]
    expect tab.screen().contains("a.step: For Cold plate. The server can't be reached.")

    open_part(tab, "Cold plate")
    tab.click(css(".uploads button", text: "Try again"))
    wait(5s)
    expect tab.texts(css(".drawing a")) == ["a.step"]
  })
}

// ## Wherever the designer goes

type Move = go_to_other_part | start_upload | fail_upload | try_again | let_uploads_finish
type Moves = List<Move> where it.size <= 6  // which is as many drawings as a part can have

// The model of a file. `part` is a position in `titles`.
type Fate = running | failed | saved
data Upload { name: Text, part: Size, fate: Fate }

const titles: [Str] = ["Part A", "Part B"]

fn finish(edit files: List<Upload>) {
  wait(15s)
  for edit file in files {
    if file.fate is :running { file.fate = :saved }
  }
}

test "a part's screen lists, retries and waits for just its own uploads" (moves: Moves) {
  set_time_limit(5m)
  play(() => {
    market = open_small_market()
    ids = titles.map(title => post_part(market, title))
    tab = market.ann.open_tab("/parts/{ids[0]}")
    var here: Size = 0, files = List<Upload>()
    for i, move in moves {
      name = "file-{i}.step"
      match move {
        :go_to_other_part => {
          here = 1 - here
          open_part(tab, titles[here])
        }
        :start_upload => {
          start_slow_upload(tab, name)
          files.push(Upload { name, part: here, fate: :running })
        }
        :fail_upload => {
          finish(edit files)
          fail_to_upload(tab, name)
          files.push(Upload { name, part: here, fate: :failed })
        }
        :try_again => {
          at = files.find_where(it => it.part == here and it.fate is :failed) else continue
          finish(edit files)
          tab.click(in_row(files[at].name, css("button", text: "Try again")))
          files[at].fate = :saved
        }
        :let_uploads_finish => finish(edit files)
      }

      wait(1s)
      for file in files {
        expect tab.screen().contains(file.name) == (file.part == here)
      }

      own = files.filter(it => it.part == here)
      if not own.any(it => it.fate is :saved) {
        expect tab.is_disabled("Award this route") == own.any(it => it.fate is :running)
      }
    }

    finish(edit files)
    for part, id in ids {
      expect market.ann.send(Server.parts.sheet(id)).drawings.map(it => it.name).sorted()
        == files.filter(it => it.part == part and it.fate is :saved).map(it => it.name)
    }
  })
}
