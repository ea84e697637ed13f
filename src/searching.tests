// The search boxes of the lists.
import test_tabs { BrowserTab, css }
import server/scenarios { TestClient, wait }
import ../share/limits { max_steps }
import ../share/processes { Process }
import ./helpers/accounts { designer, shop }
import ./helpers/requests { post_cold_plate, quote }
import ./helpers/samples { cold_plate, terms }
import ./helpers/starts { reopened_market }
import ./main { play }
import ./parts
import ./posting { Step }

with scenarios, test_tabs

fn post_part(owner: TestClient, title: Str, processes: [Process]) -> Text {
  var posting = cold_plate()
  posting.work.title = title
  posting.work.steps =
    List.filled_by(processes.size, id => Step { id, process: processes[id], detail: "" })
  owner.send(Server.parts.post(posting))
}

// The titles of the rows that are found.
fn search(tab: BrowserTab, words: Str) -> List<Text> {
  tab.type(css("input[type=search]"), words)
  wait(1s)
  tab.texts(css(".row-link"))
}

test "the board and a designer's list find a part by its processes" {
  play(() => {
    ann = designer("ann")
    _ = post_cold_plate(ann)
    _ = post_part(ann, "Fin stack", [:skiving, :anodizing])
    board = shop("ed", [:plating]).open_tab("/")
    for tab in [ann.open_tab("/"), copy board] {
      expect search(tab, "Plating") == ["Cold plate"] and search(tab, "plating") == ["Cold plate"]
      expect search(tab, "Anodizing") == ["Fin stack"] and search(tab, "Lapping") == []
    }

    board.click("Only work that we do")
    expect search(board, "Anodizing") == [] and search(board, "Plating") == ["Cold plate"]
  })
}

fn check_every_process(tab: BrowserTab) {
  rows = css("tbody tr:has(.row-link)")
  all = tab.texts(rows)
  expect not all.is_empty()
  for process in Process.all {
    _ = search(tab, process.label)
    expect tab.texts(rows) == all.filter(row => row.contains(process.label))
  }
}

// Between them, the parts have each process at each position, and two are without it.
test "in every list, a process finds just the rows that show it" {
  play(() => {
    (ann, bo) = (designer("ann"), shop("bo"))
    for first in 0..Process.all.size {
      processes = List.filled_by(max_steps, at => Process.all[(first + at) % Process.all.size])
      _ = quote(bo, post_part(ann, "Part {first}", processes), 0, terms(100, 2, 4))
    }

    for (client, address) in [(ann, "/"), (bo, "/"), (bo, "/offers")] {
      check_every_process(client.open_tab(address))
    }
  })
}

test "the board doesn't find a reopened part by a kept step, which its row leaves out" {
  play(() => {
    market = reopened_market()
    for client in [market.ann, market.di] { check_every_process(client.open_tab("/")) }
  })
}
