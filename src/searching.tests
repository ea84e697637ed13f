// The search boxes of the lists.
import test_tabs { BrowserTab, css }
import server/scenarios { TestClient, wait }
import ../share/processes { Process }
import ./main { play }
import ./parts { cold_plate, post_cold_plate }
import ./posting { Step }
import ./profiles { designer, shop }

with scenarios, test_tabs

fn post_part(owner: TestClient, title: Str, processes: [Process]) -> Text {
  var posting = cold_plate()
  posting.work.title = title
  posting.work.steps =
    List.filled_by(processes.size, id => Step { id, process: processes[id], detail: "" })
  owner.send(Server.parts.post(posting))
}

// The titles of the rows that are found.
fn search(tab: BrowserTab, words: Str) -> List<Text> {
  tab.type(css("input[type=search]"), words)
  wait(1s)
  tab.texts(css(".row-link"))
}

test "the board and a designer's list find a part by its processes" {
  play(() => {
    ann = designer("ann")
    _ = post_cold_plate(ann)
    _ = post_part(ann, "Fin stack", [:skiving, :anodizing])
    board = shop("ed", [:plating]).open_tab("/")
    for tab in [ann.open_tab("/"), copy board] {
      expect search(tab, "Plating") == ["Cold plate"] and search(tab, "plating") == ["Cold plate"]
      expect search(tab, "Anodizing") == ["Fin stack"] and search(tab, "Lapping") == []
    }

    board.click("Only work that we do")
    expect search(board, "Anodizing") == [] and search(board, "Plating") == ["Cold plate"]
  })
}
