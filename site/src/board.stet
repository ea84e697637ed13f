// The parts that a shop can quote for, with the nearest deadline first.
import extra/data_table { column, DataTable }
import ../../share/processes { Process }
import ../../src/lists { OpenPart }
import ./my_offers { ToDo }
import ./notice_views { BoardNotices }
import ./sheet_views { PartLink, StepChain }
import ./words

pub view Board(processes: List<Process>) {
  var is_narrowed = false
  live parts = Server.lists.board()
  live shown =
    @parts?.filter(part => not @is_narrowed or part.steps.any(step => processes.has(step.process)))
  live columns = [
    column("title", "Part", cell_class: "wrap", also_shows: ["designer"]),
    column("process_labels", "Steps", sortable: false),
    column("material", "Material", cell_class: "wrap"),
    column("quantity", "Quantity"),
    column("deadline", "Deadline"),
    column("own_offer_count", "Your offers"),
  ]
  live table = data_table.table(@shown, part => part.id, @columns)

  <title>"The board"</title>
  <header><hgroup><h1>"The board"</h1><p>"Parts that are open for offers."</p></hgroup></header>
  <BoardNotices/>
  <ToDo/>
  <DataTable table={@table} label="Open parts" empty="There's nothing to quote for right now.">
    view filters() {
      if not processes.is_empty() {
        <label>
          <input type="checkbox" role="switch" checked={edit @is_narrowed}/>"Only work that we do"
        </label>
      }
    }
    view cell(part, field) {
      match field {
        "title" => <PartLink id={part.id} title={part.title} designer={part.designer}/>
        "process_labels" => <StepChain steps={part.steps} picked={processes}/>
        "deadline" => "{words.day(part.deadline)}"
        else => "{@table.cell_text(part, field)}"
      }
    }
  </DataTable>
}
