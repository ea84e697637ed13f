// A designer's parts, newest first.
import icons { Icon }
import extra/data_table { column, DataTable }
import ../../src/lists { OwnPart }
import ./sheet_views { StageBadge, StepChain }
import ./words

pub view MyParts() {
  live parts = Server.lists.my_parts()
  live columns = [
    column("title", "Part", cell_class: "wrap"),
    column("process_labels", "Steps", sortable: false),
    column("stage", "Status", searchable: false, also_shows: ["is_in_trouble"]),
    column("deadline", "Deadline"),
    column("offer_count", "Offers"),
    column("total", "Best route"),
  ]
  live table = data_table.table(@parts, part => part.id, @columns)

  <title>"Your parts"</title>
  <header>
    <hgroup>
      <h1>"Your parts"</h1><p>"Each with its cheapest route, or the one that you awarded."</p>
    </hgroup>
    <a class="button primary" href="/new"><Icon name={icons.plus}/>"Post a part"</a>
  </header>
  if @parts?.is_empty() == true {
    <div class="empty">
      <Icon name={icons.heater}/>
      <h2>"Nothing posted yet"</h2>
      <p>
        "List a part's steps and its deadline. As shops quote, their offers are linked into routes."
      </p>
    </div>
  } else {
    <DataTable table={@table} label="Your parts" cell={PartCell}/>
  }
}

view PartCell(part: OwnPart, field: Text) {
  match field {
    "title" => <a class="row-link" href="/parts/{part.id}">{part.title}</a>
    "process_labels" => <StepChain steps={part.steps}/>
    "stage" => {
      <span class="row">
        <StageBadge stage={part.stage}/>
        if part.is_in_trouble { <span class="badge danger">"In trouble"</span> }
      </span>
    }
    "deadline" => "{words.day(part.deadline)}"
    "offer_count" => "{part.offer_count}"
    else => {
      if (part.total, part.finishes_on) is (some(total), some(date)) {
        <span>
          <strong>{words.price(total)}</strong><span class="muted">" by {words.day(date)}"</span>
        </span>
      } else {
        <span class="muted">"No route"</span>
      }
    }
  }
}
