// The line that says where an awarded part is now.
import icons { Icon }
import ../../src/parts { Sheet }
import ../../src/whereabouts { Line }
import ./words

pub view WhereaboutsLine(sheet: Sheet) {
  live loaded = Server.whereabouts.line(sheet.id)

  some(some(line)) = @loaded else return

  <p class="whereabouts-line" role="status">
    <Icon name={icons.map_pin} class="pin"/>{in_words(sheet, line)}
  </p>
}

fn in_words(sheet: Sheet, line: Line) -> Text {
  match line {
    :finished(sent_on) => "Finished, and sent to {sheet.designer} on {words.day(sent_on)}."
    :unfinished(position, shop, situation) => {
      place: Text = "{shop else "another shop"} for {words.step(sheet, position)}"
      match situation {
        :on_its_way(expected_on, is_through_designer) => {
          detour: Text = if is_through_designer { ", through {sheet.designer}" } else { "" }
          "On its way to {place}{detour}, expected {words.day(expected_on)}."
        }
        :due(date) => "At {place}, due out {words.day(date)}."
        :late(days) => "At {place}, {words.days(days)} late."
        :held => "At {place}, held for a new award."
        :given_up => "At {place}, given up."
      }
    }
  }
}
