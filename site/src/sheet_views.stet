// The pieces that describe a part, on any screen.
import icons { Icon }
import ../../share/processes { Process }
import ../../src/offer { Standing }
import ../../src/parts { Sheet }
import ../../src/posting { Stage, Step }
import ./words

pub view StageBadge(stage: Stage) {
  match stage {
    :quoting => <span class="badge primary">"Open for offers"</span>
    :designer_disabled => <span class="badge">"On hold"</span>
    :overdue => <span class="badge warning">"Deadline passed"</span>
    :awarded => <span class="badge hue-1">"Awarded"</span>
    :finished => <span class="badge success">"Finished"</span>
    :canceled => <span class="badge">"Canceled"</span>
  }
}

pub view StandingBadge(standing: Standing) {
  match standing {
    :valid => <span class="badge primary">"Open"</span>
    :designer_disabled => <span class="badge">"Part on hold"</span>
    :shop_disabled => <span class="badge">"Shop has left"</span>
    :step_removed => <span class="badge">"Step removed"</span>
    :outdated => <span class="badge warning">"Needs confirming"</span>
    :expired => <span class="badge warning">"Start date passed"</span>
    :too_late => <span class="badge warning">"After the deadline"</span>
    :won => <span class="badge success">"Won"</span>
    :lost => <span class="badge">"Not chosen"</span>
    :canceled => <span class="badge">"Part canceled"</span>
  }
}

// The first cell of a table's row, whose link covers that row.
pub view PartLink(id: Str, title: Str, designer: Str) {
  <span class="part-link">
    <a class="row-link" href="/parts/{id}">{title}</a>
    <small class="muted">{designer}</small>
  </span>
}

// A part's steps in a line, with those that a shop does picked out.
pub view StepChain(steps: [Step], picked: [Process] = []) {
  <span class="step-chain">
    for i, step in steps {
      if i > 0 { <Icon name={icons.chevron_right}/> }
      <span class="badge" class.primary={picked.has(step.process)}>{step.process.label}</span>
    }
  </span>
}

pub view StepHeading(number: Int, step: Step) {
  <div class="step-heading">
    <span class="step-number">"{number}"</span>
    <div><h3>{step.process.label}</h3><p class="muted">{step.detail}</p></div>
  </div>
}

pub view Facts(sheet: Sheet) {
  live work = sheet.posting.work

  <dl class="facts">
    <div><dt>"Material"</dt><dd>{@work.material}</dd></div>
    <div><dt>"Quantity"</dt><dd>{@work.quantity.with_commas()}</dd></div>
    <div><dt>"Deadline"</dt><dd>{words.weekday_and_day(sheet.posting.deadline)}</dd></div>
    <div><dt>"Shipping time"</dt><dd>{words.days(sheet.posting.shipping_days)}</dd></div>
    <div><dt>"Revision"</dt><dd>"{sheet.revision}"</dd></div>
  </dl>
  if not @work.notes.is_blank() { <p class="prose">{@work.notes}</p> }
}
