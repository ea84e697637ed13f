// The lists that people start from: a designer's parts, the board, and a shop's offers.
import fields
import json { Json }
import time { Date }
import server/backend { Now, User }
import ../share/calendar { day_at }
import ../share/processes { Process }
import ./access
import ./access { Unsealed }
import ./comparing
import ./offer { Standing, Usd }
import ./posting { Part, Stage, Step }
import ./progress
import ./progress { Progress }
import ./state { State }

// `total` and `finishes_on` are the awarded route's, or until then the cheapest one's.
pub data OwnPart {
  id: Text,
  title: Text,
  steps: List<Step>,
  process_labels: Text,  // for the search
  deadline: Date,
  stage: Stage,
  is_in_trouble: Bool,
  offer_count: Int,
  total: Usd?,
  finishes_on: Date?,
}

pub data OpenPart {
  id: Text,
  title: Text,
  designer: Text,
  material: Text,
  quantity: Int,
  steps: List<Step>,
  process_labels: Text,  // for the search
  deadline: Date,
  own_offer_count: Int,
}

// `process` is none if the step has been removed, and `progress` and `due_on` unless the offer has
// won.
pub data ListedOffer {
  id: Text,
  part_id: Text,
  title: Text,
  designer: Text,
  process: Process?,
  process_label: Text?,  // for the search, which would otherwise go by the case's name
  price: Usd,
  needs_on: Date,
  sends_on: Date,
  standing: Standing,
  was_reopened: Bool,
  progress: Progress?,
  due_on: Date?,
}

pub OwnPart is fields.Fields
pub OpenPart is fields.Fields
pub ListedOffer is fields.Fields

// A tab that was opened on an earlier release reads the replies by this name.
pub OwnPart is Json { process_labels as "chain" }
pub OpenPart is Json { process_labels as "chain" }

// The page asks for this, since the reader's own clock may be wrong.
export query current_day(_user: User, now: Now) -> Date { day_at(now) }

export query my_parts(user: User, db: State, now: Now) -> List<OwnPart> {
  access.own_parts(db, user).map(((id, part)) => as_own_part(db, user, id, part, day_at(now)))
}

export query board(user: User, db: State, now: Now) -> List<OpenPart> {
  access.open_parts(db, user, day_at(now)).map(((id, part)) => {
    work = part.posting.work
    OpenPart {
      id,
      title: work.title,
      designer: db.company_of(part.designer_id),
      material: work.material,
      quantity: work.quantity,
      steps: copy part.steps_to_award(),
      process_labels: process_labels_of(part.steps_to_award()),
      deadline: part.posting.deadline,
      own_offer_count: access.own_offers(db, user, id)
        .count(own => part.steps_to_award().any(step => step.id == own.offer.slot.step_id)),
    }
  })
}

export query my_offers(user: User, db: State, now: Now) -> List<ListedOffer> {
  by_part = access.quoted_parts(db, user).map(((id, part)) => {
    access.own_offers(db, user, id).map(own => as_listed_offer(db, id, part, own, day_at(now)))
  })

  by_part.flatten()
}

// A row's processes in words, since a table searches only its rows' fields.
fn process_labels_of(steps: [Step]) -> Text {
  steps.map(step => Text(step.process.label)).join(" ")
}

fn as_own_part(db: State, user: User, id: Str, part: Part, today: Date) -> OwnPart {
  comparison = comparing.comparison(db, user, id, today)
  won = comparison.quotes.filter(quote => quote.standing is :won)
  cheapest = comparison.routes.min_by(route => route.total)?.quotes else []
  best = if cheapest.is_empty() and part.status is not :awarded(_) { [] } else { won + cheapest }
  OwnPart {
    id,
    title: part.posting.work.title,
    steps: part.posting.work.steps,
    process_labels: process_labels_of(part.steps()),
    deadline: part.posting.deadline,
    stage: db.stage(id, part, today),
    is_in_trouble: progress.first_in_trouble(db, id, part, today) is not none,
    offer_count: comparison.quotes.size,
    total: if best.is_empty() { none } else { best.sum(quote => quote.terms.price) },
    finishes_on: best.first_where(quote => part.steps().last() == quote.step)?.terms.sends_on,
  }
}

pub fn as_listed_offer(
  db: State,
  part_id: Str,
  part: Part,
  own: Unsealed,
  today: Date,
) -> ListedOffer {
  slot = own.offer.slot
  position = part.position_of(slot.step_id)
  standing = db.standing(own.id, own.offer, part, today)
  process = position.map(at => part.steps()[at].process)
  won_at = if standing is :won { position } else { none }
  ListedOffer {
    id: own.id,
    part_id,
    title: part.posting.work.title,
    designer: db.company_of(part.designer_id),
    process,
    process_label: process.map(it => Text(it.label)),
    price: own.bid.price,
    needs_on: slot.needs_on,
    sends_on: slot.sends_on,
    standing,
    was_reopened: part.was_reopened(),
    progress: won_at.map(at => progress.of_step(db, part_id, part, at, today)),
    due_on: won_at.map(at => progress.due_on(db, part_id, part, at)),
  }
}
