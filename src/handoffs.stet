// After an award: who each shop gets the part from and sends it to, and how far it has got.
import calls { Edit, Seen }
import time { Date }
import server/backend { Now, Tx, User }
import ../share/calendar { day_at }
import ../share/warnings { next_shop_warning }
import ./access
import ./access { Unsealed }
import ./account
import ./offers { Terms }
import ./posting { Dispatch, Part, Pick, Step, Tracking }
import ./profile { Contact }
import ./progress
import ./progress { Progress, Trouble }
import ./state { State }

pub data Party { company: Text, person: Text, address: Text, phone: Text }

// The other end of a handoff. `on` is when that shop sends the part, or needs it.
pub type Neighbor =
  | designer
  | through_designer
  | same_shop
  | released
  | shop(party: Party, on: Date)

pub data Parcel { sent_on: Date, tracking: Tracking }

// One step of an awarded route.
pub data Job {
  key position: Size,
  step: Step,
  pick: Pick,
  terms: Terms,
  shop: Party,
  designer: Party,
  previous: Neighbor,
  next: Neighbor,
  next_shop_id: Text?,  // to pass to `mark_sent`
  incoming: Parcel?,
  outgoing: Parcel?,
  due_on: Date,
  progress: Progress,
  trouble: Trouble?,
  is_next_disabled: Bool,
}

// The designer gets every step that is awarded or kept, and a shop gets those that it won.
export query jobs(user: User, db: State, now: Now, part_id: Text) -> List<Job> {
  claim if succeeds {
    every job in result {
      db.winner(part_id, job.position) == user.id or db.parts.row(part_id)?.designer_id == user.id
    }
  }

  claim if succeeds {
    every job in result {
      job.has_right_parties(db, part_id) and job.is_as_awarded(db, part_id)
    }
  }

  claim if succeeds {
    every job in result { job.is_current(db, part_id, day_at(now)) }
  }

  today = day_at(now)
  part = access.visible_part(db, user, part_id, today)
  part.check_was_awarded()
  won = in_route_order(part.booked(), access.readable_offers(db, user, part_id))
  won.map(((position, offer)) => job_at(db, user, part_id, part, position, offer, today))
}

// Those of the offers that were picked, each with its step's position.
fn in_route_order(picks: [Pick], offers: [Unsealed]) -> List<(Size, Unsealed)> {
  claim every (position, offer) in result {
    offers.has(offer) and picks.get(position)?.offer_id == offer.id
  }

  var found = List<(Size, Unsealed)>()
  for position, pick in picks {
    if offers.first_where(offer => offer.id == pick.offer_id) is some(offer) {
      found.push((position, offer))
    }
  }

  found
}

// `seen` has each `next_shop_id` that the sender's screen has had since it opened or last gave the
// warning, since a label may have been printed for any of them.
export mutation mark_sent(
  user: User,
  edit db: State,
  edit tx: Tx,
  part_id: Text,
  position: Size,
  seen: Seen<List<Text>>,
  tracking: Tracking,
) {
  // The step is saved as sent to the shop that the screen named, and the screen named no other.
  spec recipient = (old db).winner(part_id, position + 1)
  claim if succeeds and recipient is some(shop_id) { seen.value.has(shop_id) }
  claim if succeeds {
    every shop_id in seen.value { recipient == shop_id }
  }

  part = part_in_turn(db, user, part_id, position)
  match progress.of_step(db, part_id, part, position, day_at(tx.now)) {
    :sent => fail calls.invalid("You've already marked this as sent.")
    :given_up => fail calls.invalid("You've given up this step.")
    :held => fail calls.invalid("Hold the part until the next step has been awarded again.")
    :waiting | :due | :late => {}
  }

  next = db.booked_slot(part_id, part, position + 1)
  seen.check_unchanged(if next is some(slot) { [slot.shop_id] } else { [] }, next_shop_warning)
  db.dispatches.insert((part_id, position), Dispatch { sent_on: day_at(tx.now), tracking })
}

export mutation correct_tracking(
  user: User,
  edit db: State,
  part_id: Text,
  position: Size,
  change: Edit<Tracking>,
) -> Tracking {
  _ = part_in_turn(db, user, part_id, position)
  sent = db.dispatches.get((part_id, position)) else fail calls.invalid("Mark it as sent first.")
  tracking = change.over(sent.tracking)
  db.dispatches.put((part_id, position), Dispatch { ..sent, tracking })
  tracking
}

fn part_in_turn(db: State, user: User, part_id: Str, position: Size) -> Part {
  part = access.won_part(db, user, part_id, position)
  if position > 0 and not db.dispatches.has((part_id, position - 1)) {
    fail calls.invalid("The step before yours hasn't been sent on yet.")
  }

  part
}

pub fn job_at(
  db: State,
  user: User,
  part_id: Str,
  part: Part,
  position: Size,
  won: Unsealed,
  today: Date,
) -> Job {
  claim result.position == position and result.step == part.posting.work.steps[position]
  claim if won.is_saved(db, part_id) { result.terms.are_saved_in(won.offer) }
  claim if db.parts.row(part_id) == part and db.has_won(won.offer.slot.shop_id, part_id, position) {
    result.has_right_parties(db, part_id)
  }

  claim if db.parts.row(part_id) == part { result.is_current(db, part_id, today) }

  shop_id = won.offer.slot.shop_id
  Job {
    position,
    step: part.steps()[position],
    pick: part.booked()[position],
    terms: Terms.of(won.offer.slot, won.bid),
    shop: party(db, shop_id, access.winner_contact(db, user, part_id, position)),
    designer: party(db, part.designer_id, access.designer_contact(db, user, part_id, position)),
    previous: neighbor(db, user, part_id, part, position, position - 1),
    next: neighbor(db, user, part_id, part, position, position + 1),
    next_shop_id: next_shop_id(db, part_id, part, position),
    incoming: if db.goes_through_designer(part_id, position - 1, position) {
      none
    } else {
      parcel(db, part_id, position - 1)
    },
    outgoing: parcel(db, part_id, position),
    due_on: progress.due_on(db, part_id, part, position),
    progress: progress.of_step(db, part_id, part, position, today),
    trouble: progress.trouble(db, part_id, part, position, today),
    is_next_disabled: db.booked_slot(part_id, part, position + 1) is some(next)
      and db.disabled.has(next.shop_id),
  }
}

fn neighbor(
  db: State,
  user: User,
  part_id: Str,
  part: Part,
  own_position: Int,
  position: Int,
) -> Neighbor {
  if part.steps().get(position) is none { return :designer }
  slot = db.booked_slot(part_id, part, position) else return :released
  if db.goes_through_designer(part_id, own_position, position) { return :through_designer }
  if db.has_won(slot.shop_id, part_id, own_position) { return :same_shop }
  contact = access.winner_contact(db, user, part_id, position)
  :shop(
    party(db, slot.shop_id, contact),
    if position < own_position {
      progress.due_on(db, part_id, part, position)
    } else {
      slot.needs_on
    },
  )
}

// While the next step is released, this is who last had it, so that a screen can tell whether the
// new award changes it. A sent step has none, since its next may go to a shop that it isn't told
// of.
fn next_shop_id(db: State, part_id: Str, part: Part, position: Size) -> Text? {
  if db.dispatches.has((part_id, position)) { return none }
  if part.is_next_released(position) { return part.displaced_shop_id }
  db.booked_slot(part_id, part, position + 1)?.shop_id
}

pub fn party(db: State, user_id: Str, contact: Contact?) -> Party {
  Contact { address, phone } = contact else panic("whoever may see a job may contact those in it")
  Party { company: db.company_of(user_id), person: account.name_of(db, user_id), address, phone }
}

fn parcel(db: State, part_id: Str, position: Int) -> Parcel? {
  Dispatch { sent_on, tracking } = try db.dispatches.get((part_id, position))
  Parcel { sent_on, tracking }
}

// ## What the claims mean

// The job has its own step, and the price and dates of the offer that won it.
spec fn Job.is_as_awarded(self, db: State, part_id: Str) -> Bool {
  db.parts.row(part_id) is some(part)
    and part.posting.work.steps.get(@position) == @step
    and part.booked().get(@position) is some(pick)
    and db.offers.row((part_id, pick.offer_id)) is some(offer)
    and @terms.are_saved_in(offer)
}

// The job says how its step stands today.
pub spec fn Job.is_current(self, db: State, part_id: Str, today: Date) -> Bool {
  db.parts.row(part_id) is some(part)
    and (if progress.of_step(db, part_id, part, @position, today) returns found {
      found == @progress
    })
    and (if progress.due_on(db, part_id, part, @position) returns found { found == @due_on })
    and (if progress.trouble(db, part_id, part, @position, today) returns found {
      found == @trouble
    })
    and @outgoing?.sent_on == db.dispatches.row((part_id, @position))?.sent_on
}

// Each name comes with its own address, so a part is never sent to the wrong door.
spec fn Job.has_right_parties(self, db: State, part_id: Str) -> Bool {
  db.parts.row(part_id) is some(part)
    and db.winner(part_id, @position) is some(shop_id)
    and @shop.is_of(db, shop_id)
    and @designer.is_of(db, part.designer_id)
    and @previous.is_at(db, part_id, @position - 1, @position, shop_id)
    and @next.is_at(db, part_id, @position + 1, @position, shop_id)
    and if @outgoing is not none {
      @next_shop_id is none
    } else {
      @next is :released or @next_shop_id == db.winner(part_id, @position + 1)
    }
}

spec fn Party.is_of(self, db: State, user_id: Str) -> Bool {
  db.profiles.row(user_id)?.company == @company
    and access.contact_of(db, user_id) is some(contact)
    and contact.address == @address
    and contact.phone == @phone
}

// Whether this is who does the step at `position`, as it's told to the shop `own_id`.
spec fn Neighbor.is_at(
  self,
  db: State,
  part_id: Str,
  position: Int,
  own_position: Int,
  own_id: Str,
) -> Bool {
  winner = db.winner(part_id, position)
  is_a_step = db.parts.row(part_id)?.posting.work.steps.get(position) is not none
  is_direct = db.detours.row((part_id, max(position, own_position))) is none
  match self {
    :designer => not is_a_step
    :released => is_a_step and winner is none
    :through_designer => winner is not none and not is_direct
    :same_shop => is_direct and winner == own_id
    :shop(party, _) =>
      is_direct and winner is some(shop_id) and shop_id != own_id and party.is_of(db, shop_id)
  }
}
