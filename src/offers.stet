// A shop makes, revises and withdraws its offers.
import calls { Edit, Seen }
import time { Date }
import server/backend { Now, Tx, User }
import server/private_rows { Private }
import ../share/calendar { day_at }
import ../share/limits { max_offers_per_part, max_offers_per_step }
import ../share/warnings { new_revision_warning }
import ./access
import ./chain { Slot }
import ./offer { Bid, Offer, OfferNote, Price }
import ./posting { Part }
import ./state { State }

// What a shop fills in.
pub data Terms { price: Price, needs_on: Date, sends_on: Date, note: OfferNote }

pub fn Terms.of(slot: Slot, bid: Bid) -> Terms {
  Terms { price: bid.price, needs_on: slot.needs_on, sends_on: slot.sends_on, note: bid.note }
}

pub spec fn Terms.are_saved_in(self, offer: Offer) -> Bool {
  offer.slot.needs_on == @needs_on
    and offer.slot.sends_on == @sends_on
    and offer.sealed_bid() == Bid { price: @price, note: @note }
}

// `seen` is the revision that the shop has read, so that nobody quotes for work that has changed
// without a warning.
export mutation make(
  user: User,
  edit db: State,
  edit tx: Tx,
  part_id: Text,
  step_id: Int,
  seen: Seen<Int>,
  terms: Terms,
) -> Text {
  // The shop is held to just what it sent, for the revision that it saw.
  claim if succeeds {
    db.offers.row((part_id, result)) is some(saved)
      and saved.part_revision == seen.value
      and saved.slot.step_id == step_id
      and terms.are_saved_in(saved)
  }

  claim if succeeds { db.offers.differs_only_at(old db.offers, (part_id, result)) }

  today = day_at(tx.now)
  part = part_to_quote(db, user, part_id, today)
  seen.check_unchanged(part.revision, new_revision_warning(part.was_reopened()))
  offer = new_offer(part, step_id, user.id, terms, today)
  own_offers = access.own_offers(db, user, part_id)
  if own_offers.size >= max_offers_per_part {
    fail calls.invalid(
      "You already have {own_offers.size} offers for this part. Withdraw one first."
    )
  }

  if own_offers.count(own => own.offer.slot.step_id == step_id) >= max_offers_per_step {
    fail calls.invalid(
      "You already have {max_offers_per_step} offers for this step. Change one of them."
    )
  }

  id = tx.new_id()
  db.offers.insert((part_id, id), offer)
  id
}

// Saving an offer as it is confirms it for the part's latest revision.
export mutation revise(
  user: User,
  edit db: State,
  edit tx: Tx,
  part_id: Text,
  id: Text,
  seen: Seen<Int>,
  change: Edit<Terms>,
) -> Terms {
  claim if succeeds {
    db.offers.row((part_id, id)) is some(saved)
      and saved.part_revision == seen.value
      and saved.slot.step_id == (old db).offers.row((part_id, id))?.slot.step_id
      and result.are_saved_in(saved)
  }

  // Confirming one offer doesn't confirm the shop's others.
  claim every key: (Text, Text) {
    key == (part_id, id) or db.offers.row(key) == (old db).offers.row(key)
  }

  today = day_at(tx.now)
  part = part_to_quote(db, user, part_id, today)
  saved = access.own_offer(db, user, part_id, id)
  seen.check_unchanged(part.revision, new_revision_warning(part.was_reopened()))
  old_terms = Terms.of(saved.offer.slot, saved.bid)
  terms = change.over(old_terms)
  revised = new_offer(part, saved.offer.slot.step_id, user.id, terms, today)

  // A new revision stops an award that's on its way, so a save that changes nothing makes none.
  if terms != old_terms or saved.offer.part_revision != part.revision {
    db.offers.put((part_id, id), Offer { ..revised, revision: saved.offer.revision + 1 })
  }

  terms
}

// This works while a part is on hold, so that no shop has to wait for its designer to come back.
export mutation withdraw(
  user: User,
  edit db: State,
  now: Now,
  part_id: Text,
  id: Text,
  seen: Seen<Terms>,
) {
  claim if succeeds { db.offers.row((part_id, id)) is none }

  part = open_part(db, user, part_id, day_at(now))
  saved = access.own_offer(db, user, part_id, id)
  check_not_kept(part, saved.offer.slot.step_id)
  seen.check_unchanged(Terms.of(saved.offer.slot, saved.bid))
  db.offers.remove((part_id, id))
}

fn open_part(db: State, user: User, part_id: Str, today: Date) -> Part {
  access.check_side(db, user, :shop)
  part = access.visible_part(db, user, part_id, today)
  part.check_open()
  part
}

fn part_to_quote(db: State, user: User, part_id: Str, today: Date) -> Part {
  part = open_part(db, user, part_id, today)
  if db.disabled.has(part.designer_id) {
    fail calls.invalid("This part is on hold, and isn't taking offers.")
  }

  part
}

fn check_not_kept(part: Part, step_id: Int) {
  if part.keeps(step_id) {
    fail calls.invalid("This step is still awarded, so its offers are frozen.")
  }
}

fn new_offer(part: Part, step_id: Int, shop_id: Str, terms: Terms, today: Date) -> Offer {
  Terms { price, needs_on, sends_on, note } = terms
  if part.position_of(step_id) is none { fail calls.invalid("The part no longer has this step.") }
  check_not_kept(part, step_id)
  if needs_on < today {
    fail calls.invalid("That date has already passed.", field: "needs_on")
  }

  if sends_on < needs_on {
    fail calls.invalid("You can't send it before you have it.", field: "sends_on")
  }

  if sends_on > part.posting.deadline {
    fail calls.invalid("That's after the designer's deadline.", field: "sends_on")
  }

  Offer {
    slot: Slot { step_id, shop_id, needs_on, sends_on },
    bid: Private(shop_id, Bid { price, note }),
    part_revision: part.revision,
  }
}
