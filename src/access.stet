// Who may see and do what. Queries and mutations get their rows from these functions, and don't
// test the user themselves. Only the server library can make a User, so no code can ask as someone
// else.
import calls
import time { Date }
import server/backend { User }
import server/private_rows { Private }
import ./offer { Bid, Offer }
import ./posting { GiveUp, Part, Reason, Release }
import ./profile { Contact, Side }
import ./state { State }

// Returns none if it's someone else's.
pub fn own<T>(user: User, stored: Private<T>) -> read T? {
  from stored
  claim if result is not none { stored.owner == user.id }

  stored.read(private_rows.read_as(user.id))
}

pub fn check_side(db: State, user: User, side: Side) {
  if db.side_of(user.id) != side { fail calls.forbidden("Only a {side.name} can do that.") }
}

// ## Parts

const no_such_part = "There's no such part, or it isn't open to you."

pub fn own_part(db: State, user: User, id: Str) -> Part {
  claim succeeds == (db.parts.row(id)?.designer_id == user.id)
  claim if succeeds { db.parts.row(id) == result }

  if db.parts.get(id) is some(part) and part.designer_id == user.id { return part }
  fail calls.not_found(no_such_part)
}

pub fn visible_part(db: State, user: User, id: Str, today: Date) -> Part {
  claim succeeds == may_see_part(db, user.id, id, today)
  claim if succeeds { db.parts.row(id) == result }

  part = db.parts.get(id) else fail calls.not_found(no_such_part)
  is_on_board = db.stage(id, part, today) is :quoting and db.side_of(user.id) == :shop
  if part.designer_id == user.id or is_on_board or has_quoted(db, user, id) { return part }
  if db.releases.has((user.id, id)) { return part }
  fail calls.not_found(no_such_part)
}

pub spec fn may_see_part(db: State, user_id: Str, id: Str, today: Date) -> Bool {
  part = db.parts.row(id) else return false
  is_on_board = part.status is :open
    and today <= part.posting.deadline
    and db.disabled.row(part.designer_id) is none
  part.designer_id == user_id
    or (is_on_board and db.profiles.row(user_id)?.side == :shop)
    or any offer_id: Text { db.offers.row((id, offer_id))?.slot.shop_id == user_id }
    or db.releases.row((user_id, id)) is not none
}

// A designer's parts and their ids, newest first.
pub fn own_parts(db: State, user: User) -> List<(Text, Part)> {
  claim every (id, part) in result { db.parts.row(id) == part and part.designer_id == user.id }

  db.parts.all_with_key(it => it.designer, user.id).reversed().to_list()
}

// The parts that are open for offers, with the nearest deadline first. Only shops get any.
pub fn open_parts(db: State, user: User, today: Date) -> List<(Text, Part)> {
  claim every (id, part) in result {
    db.parts.row(id) == part and may_see_part(db, user.id, id, today)
  }

  if db.side_of(user.id) != :shop { return [] }

  // This copies one part at a time, so those that are on hold take up none of a request's memory.
  ids = db.parts.all_by(it => it.open_until).from(today).keys()
  ids.filter_map(id => {
    part = db.parts.get(id) else panic("the index lists only saved parts")
    if db.stage(id, part, today) is :quoting { (id, part) } else { none }
  })
}

// The parts that a shop has offers for, newest first.
pub fn quoted_parts(db: State, user: User) -> List<(Text, Part)> {
  db.parts.get_all(Map.of(own_offer_keys(db, user), key => key).keys())
}

pub fn own_offer_keys(db: State, user: User) -> List<(Text, Text)> {
  claim every key: (Text, Text) {
    result.has(key) == (db.offers.row(key)?.slot.shop_id == user.id)
  }

  claim every i in 1..result.size { result[i - 1] > result[i] }

  db.offers.all_with_key(it => it.shop, user.id).reversed().keys()
}

fn has_posted(db: State, user: User, part_id: Str) -> Bool {
  db.parts.get(part_id)?.designer_id == user.id
}

fn has_quoted(db: State, user: User, part_id: Str) -> Bool {
  db.offers_for(part_id).any(((_, offer)) => offer.slot.shop_id == user.id)
}

// ## Offers

// An offer, for someone who may know its price.
pub data Unsealed { id: Text, offer: Offer, bid: Bid }

pub spec fn Unsealed.is_saved(self, db: State, part_id: Str) -> Bool {
  db.offers.row((part_id, @id)) == @offer and @offer.sealed_bid() == @bid
}

pub fn own_offer(db: State, user: User, part_id: Str, id: Str) -> Unsealed {
  if db.offers.get((part_id, id)) is some(offer) and own(user, offer.bid) is some(bid) {
    return Unsealed { id, offer, bid }
  }

  fail calls.not_found("That offer has been withdrawn.")
}

pub fn own_offers(db: State, user: User, part_id: Str) -> List<Unsealed> {
  claim every it in result {
    it.is_saved(db, part_id) and it.offer.slot.shop_id == user.id
  }

  db.offers_for(part_id).filter_map(it => unsealed_for(user, it))
}

pub fn unsealed_for(user: User, listed: (Text, Offer)) -> Unsealed? {
  (id, offer) = listed
  Unsealed { id, offer, bid: try own(user, offer.bid) }
}

// Every offer for one of a designer's parts, oldest first.
pub fn offers_received(db: State, user: User, part_id: Str) -> List<Unsealed> {
  claim succeeds
    == (db.parts.row(part_id)?.designer_id == user.id
      and db.profiles.row(user.id)?.side == :designer)
  claim if succeeds {
    every it in result { it.is_saved(db, part_id) }
  }

  claim if succeeds {
    every id: Text {
      db.offers.row((part_id, id)) is none or any it in result { it.id == id }
    }
  }

  _ = own_part(db, user, part_id)
  check_side(db, user, :designer)
  db.offers_for(part_id).filter_map(((id, offer)) => {
    some(Unsealed { id, offer, bid: try offer.bid.read(private_rows.read_as(offer.bid.owner)) })
  })
}

// The offers for a part whose prices the user may know.
pub fn readable_offers(db: State, user: User, part_id: Str) -> List<Unsealed> {
  claim if succeeds {
    every it in result {
      it.is_saved(db, part_id)
        and (it.offer.slot.shop_id == user.id or db.parts.row(part_id)?.designer_id == user.id)
    }
  }

  if has_posted(db, user, part_id) {
    offers_received(db, user, part_id)
  } else {
    own_offers(db, user, part_id)
  }
}

// ## Awarded routes

// A part whose step at `position` is the user's.
pub fn won_part(db: State, user: User, part_id: Str, position: Int) -> Part {
  claim succeeds == (db.winner(part_id, position) == user.id)
  claim if succeeds { db.parts.row(part_id) == result }

  if db.has_won(user.id, part_id, position) and db.parts.get(part_id) is some(part) { return part }
  fail calls.not_found("That step wasn't awarded to you.")
}

// The ids of the parts that a shop has been released from, newest first.
pub fn released_part_ids(db: State, user: User) -> List<Text> {
  db.releases.all().under(user.id).reversed().keys().map(key => key.1)
}

pub fn own_release(db: State, user: User, part_id: Str) -> Release? {
  db.releases.get((user.id, part_id))
}

// Why a shop gave up one of this part's steps. It's for that shop and the designer.
pub fn reason_for(db: State, user: User, part_id: Str, give_up: GiveUp) -> Reason? {
  claim (result is not none)
    == (give_up.reason.owner == user.id
      or (db.parts.row(part_id)?.designer_id == user.id
        and db.profiles.row(user.id)?.side == :designer))

  is_designer = has_posted(db, user, part_id) and db.side_of(user.id) == :designer
  give_up.reason.read(
    private_rows.read_as(if is_designer { give_up.reason.owner } else { user.id })
  )
}

// How to reach the shop that won a step. It's for that shop, its neighbors and the designer. Two
// shops aren't neighbors if the part goes between them through the designer.
pub fn winner_contact(db: State, user: User, part_id: Str, position: Size) -> Contact? {
  spec may_ask = db.parts.row(part_id)?.designer_id == user.id or any near: Int {
    -1 <= near - position <= 1
      and db.has_won(user.id, part_id, near)
      and (near == position or db.detours.row((part_id, max(near, position))) is none)
  }

  claim result
    == if may_ask and db.winner(part_id, position) is some(shop_id) {
      contact_of(db, shop_id)
    } else {
      none
    }

  if not is_near(db, user, part_id, position) and not has_posted(db, user, part_id) { return none }
  shop_id = (try db.booked_slot(part_id, try db.parts.get(part_id), position)).shop_id
  (try db.profiles.get(shop_id)).contact.read(private_rows.read_as(shop_id))
}

fn is_near(db: State, user: User, part_id: Str, position: Size) -> Bool {
  db.has_won(user.id, part_id, position) or [position - 1, position + 1].any(own => {
    db.has_won(user.id, part_id, own) and not db.goes_through_designer(part_id, own, position)
  })
}

// Whether the user is told where the part is.
pub fn may_follow(db: State, user: User, part_id: Str, part: Part) -> Bool {
  if part.designer_id == user.id { return true }
  for position in 0..part.booked().size {
    if db.booked_slot(part_id, part, position)?.shop_id == user.id { return true }
  }

  false
}

// The name of the shop that won a step, or was left with the part there. It's for that shop, the
// designer and its neighbors, of which a released shop has none.
pub fn shop_name(db: State, user: User, part_id: Str, position: Size, shop_id: Str) -> Text? {
  is_neighbor = db.has_won(shop_id, part_id, position) and is_near(db, user, part_id, position)
  may_know = shop_id == user.id or is_neighbor or has_posted(db, user, part_id)
  if may_know { db.company_of(shop_id) } else { none }
}

// How to reach a part's designer. It's for them, the shop that won this step, and any that has been
// released from the part.
pub fn designer_contact(db: State, user: User, part_id: Str, position: Size) -> Contact? {
  claim result
    == if db.parts.row(part_id) is some(part)
        and (part.designer_id == user.id
          or db.has_won(user.id, part_id, position)
          or db.releases.row((user.id, part_id)) is not none) {
            contact_of(db, part.designer_id)
          } else {
            none
          }

  designer_id = (try db.parts.get(part_id)).designer_id
  is_or_was_winner = db.has_won(user.id, part_id, position) or db.releases.has((user.id, part_id))
  if designer_id != user.id and not is_or_was_winner { return none }
  (try db.profiles.get(designer_id)).contact.read(private_rows.read_as(designer_id))
}

// The address and phone number that someone gave for themselves.
pub spec fn contact_of(db: State, user_id: Str) -> Contact? {
  (try db.profiles.row(user_id)).contact.read(private_rows.read_as(user_id))
}
