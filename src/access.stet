// Who may see and do what. Queries and mutations get their rows from these functions, and don't
// test the user themselves. Only the server library can make a User, so no code can ask as someone
// else.
import calls
import server/backend { User }
import server/private_rows { Private }
import ./offer { Bid, Offer }
import ./posting { Part }
import ./profile { Side }
import ./state { State }

// Returns none if it's someone else's.
pub fn own<T>(user: User, stored: Private<T>) -> read T? {
  from stored
  claim if result is not none { stored.owner == user.id }

  stored.read(private_rows.read_as(user.id))
}

pub fn check_side(db: State, user: User, side: Side) {
  if db.side_of(user.id) != side { fail calls.forbidden("Only a {side.name} can do that.") }
}

// ## Parts

const no_such_part = "There's no such part, or it isn't open to you."

pub fn own_part(db: State, user: User, id: Str) -> Part {
  if db.parts.get(id) is some(part) and part.designer_id == user.id { return part }
  fail calls.not_found(no_such_part)
}

pub fn visible_part(db: State, user: User, id: Str) -> Part {
  part = db.parts.get(id) else fail calls.not_found(no_such_part)
  is_on_board = part.status is :open and db.side_of(user.id) == :shop
  if part.designer_id == user.id or is_on_board or has_quoted(db, user, id) { return part }
  fail calls.not_found(no_such_part)
}

fn has_quoted(db: State, user: User, part_id: Str) -> Bool {
  db.offers_for(part_id).any(((_, offer)) => offer.slot.shop_id == user.id)
}

// ## Offers

// An offer, for someone who may know its price.
pub data Unsealed { id: Text, offer: Offer, bid: Bid }

pub fn own_offer(db: State, user: User, part_id: Str, id: Str) -> Unsealed {
  if db.offers.get((part_id, id)) is some(offer) and own(user, offer.bid) is some(bid) {
    return Unsealed { id, offer, bid }
  }

  fail calls.not_found("That offer has been withdrawn.")
}

pub fn own_offers(db: State, user: User, part_id: Str) -> List<Unsealed> {
  db.offers_for(part_id)
    .filter_map(((id, offer)) => { some(Unsealed { id, offer, bid: try own(user, offer.bid) }) })
}

// Every offer for one of a designer's parts, oldest first.
pub fn offers_received(db: State, user: User, part_id: Str) -> List<Unsealed> {
  claim if succeeds { db.parts.row(part_id)?.designer_id == user.id }
  claim if db.profiles.row(user.id)?.side == :shop { fails }

  _ = own_part(db, user, part_id)
  check_side(db, user, :designer)
  db.offers_for(part_id).filter_map(((id, offer)) => {
    some(Unsealed { id, offer, bid: try offer.bid.read(private_rows.read_as(offer.bid.owner)) })
  })
}
