// What's saved about a shop's offer for one step.
import json { Json }
import time { Date }
import server/private_rows { Private }
import server/store
import ./chain { Slot }
import ./posting { Part }

pub type Usd = Decimal(2)
pub type Price = Usd where 0 < it <= 1_000_000, "Enter a price from 0.01 to 1,000,000."
pub type OfferNote = Text where it.char_count() <= 300, "Keep the note to 300 characters."

// The note is as secret as the price, since it may well mention one.
pub data Bid { price: Price, note: OfferNote }

// `part_revision` is the one that the shop quoted for. `revision` goes up with each change to the
// offer, so even one that's changed and changed back isn't taken for the same.
pub data Offer { slot: Slot, bid: Private<Bid>, part_revision: Int, revision: Int = 1 }
  where bid.owner == slot.shop_id

// What's inside an offer's bid, whoever asks. Only a claim can call this.
pub spec fn Offer.sealed_bid(self) -> Bid? { @bid.read(private_rows.read_as(@bid.owner)) }

// Only an offer that's `valid` can be on a route.
pub type Standing =
  | valid
  | designer_disabled
  | shop_disabled
  | step_removed
  | outdated
  | expired
  | too_late
  | won
  | lost
  | canceled

// A tab that was opened on an earlier release reads the replies by this name.
pub Standing is Json { designer_disabled as "on_hold" }

pub fn Offer.standing(
  self,
  id: Str,
  part: Part,
  today: Date,
  disabled: store.Table<Text, Moment>,
) -> Standing {
  if part.status is :awarded(_) or part.keeps(@slot.step_id) {
    return if part.booked().any(pick => pick.offer_id == id) { :won } else { :lost }
  }

  if part.status is :canceled { return :canceled }
  if disabled.has(part.designer_id) { return :designer_disabled }
  if disabled.has(@slot.shop_id) { return :shop_disabled }
  if part.position_of(@slot.step_id) is none { return :step_removed }
  if @part_revision != part.revision and today <= part.posting.deadline { return :outdated }
  if @slot.needs_on < today { return :expired }
  if @slot.sends_on > part.posting.deadline { return :too_late }
  :valid
}
