// Proves that nothing a shop asks for depends on another shop's price, note or reason. Each
// function here makes one call on two States that differ only in those, and claims that the reply
// or the refusal is the same. Nothing calls them. Add one for each new export that reads `offers`
// or `give_ups`.
part proofs/privacy

import calls { Edit, Seen }
import time { Date }
import server/backend { Now, Tx, User }
import ../share/calendar { day_at }
import ./access
import ./comparing
import ./giving_up
import ./handoffs
import ./lists
import ./notices
import ./notices { Notice }
import ./offer { Offer }
import ./offers
import ./offers { Terms }
import ./parts
import ./posting { GiveUp, Part, Reason, Tracking }
import ./progress
import ./quoting
import ./state { State }
import ./whereabouts

// The user isn't a designer, and the States differ only in other shops' bids, in how often those
// have been changed, and in other shops' reasons for giving up.
spec fn look_alike(a: State, b: State, user: User) -> Bool {
  a.profiles.row(user.id)?.side != :designer
    and identical(b, State { ..a, offers: b.offers, give_ups: b.give_ups })
    and every key: (Text, Text) {
      match (a.offers.row(key), b.offers.row(key)) {
        (none, none) => true
        (some(one), some(other)) => offers_look_alike(one, other, user)
        else => false
      }
    }
    and every key: (Text, Text, Int) {
      match (a.give_ups.row(key), b.give_ups.row(key)) {
        (none, none) => true
        (some(one), some(other)) => give_ups_look_alike(one, other, user)
        else => false
      }
    }
}

spec fn give_ups_look_alike(one: GiveUp, other: GiveUp, user: User) -> Bool {
  identical(other, GiveUp { ..one, reason: other.reason })
    and one.reason.owner == other.reason.owner
    and (one.reason.owner != user.id or identical(one, other))
}

spec fn offers_look_alike(one: Offer, other: Offer, user: User) -> Bool {
  identical(one.slot, other.slot)
    and one.part_revision == other.part_revision
    and (one.slot.shop_id != user.id or identical(one, other))
}

type Outcome<T, E> = replied(T) | refused(E)

fn outcome<T, E>(call: fn() -> T fails E) -> Outcome<T, E> {
  :replied(call() catch refusal { return :refused(refusal) })
}

// ## Queries

pub fn same_sheet(a: State, b: State, user: User, now: Now, id: Text) -> ProofOnly<Bool>
    fails nothing {
  proved require look_alike(a, b, user)
  claim result

  one = outcome(() => parts.sheet(user, a, now, id))
  other = outcome(() => parts.sheet(user, b, now, id))
  proof_only(identical(one, other))
}

pub fn same_steps(a: State, b: State, user: User, now: Now, id: Text) -> ProofOnly<Bool>
    fails nothing {
  proved require look_alike(a, b, user)
  claim result

  proof same_listing(a, b, user, id)
  proof same_own_offers(a, b, user, id)
  proof if a.parts.row(id) is some(part) { same_slots(a, b, user, id, part, day_at(now)) }
  proof if a.parts.row(id) is some(part) { same_start(a, b, user, id, part, day_at(now)) }
  one = outcome(() => quoting.steps(user, a, now, id))
  other = outcome(() => quoting.steps(user, b, now, id))
  proof_only(identical(one, other))
}

pub fn same_removed(a: State, b: State, user: User, now: Now, id: Text) -> ProofOnly<Bool>
    fails nothing {
  proved require look_alike(a, b, user)
  claim result

  proof same_listing(a, b, user, id)
  proof same_own_offers(a, b, user, id)
  one = outcome(() => quoting.offers_for_removed_steps(user, a, now, id))
  other = outcome(() => quoting.offers_for_removed_steps(user, b, now, id))
  proof_only(identical(one, other))
}

pub fn same_jobs(a: State, b: State, user: User, now: Now, id: Text) -> ProofOnly<Bool>
    fails nothing {
  proved require look_alike(a, b, user)
  claim result

  proof same_own_offers(a, b, user, id)
  proof if a.parts.row(id) is some(part) { same_job_everywhere(a, b, user, id, part, day_at(now)) }
  one = outcome(() => handoffs.jobs(user, a, now, id))
  other = outcome(() => handoffs.jobs(user, b, now, id))
  proof_only(identical(one, other))
}

pub fn same_line(a: State, b: State, user: User, now: Now, id: Text) -> ProofOnly<Bool>
    fails nothing {
  proved require look_alike(a, b, user)
  claim result

  one = outcome(() => whereabouts.line(user, a, now, id))
  other = outcome(() => whereabouts.line(user, b, now, id))
  proof_only(identical(one, other))
}

pub fn same_comparison(a: State, b: State, user: User, now: Now, id: Text) -> ProofOnly<Bool>
    fails nothing {
  proved require look_alike(a, b, user)
  claim result

  one = outcome(() => comparing.compare(user, a, now, id))
  other = outcome(() => comparing.compare(user, b, now, id))
  proof_only(identical(one, other))
}

pub fn same_board(a: State, b: State, user: User, now: Now) -> ProofOnly<Bool> fails nothing {
  proved require look_alike(a, b, user)
  claim result

  proof same_own_offers_everywhere(a, b, user)
  one = outcome(() => lists.board(user, a, now))
  other = outcome(() => lists.board(user, b, now))
  proof_only(identical(one, other))
}

pub fn same_my_offers(a: State, b: State, user: User, now: Now) -> ProofOnly<Bool> fails nothing {
  proved require look_alike(a, b, user)
  claim result

  proof same_own_keys(a, b, user)
  proof same_listed_offers(a, b, user, day_at(now))
  proof same_own_offers_everywhere(a, b, user)
  prove if access.quoted_parts(a, user) returns x and access.quoted_parts(b, user) returns y {
    identical(x, y)
  }

  one = outcome(() => lists.my_offers(user, a, now))
  other = outcome(() => lists.my_offers(user, b, now))
  proof_only(identical(one, other))
}

pub fn same_my_parts(a: State, b: State, user: User, now: Now) -> ProofOnly<Bool> fails nothing {
  proved require look_alike(a, b, user)
  claim result

  one = outcome(() => lists.my_parts(user, a, now))
  other = outcome(() => lists.my_parts(user, b, now))
  proof_only(identical(one, other))
}

pub fn same_reasons(a: State, b: State, user: User, now: Now, id: Text) -> ProofOnly<Bool>
    fails nothing {
  proved require look_alike(a, b, user)
  claim result

  proof same_give_ups(a, b, user, id)
  one = outcome(() => giving_up.reasons(user, a, now, id))
  other = outcome(() => giving_up.reasons(user, b, now, id))
  proof_only(identical(one, other))
}

pub fn same_notice(a: State, b: State, user: User, now: Now, id: Text) -> ProofOnly<Bool>
    fails nothing {
  proved require look_alike(a, b, user)
  claim result

  proof same_notices_everywhere(a, b, user)
  one = outcome(() => notices.for_part(user, a, now, id))
  other = outcome(() => notices.for_part(user, b, now, id))
  proof_only(identical(one, other))
}

pub fn same_board_notices(a: State, b: State, user: User) -> ProofOnly<Bool> fails nothing {
  proved require look_alike(a, b, user)
  claim result

  proof same_notices_everywhere(a, b, user)
  proof same_kept(
    access.released_part_ids(a, user),
    id => notices.board_notice(a, user, id),
    access.released_part_ids(b, user),
    id => notices.board_notice(b, user, id),
  )
  one = outcome(() => notices.for_board(user, a))
  other = outcome(() => notices.for_board(user, b))
  proof_only(identical(one, other))
}

// ## Mutations
// The States still look alike afterward, so no run of these calls can tell them apart either.

pub fn same_make(
  edit a: State,
  edit b: State,
  edit tx_a: Tx,
  edit tx_b: Tx,
  user: User,
  part_id: Text,
  step_id: Int,
  seen: Seen<Int>,
  terms: Terms,
) -> ProofOnly<Bool> fails nothing {
  proved require look_alike(a, b, user) and identical(tx_a, tx_b)
  claim result

  proof same_own_offers(a, b, user, part_id)
  one = outcome(() => offers.make(user, edit a, edit tx_a, part_id, step_id, seen, terms))
  other = outcome(() => offers.make(user, edit b, edit tx_b, part_id, step_id, seen, terms))
  proof_only(identical(one, other) and look_alike(a, b, user))
}

pub fn same_revise(
  edit a: State,
  edit b: State,
  edit tx: Tx,
  user: User,
  part_id: Text,
  id: Text,
  seen: Seen<Int>,
  change: Edit<Terms>,
) -> ProofOnly<Bool> fails nothing {
  proved require look_alike(a, b, user)
  claim result

  proof same_listing(a, b, user, part_id)
  one = outcome(() => offers.revise(user, edit a, edit tx, part_id, id, seen, change))
  other = outcome(() => offers.revise(user, edit b, edit tx, part_id, id, seen, change))
  proof_only(identical(one, other) and look_alike(a, b, user))
}

pub fn same_withdraw(
  edit a: State,
  edit b: State,
  user: User,
  now: Now,
  part_id: Text,
  id: Text,
  seen: Seen<Terms>,
) -> ProofOnly<Bool> fails nothing {
  proved require look_alike(a, b, user)
  claim result

  proof same_listing(a, b, user, part_id)
  one = outcome(() => offers.withdraw(user, edit a, now, part_id, id, seen))
  other = outcome(() => offers.withdraw(user, edit b, now, part_id, id, seen))
  proof_only(identical(one, other) and look_alike(a, b, user))
}

pub fn same_mark_sent(
  edit a: State,
  edit b: State,
  edit tx: Tx,
  user: User,
  part_id: Text,
  position: Size,
  seen: Seen<List<Text>>,
  tracking: Tracking,
) -> ProofOnly<Bool> fails nothing {
  proved require look_alike(a, b, user)
  claim result

  one = outcome(() => handoffs.mark_sent(user, edit a, edit tx, part_id, position, seen, tracking))
  other =
    outcome(() => handoffs.mark_sent(user, edit b, edit tx, part_id, position, seen, tracking))
  proof_only(identical(one, other) and look_alike(a, b, user))
}

pub fn same_correction(
  edit a: State,
  edit b: State,
  user: User,
  part_id: Text,
  position: Size,
  change: Edit<Tracking>,
) -> ProofOnly<Bool> fails nothing {
  proved require look_alike(a, b, user)
  claim result

  one = outcome(() => handoffs.correct_tracking(user, edit a, part_id, position, change))
  other = outcome(() => handoffs.correct_tracking(user, edit b, part_id, position, change))
  proof_only(identical(one, other) and look_alike(a, b, user))
}

pub fn same_give_up(
  edit a: State,
  edit b: State,
  edit tx: Tx,
  user: User,
  part_id: Text,
  position: Size,
  reason: Reason,
) -> ProofOnly<Bool> fails nothing {
  proved require look_alike(a, b, user)
  claim result

  one = outcome(() => giving_up.give_up(user, edit a, edit tx, part_id, position, reason))
  other = outcome(() => giving_up.give_up(user, edit b, edit tx, part_id, position, reason))
  proof_only(identical(one, other) and look_alike(a, b, user))
}

pub fn same_dismiss(
  edit a: State,
  edit b: State,
  user: User,
  part_id: Text,
  seen: Seen<Notice>,
) -> ProofOnly<Bool> fails nothing {
  proved require look_alike(a, b, user)
  claim result

  proof same_notices_everywhere(a, b, user)
  one = outcome(() => notices.dismiss(user, edit a, part_id, seen))
  other = outcome(() => notices.dismiss(user, edit b, part_id, seen))
  proof_only(identical(one, other) and look_alike(a, b, user))
}
