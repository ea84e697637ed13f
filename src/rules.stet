// What each rule in `State.rules` tests. Each is given the State from before a change and after it.
import time { Date }
import ../share/limits { max_open_parts, max_parts }
import ./award_check { can_award }
import ./posting { Part, Pick, Release }
import ./progress
import ./state { State }

// ## Profiles

pub fn only_own_profile(before: State, after: State, user_id: Str) -> Bool {
  after.profiles.all_changes(before.profiles, (id, _, profile) => {
    id == user_id and profile?.contact.owner == id
  })
}

pub fn sides_are_fixed(before: State, after: State) -> Bool {
  after.profiles.all_changes(
    before.profiles,
    (_, was, now) => was is none or was?.side == now?.side,
  )
}

// Only a name that's new or retyped is tested, so shops that already share one can keep it.
pub fn new_shop_names_are_free(before: State, after: State) -> Bool {
  after.profiles.all_changes(before.profiles, (id, was, new_profile) => {
    now = new_profile else return true
    now.side is :designer or was?.company == now.company or not after.is_name_taken(now.company, id)
  })
}

// ## Parts

pub fn only_own_parts(before: State, after: State, user_id: Str) -> Bool {
  after.parts.all_old_rows(before.parts, part => part.designer_id == user_id)
    and after.parts.all_new_values(
      before.parts,
      part => part.designer_id,
      id => id == user_id and before.side_of(id) == :designer,
    )
}

// Only a new part is tested, so a designer who is already over a limit can still close their parts.
pub fn new_parts_are_within_limits(before: State, after: State) -> Bool {
  after.parts.all_new_values(
    before.parts,
    part => part.designer_id,
    id => {
      after.parts.count_by(it => it.open_for_designer, id) <= max_open_parts
        and after.parts.count_by(it => it.designer, id) <= max_parts
    },
  )
}

pub fn reopened_parts_are_within_limit(before: State, after: State) -> Bool {
  after.parts.all_changes(before.parts, (_, old_part, new_part) => {
    (some(was), some(now)) = (old_part, new_part) else return true
    was.status is :open
      or after.parts.count_by(it => it.open_for_designer, now.designer_id) <= max_open_parts
  })
}

pub fn closed_parts_are_fixed(before: State, after: State) -> Bool {
  after.parts.all_changes(before.parts, (_, old_part, new_part) => {
    was = old_part else return true
    match was.status {
      :open => true
      :canceled => false
      :awarded(_) => new_part is some(now) and now.status is :open and now.posting == was.posting
    }
  })
}

pub fn new_work_is_a_revision(before: State, after: State) -> Bool {
  after.parts.all_changes(before.parts, (_, old_part, new_part) => {
    was = old_part else return true
    now = new_part else return false
    is_same_work = now.posting.work == was.posting.work and now.drawings == was.drawings
    now.revision > was.revision or (now.revision == was.revision and is_same_work)
  })
}

// A price includes sending the part on. An offer can only be awarded at the revision that it was
// made or confirmed for, so this leaves its shop at least the shipping time that it quoted for.
pub fn faster_shipping_is_a_revision(before: State, after: State) -> Bool {
  after.parts.all_changes(before.parts, (_, old_part, new_part) => {
    (some(was), some(now)) = (old_part, new_part) else return true
    now.revision > was.revision or now.posting.shipping_days >= was.posting.shipping_days
  })
}

// ## Offers

pub fn only_own_offers(before: State, after: State, user_id: Str) -> Bool {
  after.offers.all_old_rows(before.offers, offer => offer.slot.shop_id == user_id)
    and after.offers.all_new_values(
      before.offers,
      offer => offer.slot.shop_id,
      id => id == user_id and before.side_of(id) == :shop,
    )
}

// This looks at the part afterward, so the change that closes one can't touch its offers either.
pub fn offers_change_while_open(before: State, after: State) -> Bool {
  after.offers.all_changes(before.offers, (key, _, _) => after.parts.get(key.0)?.status == :open)
}

// An offer can only be awarded while the part is at its `part_revision`. One that named a later
// revision would hold its shop to work that the designer hasn't yet described.
pub fn offers_are_for_current_work(before: State, after: State) -> Bool {
  after.offers.all_changes(before.offers, (key, _, new_offer) => {
    offer = new_offer else return true
    before.parts.get(key.0) is some(part)
      and offer.part_revision == part.revision
      and part.position_of(offer.slot.step_id) is not none
  })
}

pub fn disabled_designers_get_no_offers(before: State, after: State) -> Bool {
  after.offers.all_changes(before.offers, (key, _, new_offer) => {
    (some(_), some(part)) = (new_offer, before.parts.get(key.0)) else return true
    not before.disabled.has(part.designer_id)
  })
}

pub fn new_terms_are_a_revision(before: State, after: State) -> Bool {
  after.offers.all_changes(before.offers, (_, old_offer, new_offer) => {
    (some(was), some(now)) = (old_offer, new_offer) else return true
    now.revision > was.revision
  })
}

// ## Awards

// This looks at the part as the shops last saw it, and lets the award change nothing but who
// has its steps.
pub fn awards_are_unchanged_routes(before: State, after: State, today: Date) -> Bool {
  after.parts.all_changes(before.parts, (id, old_part, new_part) => {
    part = new_part else return true
    :awarded(picks) = part.status else return true
    was = old_part else return false
    part == Part { ..was, status: part.status, kept: [] }
      and was.kept.size <= picks.size
      and can_award(before, id, picks[was.kept.size..], today)
  })
}

pub fn handovers_come_with_awards(before: State, after: State) -> Bool {
  after.resumptions.all_changes(
    before.resumptions,
    (key, _, _) => is_awarded_from(before, after, key.0, key.1 + 1),
  )
    and after.detours.all_changes(
      before.detours,
      (key, _, _) => is_awarded_from(before, after, key.0, key.1),
    )
}

fn is_awarded_from(before: State, after: State, part_id: Str, position: Int) -> Bool {
  (some(was), some(now)) = (before.parts.get(part_id), after.parts.get(part_id)) else return false
  was.status is :open and now.status is :awarded(_) and position == was.kept.size
}

// Once a step has been sent, only its tracking can change.
pub fn winners_send_in_order(before: State, after: State, user_id: Str) -> Bool {
  after.dispatches.all_changes(before.dispatches, (key, was, dispatch) => {
    (part_id, position) = key
    if was is not none and was?.sent_on != dispatch?.sent_on { return false }
    is_next = position <= 0 or before.dispatches.has((part_id, position - 1))
    is_next and before.has_won(user_id, part_id, position)
  })
}

// ## Giving up

pub fn winners_give_up_for_good(before: State, after: State, user_id: Str) -> Bool {
  after.give_ups.all_changes(before.give_ups, (key, was, now) => {
    (part_id, offer_id, revision) = key
    (none, some(give_up), some(part)) = (was, now, before.parts.get(part_id)) else return false
    part.booked().get(give_up.position) == Pick { offer_id, revision }
      and before.has_won(user_id, part_id, give_up.position)
      and give_up.reason.owner == user_id
      and not after.dispatches.has((part_id, give_up.position))
  })
}

pub fn stopped_steps_stay_unsent(before: State, after: State) -> Bool {
  after.dispatches.all_changes(before.dispatches, (key, was, _) => {
    (part_id, position) = key
    (none, some(part)) = (was, before.parts.get(part_id)) else return true
    not progress.is_given_up(before, part_id, part, position)
      and not progress.has_nobody_to_send_to(before, part_id, part, position)
  })
}

// ## Reopening

pub fn steps_keep_their_winners(before: State, after: State) -> Bool {
  after.parts.all_changes(before.parts, (id, old_part, new_part) => {
    (some(was), some(now)) = (old_part, new_part) else return true
    for position, pick in was.booked() {
      is_released = position >= now.booked().size and not after.dispatches.has((id, position))
      if not is_released and now.booked().get(position) != pick { return false }
    }

    true
  })
}

// The new revision is what stops a released step from going to an offer that's older than this.
pub fn releases_have_a_cause(before: State, after: State, today: Date) -> Bool {
  after.parts.all_changes(before.parts, (id, old_part, new_part) => {
    now = new_part else return true
    was = old_part else return now.kept.is_empty()
    match now.status {
      :awarded(_) => true
      :canceled => now.kept.size == progress.sent_count(before, id, was)
      :open if was.status is :open and now.kept.size == was.kept.size => true
      :open => progress.first_in_trouble(before, id, was, today) == now.kept.size
        and now.revision > was.revision
        and now.was_reopened()
    }
  })
}

// A row here opens the part and the designer's address to its shop, which can only dismiss it.
pub fn notices_are_for_winners(before: State, after: State, user_id: Str) -> Bool {
  after.releases.all_changes(before.releases, (key, old_release, new_release) => {
    (shop_id, part_id) = key
    now = new_release else return false
    if old_release is some(was)
        and user_id == shop_id
        and now == Release { ..was, is_dismissed: true } {
      return true
    }

    before.parts.get(part_id)?.designer_id == user_id
      and (old_release is not none or now.positions.any(at => before.has_won(shop_id, part_id, at)))
  })
}

pub fn reopened_work_is_fixed(before: State, after: State) -> Bool {
  after.parts.all_changes(before.parts, (_, old_part, new_part) => {
    (some(was), some(now)) = (old_part, new_part) else return true
    if not was.was_reopened() and not now.was_reopened() { return true }
    now.was_reopened()
      and now.posting.work == was.posting.work
      and now.posting.shipping_days == was.posting.shipping_days
      and now.drawings == was.drawings
  })
}

pub fn kept_offers_are_frozen(before: State, after: State) -> Bool {
  after.offers.all_changes(before.offers, (key, old_offer, new_offer) => {
    part = before.parts.get(key.0) else return true
    if old_offer is some(was) and part.keeps(was.slot.step_id) { return false }
    not (new_offer is some(now) and part.keeps(now.slot.step_id))
  })
}
