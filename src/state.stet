// What the server saves, and the rules that it follows. Rows are held in memory, and each change is
// synced to a log on disk before the reply is sent.
import time
import server/attachments
import server/members
import server/saved_state
import server/store
import ../share/calendar { day_at }
import ./award_check { stands }
import ./chain { Slot }
import ./offer { Offer, Standing }
import ./posting { Dispatch, GiveUp, Part, Release, Stage }
import ./profile { name_key, Profile, Side }
import ./roles { Role }
import ./rules

// A form shows the message that follows each `where`.
pub type UserName = Text
  where not it.is_blank() and it.char_count() <= 100, "Enter a name of up to 100 characters."

pub type State {
  // By user id. Show these to others, and not email addresses.
  pub names: store.Table<Text, UserName> = store.Table(),
  pub profiles: Profiles = store.Table(),                                           // by user id
  pub parts: store.Table<Text, Part, store.InMemory, PartIndexes> = store.Table(),  // by id
  pub offers: Offers = store.Table(),

  // By the part's id and the step's position.
  pub dispatches: store.Table<(Text, Int), Dispatch> = store.Table(),

  // The day of the last award that ended a hold, by the part's id and the held step's position.
  pub resumptions: store.Table<(Text, Int), time.Date> = store.Table(),

  // The day on which a part that goes back through its designer reaches its new shop, by the part's
  // id and the position of that shop's step.
  pub detours: store.Table<(Text, Int), time.Date> = store.Table(),

  // By the part's id, and the id and revision of the offer that won. An offer can only win again at
  // a later revision, so none of these ever has to be removed.
  pub give_ups: store.Table<(Text, Text, Int), GiveUp> = store.Table(),

  // By the shop's id and the part's. These outlast the shop's offers, which it may withdraw.
  pub releases: store.Table<(Text, Text), Release> = store.Table(),

  // When each disabled account was disabled, so that a query can tell from the State alone.
  pub disabled: store.Table<Text, Moment> = store.Table(),
}

pub State is store.Tables

pub type Profiles = store.Table<Text, Profile, store.InMemory, ProfileIndexes>

// This isn't a unique index, since a store may hold shops that already share a name.
pub data ProfileIndexes { shop_name: store.Index<Text> }

pub ProfileIndexes is store.Indexes<Text, Profile> {
  fn add_keys(edit self, _id: Text, profile: Profile) {
    if profile.side is :shop { @shop_name.add(name_key(profile.company)) }
  }
}

pub data PartIndexes {
  designer: store.Index<Text>,
  open_for_designer: store.Index<Text>,
  open_until: store.Index<time.Date>,
}

pub PartIndexes is store.Indexes<Text, Part> {
  fn add_keys(edit self, _id: Text, part: Part) {
    @designer.add(part.designer_id)
    if part.status is :open {
      @open_for_designer.add(part.designer_id)
      @open_until.add(part.posting.deadline)
    }
  }
}

// By the part's id and then the offer's, so a part's offers are together, oldest first.
pub type Offers = store.Table<(Text, Text), Offer, store.InMemory, OfferIndexes>

pub data OfferIndexes { shop: store.Index<Text> }

pub OfferIndexes is store.Indexes<(Text, Text), Offer> {
  fn add_keys(edit self, _key: (Text, Text), offer: Offer) { @shop.add(offer.slot.shop_id) }
}

pub fn State.side_of(self, user_id: Str) -> Side? { @profiles.get(user_id)?.side }

pub fn State.company_of(self, user_id: Str) -> Text {
  @profiles.get(user_id)?.company else panic("nobody posts or quotes without a profile")
}

// Whether any shop but this one has the name.
pub fn State.is_name_taken(self, company: Str, shop_id: Str) -> Bool {
  claim result == any id: Text {
    id != shop_id
      and @profiles.row(id) is some(other)
      and other.side is :shop
      and name_key(other.company) == name_key(company)
  }

  @profiles.all_with_key(it => it.shop_name, name_key(company)).keys().any(id => id != shop_id)
}

// A part's offers and their ids, oldest first.
pub fn State.offers_for(self, part_id: Str) -> List<(Text, Offer)> {
  claim every (id, offer) in result { identical(@offers.row((part_id, id)), some(offer)) }
  claim every i in 1..result.size { result[i - 1].0 < result[i].0 }
  claim every id: Text {
    if @offers.row((part_id, id)) is some(offer) { result.has((id, offer)) }
  }

  // This moves each offer, where `map` would copy it again.
  rows = @offers.all().under(part_id).to_list()
  spec all_rows = rows
  var found = List<(Text, Offer)>()
  for done, (key, offer) in take rows {
    invariant identical(found, all_rows[..done].map(row => (row.0.1, row.1)))

    found.push((key.1, offer))
  }

  found
}

pub fn State.standing(self, id: Str, offer: Offer, part: Part, today: time.Date) -> Standing {
  // Just the offers that an award would accept are shown as open.
  claim (result is :valid)
    == (stands(self, part, offer, today) and part.has_step(offer.slot.step_id))
  claim (result is :won)
    == if part.status is :awarded(picks) {
      any pick in picks { pick.offer_id == id }
    } else {
      part.keeps(offer.slot.step_id) and any pick in part.kept { pick.offer_id == id }
    }

  // A shop is only asked to confirm an offer while the part could take it.
  claim if result is :outdated {
    part.status is :open
      and today <= part.posting.deadline
      and @disabled.row(part.designer_id) is none
      and part.has_step(offer.slot.step_id)
      and not part.keeps(offer.slot.step_id)
  }

  offer.standing(id, part, today, @disabled)
}

pub fn State.stage(self, id: Str, part: Part, today: time.Date) -> Stage {
  part.stage(today, @dispatches.count_under(id), @disabled.has(part.designer_id))
}

// The dates of the offers that could still be awarded.
pub fn State.valid_slots(self, part_id: Str, part: Part, today: time.Date) -> List<Slot> {
  @offers_for(part_id).filter_map(it => @valid_slot(it, part, today))
}

pub fn State.valid_slot(self, listed: (Text, Offer), part: Part, today: time.Date) -> Slot? {
  (id, offer) = listed
  if @standing(id, offer, part, today) is :valid { offer.slot } else { none }
}

// Who has the step at that position, and for which days. It's none unless the part has such a step,
// which is awarded or kept.
pub fn State.booked_slot(self, part_id: Str, part: Part, position: Int) -> Slot? {
  @offers.get((part_id, (try part.booked().get(position)).offer_id))?.slot
}

// The same, for a step that's known to be awarded or kept.
pub fn State.booked_slot_or_panic(self, part_id: Str, part: Part, position: Int) -> Slot {
  @booked_slot(part_id, part, position) else panic("a step's winning offer can't be withdrawn")
}

pub fn State.has_won(self, shop_id: Str, part_id: Str, position: Int) -> Bool {
  // The rules and access.stet both call this, so only this claim would notice a mistake in it.
  claim result == (@winner(part_id, position) == shop_id)

  @parts.get(part_id) is some(part) and @booked_slot(part_id, part, position)?.shop_id == shop_id
}

// The id of the shop that a step was awarded to, unless it has since been released.
pub spec fn State.winner(self, part_id: Str, position: Int) -> Text? {
  part = try @parts.row(part_id)
  picks = if part.status is :awarded(all) { all } else { part.kept }
  @offers.row((part_id, (try picks.get(position)).offer_id))?.slot.shop_id
}

// Whether the part goes back through its designer between two steps that are next to each other.
// Their positions can be given in either order.
pub fn State.goes_through_designer(self, part_id: Str, one: Int, other: Int) -> Bool {
  @detours.has((part_id, max(one, other)))
}

pub const database = saved_state.Database<State>.new()

// Users sign in with an email address that they've shown is theirs. Their session is in a cookie.
pub const store_options: saved_state.Options = saved_state.Options {
  members: members.Options {
    token_transport: :cookie,
    names: :confirmed_emails,
    // So that an admin who leaves can be removed by another. Any admin can then demote or disable
    // the rest.
    top_role: Role.admin.rank(),
  },
  // Anyone can join, so no one account may fill the disk with drawings.
  files: attachments.Options { max_bytes_per_owner: 2_000_000_000, max_files_per_owner: 5_000 },
}

pub State is saved_state.Stored {
  keeps_members = true
  keeps_jobs = true
  keeps_files = true
  staff_role = Role.staff.rank()  // The lowest rank for an export that takes `Staff`.

  // This runs after every change, whichever mutation, job or sign-up made it. If a rule is broken,
  // nothing is saved. `stet prove` shows that no mutation breaks one that has a `proved require`.
  fn rules(before: State, after: State, edit tx: saved_state.Tx) {
    // A new table won't compile until it's listed here. Give it a rule in rules.stet.
    State {
      names,
      profiles: _,
      parts: _,
      offers: _,
      dispatches: _,
      resumptions: _,
      detours: _,
      give_ups: _,
      releases: _,
      disabled,
    } = after

    only_own_name = names.all_changes(before.names, (member_id, _, _) => member_id == tx.user_id)
    tx.guard_rule(
      "only staff can set someone else's name",
      only_own_name or tx.role >= Role.staff.rank(),
    )

    is_same_list = disabled.all_changes(before.disabled, (_, _, _) => false)
    tx.guard_rule(
      "only staff disable or enable someone",
      is_same_list or tx.role >= Role.staff.rank(),
    )

    own_profile = rules.only_own_profile(before, after, tx.user_id)
    kept_own_profile = tx.keeps_rule("people change only their own profile", own_profile)
    proved require kept_own_profile

    kept_sides = tx.keeps_rule("nobody changes sides", rules.sides_are_fixed(before, after))
    proved require kept_sides

    free_names = rules.new_shop_names_are_free(before, after)
    kept_names = tx.keeps_rule("no shop takes another shop's name", free_names)
    proved require kept_names

    own_parts = rules.only_own_parts(before, after, tx.user_id)
    kept_own_parts = tx.keeps_rule("only its designer posts or changes a part", own_parts)
    proved require kept_own_parts

    within_limits = rules.new_parts_are_within_limits(before, after)
      and rules.reopened_parts_are_within_limit(before, after)
    kept_limits = tx.keeps_rule("a designer has only so many parts", within_limits)
    proved require kept_limits

    closed_parts = rules.closed_parts_are_fixed(before, after)
    kept_closed_parts = tx.keeps_rule("a closed part changes only by being reopened", closed_parts)
    proved require kept_closed_parts

    winners = rules.steps_keep_their_winners(before, after)
    kept_winners = tx.keeps_rule("a step keeps its winner, unless it's released unsent", winners)
    proved require kept_winners

    releases = rules.releases_have_a_cause(before, after, day_at(tx.now))
    kept_releases = tx.keeps_rule("steps are released only for trouble, or by canceling", releases)
    proved require kept_releases

    notices = rules.notices_are_for_winners(before, after, tx.user_id)
    kept_notices = tx.keeps_rule("only the designer gives notice, and only to a winner", notices)
    proved require kept_notices

    same_work = rules.reopened_work_is_fixed(before, after)
    kept_same_work = tx.keeps_rule("only a reopened part's deadline is edited", same_work)
    proved require kept_same_work

    new_work = rules.new_work_is_a_revision(before, after)
    kept_new_work = tx.keeps_rule("a change to the work makes a new revision", new_work)
    proved require kept_new_work

    shipping = rules.faster_shipping_is_a_revision(before, after)
    kept_shipping = tx.keeps_rule("a shorter shipping time makes a new revision", shipping)
    proved require kept_shipping

    own_offers = rules.only_own_offers(before, after, tx.user_id)
    kept_own_offers = tx.keeps_rule("only its shop makes or changes an offer", own_offers)
    proved require kept_own_offers

    while_open = rules.offers_change_while_open(before, after)
    kept_while_open = tx.keeps_rule("offers change only while their part is open", while_open)
    proved require kept_while_open

    frozen = rules.kept_offers_are_frozen(before, after)
    kept_frozen = tx.keeps_rule("the offers for a kept step never change", frozen)
    proved require kept_frozen

    current_work = rules.offers_are_for_current_work(before, after)
    kept_current_work = tx.keeps_rule("an offer is for the work as it is when quoted", current_work)
    proved require kept_current_work

    no_offers = rules.disabled_designers_get_no_offers(before, after)
    kept_no_offers = tx.keeps_rule("a part that's on hold takes no offers", no_offers)
    proved require kept_no_offers

    new_terms = rules.new_terms_are_a_revision(before, after)
    kept_new_terms = tx.keeps_rule("a change to an offer makes a new revision", new_terms)
    proved require kept_new_terms

    awards = rules.awards_are_unchanged_routes(before, after, day_at(tx.now))
    kept_awards = tx.keeps_rule("an award is a whole route of unchanged offers", awards)
    proved require kept_awards

    handovers = rules.handovers_come_with_awards(before, after)
    kept_handovers = tx.keeps_rule("only a new award ends a hold or makes a detour", handovers)
    proved require kept_handovers

    in_order = rules.winners_send_in_order(before, after, tx.user_id)
    kept_in_order = tx.keeps_rule("only its winner sends a step on, after the one before", in_order)
    proved require kept_in_order

    give_ups = rules.winners_give_up_for_good(before, after, tx.user_id)
    kept_give_ups = tx.keeps_rule("only its winner gives up an unsent step, for good", give_ups)
    proved require kept_give_ups

    stopped = rules.stopped_steps_stay_unsent(before, after)
    kept_stopped = tx.keeps_rule("a step that's given up or held isn't sent", stopped)
    proved require kept_stopped
  }
}
