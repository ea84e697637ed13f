// Takes one part through random histories, both in the exports and in a plain model that's written
// from NOTES.md. After each move, it compares what everyone is shown. The proofs only cover calls
// that return, so this is also what shows that none panics, and that a fair request is accepted.
import calls { Edit, Seen }
import sim
import time { Date }
import server/backend { fake_user }
import server/saved_state
import ./awards
import ./comparing
import ./giving_up
import ./handoffs
import ./helpers/samples { cold_plate, march }
import ./lists
import ./notices
import ./offer { Price, Standing, Usd }
import ./offers { Terms }
import ./parts
import ./posting { Pick, Posting, Step }
import ./profile
import ./profiles
import ./progress { Progress, Trouble }
import ./quoting
import ./reopening
import ./state { State }
import ./whereabouts { Line, Situation }

// ## The model

data Bid {
  id: Text,
  shop: Text,
  step_id: Int,
  terms: Terms,
  shipping_days: Int,  // the part's, when the offer was made or last confirmed
  is_confirmed: Bool = true,
  changes: Int = 0,
}

// A step that has a winner. `next` is the shop that was last awarded the step after it.
data Won { bid: Bid, due: Int, sent: Int? = none, is_given_up: Bool = false, next: Text? = none }

// What a released shop has been told.
data Told {
  positions: List<Size> = [],
  returns_at: Size? = none,
  is_dismissed: Bool = false,
  has_won: Bool = false,
}

type Phase = open | awarded | canceled

data Model {
  day: Int = 1,
  posting: Posting,
  revision: Int = 1,
  bids: List<Bid> = [],  // oldest first
  disabled: Set<Text> = Set(),
  phase: Phase = :open,
  was_reopened: Bool = false,
  won: List<Won> = [],
  told: Map<Text, Told> = Map(),

  // The shop that the part was last sent toward, and the day on which it gets there.
  bound_for: (Text, Int)? = none,

  // The positions of the steps that get the part from Ann.
  detours: List<Size> = [],
}

fn Model.step_ids(self) -> List<Int> { @posting.work.steps.map(step => step.id) }

fn Model.keeps(self, step_id: Int) -> Bool { @won.any(it => it.bid.step_id == step_id) }

fn Model.won_bids(self) -> List<Bid> { @won.map(it => it.bid) }

fn Model.standing(self, bid: Bid) -> Standing {
  if @won.any(it => it.bid.id == bid.id) { return :won }
  if @phase is :awarded or @keeps(bid.step_id) { return :lost }
  if @phase is :canceled { return :canceled }

  if @disabled.has("ann") { return :designer_disabled }
  if @disabled.has(bid.shop) { return :shop_disabled }
  if not @step_ids().has(bid.step_id) { return :step_removed }
  if not bid.is_confirmed and @is_on_board() { return :outdated }
  if bid.terms.needs_on.day < @day { return :expired }
  if bid.terms.sends_on.day > @posting.deadline.day { return :too_late }
  :valid
}

fn Model.open_bids(self, position: Int) -> List<Bid> {
  @bids.filter(bid => @step_ids().get(position) == bid.step_id and @standing(bid) is :valid)
}

fn Model.transit(self, from: Str, to: Str) -> Int {
  if from == to { 0 } else { @posting.shipping_days }
}

// The shop that counts as having the part, once every step that's kept has been sent.
fn Model.released_shop_with_part(self) -> (Text, Int)? {
  if @won.last()?.sent is none { none } else { @bound_for }
}

fn Model.earliest_start(self, shop: Str) -> Int? {
  last = @won.last() else return @day
  if @won.any(it => it.is_given_up) { return none }
  if @released_shop_with_part() is some((released, arrives)) {
    return max(arrives, @day) + 2 * @transit(released, shop)
  }

  max(last.bid.terms.sends_on.day, @day) + @transit(last.bid.shop, shop)
}

fn Model.progress(self, position: Size) -> Progress {
  step = @won[position]
  is_held = if @won.get(position + 1) is some(next) { next.is_given_up } else { @phase is :open }
  if step.sent is not none { return :sent }
  if step.is_given_up { return :given_up }
  if is_held { return :held }
  if position > 0 and @won[position - 1].sent is none { return :waiting }
  if @day > step.due { :late } else { :due }
}

fn Model.trouble(self, position: Size) -> Trouble? {
  step = @won[position]
  if step.sent is not none { return none }
  if step.is_given_up { return :given_up }
  if @disabled.has(step.bid.shop) { return :shop_disabled }
  if @progress(position) is :late { return :late }
  before = try @won.get(position - 1)
  arrives = (try before.sent) + @transit(before.bid.shop, step.bid.shop)
  if arrives > step.bid.terms.needs_on.day { :arrives_late(march(arrives)) } else { none }
}

fn Model.first_in_trouble(self) -> Size? {
  List.filled_by(@won.size, position => @trouble(position)).find_where(it => it is not none)
}

fn Model.release_from(edit self, first: Size) {
  for position in first..@won.size {
    edit told = @told.get_or_insert(copy @won[position].bid.shop, Told {})
    told.positions = (told.positions + [position]).sorted()
    (told.is_dismissed, told.has_won) = (false, false)
  }

  @won.truncate(first)
}

fn Model.ask_for_return(edit self) {
  (released, _) = copy @released_shop_with_part() else return
  edit told = @told.get_or_insert(released, Told {})
  (told.returns_at, told.is_dismissed) = (@won.size, false)
}

fn Model.award(edit self, route: [Bid]) {
  first = route[0]
  if @released_shop_with_part() is some((released, _)) and released != first.shop {
    arrives = @earliest_start(first.shop) else panic("the part can get there")
    @ask_for_return()
    @detours.push(@won.size)
    @bound_for = (first.shop, arrives)
  }

  kept_count = @won.size
  if kept_count > 0 and @won[kept_count - 1].sent is none {
    @won[kept_count - 1].due = max(@won[kept_count - 1].bid.terms.sends_on.day, @day)
  }

  for bid in route {
    if edit @told.get(bid.shop) is some(told) {
      position = @won.size
      told.positions.retain(it => it != position)
      told.has_won = true
      if told.returns_at == position { told.returns_at = none }
    }

    if not @won.is_empty() { @won[@won.size - 1].next = bid.shop }
    @won.push(Won { bid, due: bid.terms.sends_on.day })
  }

  @phase = :awarded
}

fn Model.duty(self, shop: Str) -> notices.Duty? {
  if @told.get(shop)?.returns_at is some(position) and @won.get(position)?.sent is none {
    return :send_back
  }

  if @phase is :open and @released_shop_with_part()?.0 == shop { :hold } else { none }
}

fn Model.line(self, reader: Str) -> Line? {
  last = try @won.last()
  has_step = @won.any(it => it.bid.shop == reader)
  if @phase is :canceled or (reader != "ann" and not has_step) { return none }
  position = @won.count(it => it.sent is not none)
  if position == @step_ids().size { return :finished(march(try last.sent)) }

  (shop, arrives) = if position == 0 {
    (copy @won[0].bid.shop, @day)
  } else {
    copy @bound_for else panic("it has been sent toward a shop")
  }

  situation: Situation = if arrives > @day {
    :on_its_way(march(arrives), @detours.has(position))
  } else if position == @won.size {
    :held
  } else {
    match @progress(position) {
      :given_up => :given_up
      :held => :held
      :late => :late(@day - @won[position].due)
      else => :due(march(@won[position].due))
    }
  }

  is_neighbor = [position - 1, position + 1].any(own => {
    own >= 0 and @won.get(own)?.bid.shop == reader and @neighbor(own, position) == shop
  })

  is_named = reader == "ann" or reader == shop or is_neighbor
  :unfinished(position, if is_named { shop } else { none }, situation)
}

// Each has an offer for every step that isn't kept.
fn Model.all_routes(self) -> List<List<Bid>> {
  if @phase is not :open { return [] }
  var routes: List<List<Bid>> = [[]]
  for position in @won.size..@step_ids().size {
    routes = routes.flat_map(route => {
      in_time = @open_bids(position).filter(next => {
        last = route.last()
          else return @earliest_start(next.shop) is some(day) and day <= next.terms.needs_on.day
        next.terms.needs_on.day - last.terms.sends_on.day >= @transit(last.shop, next.shop)
      })

      in_time.map(next => route + [next])
    })
  }

  routes
}

// For each day, the cheapest route. A tie goes to the one whose last offer is oldest.
fn Model.best_routes(self) -> List<List<Bid>> {
  all = @all_routes()
  List.filled_by(31, day => day + 1).filter_map(day => {
    that_day = all.filter(route => last_of(route).terms.sends_on.day == day)
    copy that_day.min_by(route => (total_of(route), @bids.find(last_of(route)) else 0))
  })
}

fn last_of(route: [Bid]) -> Bid { copy route[route.size - 1] }

fn total_of(route: [Bid]) -> Usd { route.sum(bid => Usd(bid.terms.price)) }

fn Model.is_on_board(self) -> Bool {
  @phase is :open and not @disabled.has("ann") and @day <= @posting.deadline.day
}

fn Model.may_quote(self, step_id: Int, terms: Terms) -> Bool {
  @is_on_board()
    and @step_ids().has(step_id)
    and not @keeps(step_id)
    and @day <= terms.needs_on.day <= terms.sends_on.day <= @posting.deadline.day
}

// ## The moves

const shops: [Str] = ["bo", "cy", "di"]

// `clock` counts the changes, so that each has a time of its own, and so gives out new ids.
// It starts `after_midnight` into the model's day.
type World {
  db: State = State {},
  part: Text = "",
  clock: Int = 0,
  after_midnight: Duration,
  model: Model,
}

fn World.now(self) -> Moment {
  midnight = time.parse("{march(@model.day)}T00:00:00-08:00") else panic("that's a valid time")
  midnight + @after_midnight + 1s * @clock
}

// Makes a change as the server would, and returns whether it was accepted.
fn World.accepts<E>(
  edit self,
  who: Str,
  change: fn(edit State, edit saved_state.Tx) fails E,
) -> Bool {
  @clock += 1
  var after = copy @db, tx = saved_state.fake_tx(who, @now())
  change(edit after, edit tx) catch _ { return false }
  saved_state.run_rules(@db, after, edit tx)
  expect tx.broken_rule is none
  @db = after
  true
}

fn new_world() -> World {
  var world = World {
    after_midnight: sim.one_of([0h, 12h, 23h + 50m]),
    model: Model { posting: Posting { ..cold_plate(), deadline: march(12) } },
  }

  for name in ["ann"] + shops {
    details = profiles.Details { company: name, address: "{name} Street", phone: "", processes: [] }
    side: profile.Side = if name == "ann" { :designer } else { :shop }
    expect world.accepts(name, (db, _) => profiles.create(fake_user(name), edit db, side, details))
  }

  var part = ""
  posting = copy world.model.posting
  expect world.accepts("ann", (db, tx) => {
    part = parts.post(fake_user("ann"), edit db, edit tx, posting)
  })

  world.part = part
  world
}

// Dates are drawn near the step's turn, and prices from a few, so that routes and ties are common.
fn World.drawn_terms(self, step_id: Int) -> Terms {
  position = @model.step_ids().find(step_id) else 0
  start = if @model.was_reopened { @model.day + Sim.below(4) - 3 * @model.won.size } else { 1 }
  needs_on = (start + 3 * position + Sim.below(4)).clamp(1, 26)
  price = sim.one_of<Price>([10, 10.01, 20, 30])
  Terms { price, needs_on: march(needs_on), sends_on: march(needs_on + Sim.below(3)), note: "" }
}

fn World.quote(edit self, shop: Str) { @quote_for(shop, sim.one_of(cold_plate().work.steps).id) }

fn World.quote_for(edit self, shop: Str, step_id: Int) {
  @offer(shop, step_id, @drawn_terms(step_id))
}

fn World.offer(edit self, shop: Str, step_id: Int, terms: Terms) {
  (part, seen) = (copy @part, Seen.of(@model.revision))
  var id = ""
  is_accepted = @accepts(shop, (db, tx) => {
    id = offers.make(fake_user(shop), edit db, edit tx, part, step_id, seen, terms)
  })

  own = @model.bids.filter(bid => bid.shop == shop)
  has_room = own.size < 48 and own.count(bid => bid.step_id == step_id) < 3
  expect is_accepted == (has_room and @model.may_quote(step_id, terms))
  shipping_days = @model.posting.shipping_days
  if is_accepted {
    @model.bids.push(Bid { id, shop, step_id, terms, shipping_days })
  }
}

fn World.revise(edit self, at: Size, terms: Terms) {
  (part, seen, bid) = (copy @part, Seen.of(@model.revision), copy @model.bids[at])
  is_accepted = @accepts(bid.shop, (db, tx) => {
    _ = offers.revise(
      fake_user(bid.shop),
      edit db,
      edit tx,
      part,
      bid.id,
      seen,
      Edit.of(bid.terms, terms),
    )
  })

  expect is_accepted == @model.may_quote(bid.step_id, terms)
  if is_accepted and (terms != bid.terms or not bid.is_confirmed) {
    shipping_days = @model.posting.shipping_days
    @model.bids[at] = Bid {
      ..bid,
      terms,
      shipping_days,
      is_confirmed: true,
      changes: bid.changes + 1,
    }
  }
}

fn World.withdraw(edit self, at: Size) {
  (part, now, bid) = (copy @part, @now(), copy @model.bids[at])
  is_accepted = @accepts(bid.shop, (db, _) => {
    offers.withdraw(fake_user(bid.shop), edit db, now, part, bid.id, Seen.of(bid.terms))
  })

  expect is_accepted == (@model.phase is :open and not @model.keeps(bid.step_id))
  if is_accepted { _ = @model.bids.remove(at) }
}

fn World.change_part(edit self) {
  var posting = copy @model.posting
  match Sim.below(6) {
    0 => posting.work.quantity += 1
    1 => posting.work.steps.reverse()
    2 => posting.work.steps = copy cold_plate().work.steps[Sim.below(3)..]
    3 => posting.deadline = march(2 + Sim.below(12))
    else => posting.shipping_days = Sim.below(4)
  }

  @save_part(posting)
}

fn World.save_part(edit self, posting: Posting) {
  (part, change) = (copy @part, Edit.of(@model.posting, posting))
  is_accepted = @accepts("ann", (db, tx) => {
    _ = parts.revise(fake_user("ann"), edit db, edit tx, part, change)
  })

  may_change = not @model.was_reopened
    or posting == Posting { ..@model.posting, deadline: posting.deadline }
  expect is_accepted
    == (@model.phase is :open and may_change and posting.deadline.day >= @model.day)
  if not is_accepted { return }
  if posting.work != @model.posting.work or posting.shipping_days < @model.posting.shipping_days {
    @model.revision += 1
    for edit bid in @model.bids { bid.is_confirmed = false }
  }

  @model.posting = posting
}

fn World.disable_or_enable(edit self, name: Str) {
  if @model.disabled.has(name) {
    _ = @model.disabled.swap_remove(name)
    @db.disabled.remove(name)
  } else {
    _ = @model.disabled.add(name)
    @db.disabled.put(name, @now())
  }
}

// Someone who is disabled can't sign in, and so does nothing.
fn World.make_a_move(edit self) {
  (shop, roll) = (sim.one_of(shops), Sim.below(20))
  own = @model.bids.filter(bid => bid.shop == shop).filter_map(bid => @model.bids.find(bid))
  match roll {
    0 => @model.day = min(@model.day + 1, 20)
    1 => @disable_or_enable(sim.one_of(["ann", shop] + @model.disabled.keys()))
    2 | 3 => if not @model.disabled.has("ann") { @change_part() }
    _ if @model.disabled.has(shop) => {}
    4 if not own.is_empty() => @withdraw(sim.one_of(own))
    5 | 6 if not own.is_empty() => {
      at = sim.one_of(own)
      @revise(at, @drawn_terms(@model.bids[at].step_id))
    }
    7..=11 => for at in own { @revise(at, copy @model.bids[at].terms) }
    else => @quote(shop)
  }
}

// Ann chooses a route, and a few things happen before her award arrives.
fn World.award(edit self, delay: Int) {
  shown = comparing.compare(fake_user("ann"), @db, @now(), @part).routes
  if shown.is_empty() { return }
  picks = sim.one_of(shown).quotes.map(it => Pick { offer_id: it.id, revision: it.revision })
  chosen = picks.flat_map(pick => @model.bids.filter(bid => bid.id == pick.offer_id))
  @play(delay)

  part = copy @part
  is_accepted =
    @accepts("ann", (db, tx) => awards.award(fake_user("ann"), edit db, edit tx, part, picks))
  expect is_accepted == @model.all_routes().has(chosen)
  if is_accepted { @model.award(chosen) }
}

// ## The moves after an award

// Now and then, the sender's screen has named other shops than the next, or none.
fn World.send(edit self, shop: Str, position: Size) {
  part = copy @part
  right = [@model.won.get(position)?.next].filter_map(it => it)
  named = if Sim.below(5) > 0 {
    copy right
  } else {
    shops.filter(_ => Sim.below(2) == 0).map(it => Text(it))
  }

  is_accepted = @accepts(
    shop,
    (db, tx) => handoffs.mark_sent(
      fake_user(shop),
      edit db,
      edit tx,
      part,
      position,
      Seen.of(named),
      "",
    ),
  )
  expect is_accepted
    == (@model.won.get(position)?.bid.shop == shop
      and @model.progress(position) is :due | :late
      and named == right)
  if not is_accepted { return }
  @model.won[position].sent = @model.day
  @model.bound_for = @model.won.get(position + 1)
    .map(next => (next.bid.shop, @model.day + @model.transit(shop, next.bid.shop)))
}

fn World.give_up(edit self, shop: Str, position: Size) {
  part = copy @part
  is_accepted = @accepts(
    shop,
    (db, tx) => giving_up.give_up(fake_user(shop), edit db, edit tx, part, position, ""),
  )
  expect is_accepted
    == (@model.won.get(position)?.bid.shop == shop
      and @model.progress(position) is not :sent | :given_up)
  if is_accepted { @model.won[position].is_given_up = true }
}

fn World.reopen(edit self, position: Size) {
  part = copy @part
  released =
    @model.won[position..].map(it => Pick { offer_id: it.bid.id, revision: it.bid.changes + 1 })
  is_accepted = @accepts(
    "ann",
    (db, tx) => reopening.reopen(fake_user("ann"), edit db, edit tx, part, released),
  )
  expect is_accepted == (@model.first_in_trouble() == position)
  if not is_accepted { return }
  @model.release_from(position)
  (@model.phase, @model.was_reopened) = (:open, true)
  @model.revision += 1
  for edit bid in @model.bids { bid.is_confirmed = false }
}

fn World.cancel(edit self) {
  (part, seen) = (copy @part, Seen.of(@model.posting))
  is_accepted = @accepts("ann", (db, _) => parts.cancel(fake_user("ann"), edit db, part, seen))
  expect is_accepted == (@model.phase is :open)
  if not is_accepted { return }
  @model.release_from(@model.won.count(it => it.sent is not none))
  @model.ask_for_return()
  @model.phase = :canceled
}

fn World.dismiss(edit self, shop: Str) {
  notice = copy notices.for_board(fake_user(shop), @db).first() else return
  expect @accepts(
    shop,
    (db, _) => notices.dismiss(fake_user(shop), edit db, notice.part_id, Seen.of(notice)),
  )
  @model.told.get_or_insert(shop, Told {}).is_dismissed = true
}

// Most moves are made by the shop whose step it is, and most of Ann's are from the right step.
fn World.make_a_later_move(edit self) {
  roll = Sim.below(14)
  next = @model.won.count(it => it.sent is not none)
  position = if roll < 3 { next } else { Sim.below(@model.won.size + 1) }
  shop = copy @model.won.get(position)?.bid.shop else sim.one_of(shops)
  match roll {
    5..=7 => @model.day = min(@model.day + 1, 20)
    8 => @disable_or_enable(sim.one_of([shop] + @model.disabled.keys()))
    9..=11 => @reopen(if roll == 9 { position } else { @model.first_in_trouble() else position })
    _ if @model.disabled.has(shop) => {}
    0..=3 => @send(shop, position)
    4 => @send(sim.one_of(shops), position)
    12 => @give_up(shop, position)
    else => @dismiss(sim.one_of(shops))
  }
}

// Random offers seldom make a route, so this has shops quote one that nearly or just fits.
fn World.quote_a_route(edit self) {
  var last: (Text, Int)? = none
  for step_id in @model.step_ids()[@model.won.size..] {
    shop = sim.one_of(shops)
    if @model.disabled.has(shop) { @disable_or_enable(shop) }
    earliest = match last {
      some((last_shop, day)) => day + @model.transit(last_shop, shop)
      none => @model.earliest_start(shop) else @model.day
    }

    day = (earliest + sim.one_of([-1, 0, 0, 0, 0, 1])).clamp(1, 26)
    terms = Terms { ..@drawn_terms(step_id), needs_on: march(day), sends_on: march(day) }
    match @model.bids.find_where(bid => bid.shop == shop and bid.step_id == step_id) {
      some(at) => @revise(at, terms)
      none => @offer(shop, step_id, terms)
    }

    last = (shop, day)
  }
}

// ## What people are shown

fn World.check_designer(self) {
  (ann, best) = (fake_user("ann"), @model.best_routes())
  shown = comparing.compare(ann, @db, @now(), @part)
  listed = @model.bids.filter(bid => @model.step_ids().has(bid.step_id))
  expect shown.quotes.map(it => (it.id, it.shop, it.terms, it.standing))
    == listed.map(bid => (bid.id, bid.shop, bid.terms, @model.standing(bid)))
  expect shown.routes.map(it => (it.total, it.quotes.last()?.id))
    == best.map(route => (total_of(@model.won_bids() + route), some(last_of(route).id)))
  expect (shown.gap is none) == not best.is_empty()
  @check_gap(shown.gap)
  sheet = parts.sheet(ann, @db, @now(), @part)
  expect sheet.today == march(@model.day) and (sheet.stage is :quoting) == @model.is_on_board()

  // Whatever counts as a revision, no offer stands with less shipping time than it was priced for.
  for i, quote in shown.quotes {
    if quote.standing is :valid | :won {
      expect listed[i].shipping_days <= @model.posting.shipping_days
    }
  }

  won = @model.won_bids()
  summed = if @model.phase is :awarded {
    some(won)
  } else {
    best.min_by(total_of).map(route => won + route)
  }

  expect lists.my_parts(ann, @db, @now())[0].is_in_trouble
    == (@model.first_in_trouble() is not none)
  @check_jobs("ann")
  expect lists.my_parts(ann, @db, @now()).map(it => (it.total, it.finishes_on, it.offer_count))
    == [(summed.map(total_of), summed.map(route => last_of(route).terms.sends_on), listed.size)]
}

fn World.check_gap(self, gap: comparing.Gap?) {
  var unconfirmed = List<Step>(), unquoted = List<Step>()
  if @model.won.any(it => it.is_given_up) and @model.phase is :open {
    expect gap == :stranded
    return
  }

  for step in @model.posting.work.steps {
    if @model.phase is not :awarded and @model.keeps(step.id) { continue }
    standings = @model.bids.filter(bid => bid.step_id == step.id).map(bid => @model.standing(bid))
    if standings.has(:valid) { continue }
    if standings.has(:outdated) { unconfirmed.push(step) } else { unquoted.push(step) }
  }

  if unconfirmed.is_empty() and unquoted.is_empty() {
    expect gap is none | some(:too_early(_, _) | :out_of_reach(_))
  } else {
    expect gap == some(:no_offers(unconfirmed, unquoted))
  }
}

fn World.check_shop(self, shop: Str) {
  (user, own) = (fake_user(shop), @model.bids.filter(bid => bid.shop == shop))
  expect lists.my_offers(user, @db, @now()).map(it => (it.id, it.price, it.standing))
    == own.map(bid => (bid.id, Usd(bid.terms.price), @model.standing(bid)))
  counted = own.count(bid => @model.step_ids().has(bid.step_id) and not @model.keeps(bid.step_id))
  expect lists.board(user, @db, @now()).map(it => it.own_offer_count)
    == if @model.is_on_board() { [counted] } else { [] }

  if own.is_empty() and not @model.is_on_board() and not @model.told.has(shop) {
    expect quoting.steps(user, @db, @now(), @part) fails _
    expect quoting.offers_for_removed_steps(user, @db, @now(), @part) fails _
    return
  }

  // Each of its offers is on the part's screen, either under its step or with the removed ones.
  expect quoting.offers_for_removed_steps(user, @db, @now(), @part).map(it => (it.id, it.terms))
    == own.filter(bid => not @model.step_ids().has(bid.step_id)).map(bid => (bid.id, bid.terms))
  steps = quoting.steps(user, @db, @now(), @part)
  expect steps.map(it => it.step.id) == @model.step_ids()
  for position, shown in steps {
    expect shown.offers.map(it => (it.id, it.terms))
      == own.filter(bid => bid.step_id == shown.step.id).map(bid => (bid.id, bid.terms))
    arrivals = @model.open_bids(position - 1)
      .map(bid => bid.terms.sends_on.day + @model.transit(bid.shop, shop))
    departures = @model.open_bids(position + 1)
      .map(bid => bid.terms.needs_on.day - @model.transit(shop, bid.shop))
    expect shown.arrivals == @days_left_of(arrivals)
      and shown.departures == @days_left_of(departures)
    is_first = @model.phase is :open and @model.was_reopened and position == @model.won.size
    expect shown.earliest_start.map(day => time.days_between(march(1), day) + 1)
      == if is_first { @model.earliest_start(shop) } else { none }
  }

  @check_jobs(shop)
  if @model.was_reopened { @check_notices(shop) }
}

fn World.check_jobs(self, name: Str) {
  if @model.phase is not :awarded and not @model.was_reopened { return }
  expect whereabouts.line(fake_user(name), @db, @now(), @part) == @model.line(name)
  jobs = handoffs.jobs(fake_user(name), @db, @now(), @part)
  expect jobs.map(job => job.terms)
    == @model.won_bids().filter(bid => name == "ann" or bid.shop == name).map(bid => bid.terms)
  for job in jobs {
    at = job.position
    expect (job.due_on.day, job.progress, job.trouble)
      == (@model.won[at].due, @model.progress(at), @model.trouble(at))
    expect (name_of(job.previous), name_of(job.next))
      == (@model.neighbor(at, at - 1), @model.neighbor(at, at + 1))
    expect job.next_shop_id == if @model.won[at].sent is none { @model.won[at].next } else { none }
    expect job.is_next_disabled
      == (@model.won.get(at + 1) is some(next) and @model.disabled.has(next.bid.shop))
  }
}

fn name_of(neighbor: handoffs.Neighbor) -> Text {
  match neighbor {
    :designer | :through_designer => "ann"
    :same_shop => "itself"
    :released => "nobody"
    :shop(party, _) => party.company
  }
}

fn Model.neighbor(self, own: Size, other: Int) -> Text {
  if @step_ids().get(other) is none { return "ann" }
  shop = @won.get(other)?.bid.shop else return "nobody"
  if @detours.has(max(own, other)) { return "ann" }
  if shop == @won[own].bid.shop { "itself" } else { shop }
}

fn World.check_notices(self, shop: Str) {
  (told, duty) = (@model.told.get(shop) else Told {}, @model.duty(shop))
  shown = notices.for_part(fake_user(shop), @db, @now(), @part)
  expect (shown?.steps.map(it => it.position) else []) == told.positions and shown?.duty == duty
  is_news = not told.is_dismissed and (not told.has_won or duty == :send_back)
  expect notices.for_board(fake_user(shop), @db).first() == if is_news { shown } else { none }
}

fn World.days_left_of(self, days: [Int]) -> List<Date> {
  List.filled_by(31, day => day + 1).filter(day => day >= @model.day and days.has(day)).map(march)
}

fn World.play(edit self, moves: Int) {
  for _ in 0..moves {
    @make_a_move()
    @check_everyone()
  }
}

fn World.check_everyone(self) {
  if not @model.disabled.has("ann") { @check_designer() }
  for shop in shops {
    if not @model.disabled.has(shop) { @check_shop(shop) }
  }
}

type Few = Int where 0 <= it <= 4

test "the exports agree with a plain model, before and after an award" (delay: Few) {
  set_time_limit(5m)
  var world = new_world()
  for _ in 0..9 { world.quote(sim.one_of(shops)) }
  world.play(20)
  if world.model.disabled.has("ann") { world.disable_or_enable("ann") }
  world.award(delay)
  world.play(5)
}

test "the exports agree with the model while offers pile up for steps that keep being replaced" {
  set_time_limit(5m)
  var world = new_world()
  for _ in 0..12 {
    var posting = copy world.model.posting
    for edit step in posting.work.steps { step.id += 100 }
    world.save_part(posting)
    for _ in 0..12 {
      world.quote_for(sim.one_of(["bo", "bo", "bo", "cy"]), sim.one_of(world.model.step_ids()))
    }

    if not world.model.bids.is_empty() { world.withdraw(Sim.below(world.model.bids.size)) }
    for shop in shops { world.check_shop(shop) }
  }
}

test "the exports agree with the model while a part is re-routed again and again" (delay: Few) {
  set_time_limit(5m)
  var world = new_world()
  world.save_part(Posting { ..cold_plate(), deadline: march(28), shipping_days: Sim.below(3) })
  for _ in 0..40 {
    if world.model.disabled.has("ann") { world.disable_or_enable("ann") }
    if world.model.phase is :open and (world.model.won.is_empty() or Sim.below(2) == 0) {
      world.quote_a_route()
      world.check_everyone()
      world.award(delay / 2)
    } else {
      world.make_a_later_move()
    }

    world.check_everyone()
  }

  if world.model.disabled.has("ann") { world.disable_or_enable("ann") }
  if world.model.first_in_trouble() is some(position) { world.reopen(position) }
  world.cancel()
  world.play(3)
}
