// Takes one part through random histories, both in the exports and in a plain model that's written
// from NOTES.md. After each move, it compares what everyone is shown. The proofs only cover calls
// that return, so this is also what shows that none panics, and that a fair request is accepted.
import calls { Edit, Seen }
import sim
import time { Date }
import server/backend { fake_user }
import server/saved_state
import ./awards
import ./chain { march }
import ./comparing
import ./handoffs
import ./lists
import ./offer { Price, Standing, Usd }
import ./offers
import ./offers { Terms }
import ./parts
import ./parts { cold_plate }
import ./posting { Pick, Posting, Step }
import ./profiles
import ./quoting
import ./state { State }
import ./profile

// ## The model

data Bid {
  id: Text,
  shop: Text,
  step_id: Int,
  terms: Terms,
  shipping_days: Int,  // the part's, when the offer was made or last confirmed
  is_confirmed: Bool = true,
  changes: Int = 0,
}

data Model {
  day: Int = 1,
  posting: Posting,
  revision: Int = 1,
  bids: List<Bid> = [],  // oldest first
  disabled: Set<Text> = Set(),
  won: List<Text> = [],
}

fn Model.step_ids(self) -> List<Int> { @posting.work.steps.map(step => step.id) }

fn Model.standing(self, bid: Bid) -> Standing {
  if not @won.is_empty() {
    return if @won.has(bid.id) { :won } else { :lost }
  }

  if @disabled.has("ann") { return :on_hold }
  if @disabled.has(bid.shop) { return :shop_disabled }
  if not @step_ids().has(bid.step_id) { return :step_removed }
  if not bid.is_confirmed and @is_on_board() { return :outdated }
  if bid.terms.needs_on.day < @day { return :expired }
  if bid.terms.sends_on.day > @posting.deadline.day { return :too_late }
  :valid
}

fn Model.open_bids(self, position: Int) -> List<Bid> {
  @bids.filter(bid => @step_ids().get(position) == bid.step_id and @standing(bid) is :valid)
}

fn Model.transit(self, from: Str, to: Str) -> Int {
  if from == to { 0 } else { @posting.shipping_days }
}

fn Model.all_routes(self) -> List<List<Bid>> {
  var routes: List<List<Bid>> = [[]]
  for position in 0..@step_ids().size {
    routes = routes.flat_map(route => {
      in_time = @open_bids(position).filter(next => {
        last = route.last() else return true
        next.terms.needs_on.day - last.terms.sends_on.day >= @transit(last.shop, next.shop)
      })

      in_time.map(next => route + [next])
    })
  }

  routes
}

// For each day, the cheapest route. A tie goes to the one whose last offer is oldest.
fn Model.best_routes(self) -> List<List<Bid>> {
  all = @all_routes()
  List.filled_by(31, day => day + 1).filter_map(day => {
    that_day = all.filter(route => last_of(route).terms.sends_on.day == day)
    copy that_day.min_by(route => (total_of(route), @bids.find(last_of(route)) else 0))
  })
}

fn last_of(route: [Bid]) -> Bid { copy route[route.size - 1] }

fn total_of(route: [Bid]) -> Usd { route.sum(bid => Usd(bid.terms.price)) }

fn Model.is_on_board(self) -> Bool {
  @won.is_empty() and not @disabled.has("ann") and @day <= @posting.deadline.day
}

fn Model.may_quote(self, step_id: Int, terms: Terms) -> Bool {
  @is_on_board()
    and @step_ids().has(step_id)
    and @day <= terms.needs_on.day <= terms.sends_on.day <= @posting.deadline.day
}

// ## The moves

const shops: [Str] = ["bo", "cy", "di"]

// `clock` counts the changes, so that each has a time of its own, and so gives out new ids.
// It starts `after_midnight` into the model's day.
type World {
  db: State = State {},
  part: Text = "",
  clock: Int = 0,
  after_midnight: Duration,
  model: Model,
}

fn World.now(self) -> Moment {
  midnight = time.parse("{march(@model.day)}T00:00:00-08:00") else panic("that's a valid time")
  midnight + @after_midnight + 1s * @clock
}

// Makes a change as the server would, and returns whether it was accepted.
fn World.accepts<E>(
  edit self,
  who: Str,
  change: fn(edit State, edit saved_state.Tx) fails E,
) -> Bool {
  @clock += 1
  var after = copy @db, tx = saved_state.fake_tx(who, @now())
  change(edit after, edit tx) catch _ { return false }
  saved_state.run_rules(@db, after, edit tx)
  expect tx.broken_rule is none
  @db = after
  true
}

fn new_world() -> World {
  var world = World {
    after_midnight: sim.one_of([0h, 12h, 23h + 50m]),
    model: Model { posting: Posting { ..cold_plate(), deadline: march(12) } },
  }

  for name in ["ann"] + shops {
    details = profiles.Details { company: name, address: "{name} Street", phone: "", processes: [] }
    side: profile.Side = if name == "ann" { :designer } else { :shop }
    expect world.accepts(name, (db, _) => profiles.create(fake_user(name), edit db, side, details))
  }

  var part = ""
  posting = copy world.model.posting
  expect world.accepts("ann", (db, tx) => {
    part = parts.post(fake_user("ann"), edit db, edit tx, posting)
  })

  world.part = part
  world
}

// Dates are drawn near the step's turn, and prices from a few, so that routes and ties are common.
fn World.drawn_terms(self, step_id: Int) -> Terms {
  needs_on = 1 + 3 * (@model.step_ids().find(step_id) else 0) + Sim.below(4)
  price = sim.one_of<Price>([10, 10.01, 20, 30])
  Terms { price, needs_on: march(needs_on), sends_on: march(needs_on + Sim.below(3)), note: "" }
}

fn World.quote(edit self, shop: Str) { @quote_for(shop, sim.one_of(cold_plate().work.steps).id) }

fn World.quote_for(edit self, shop: Str, step_id: Int) {
  (part, seen, terms) = (copy @part, Seen.of(@model.revision), @drawn_terms(step_id))
  var id = ""
  is_accepted = @accepts(shop, (db, tx) => {
    id = offers.make(fake_user(shop), edit db, edit tx, part, step_id, seen, terms)
  })

  own = @model.bids.filter(bid => bid.shop == shop)
  has_room = own.size < 48 and own.count(bid => bid.step_id == step_id) < 3
  expect is_accepted == (has_room and @model.may_quote(step_id, terms))
  shipping_days = @model.posting.shipping_days
  if is_accepted {
    @model.bids.push(Bid { id, shop, step_id, terms, shipping_days })
  }
}

fn World.revise(edit self, at: Size, terms: Terms) {
  (part, seen, bid) = (copy @part, Seen.of(@model.revision), copy @model.bids[at])
  is_accepted = @accepts(bid.shop, (db, tx) => {
    _ = offers.revise(
      fake_user(bid.shop),
      edit db,
      edit tx,
      part,
      bid.id,
      seen,
      Edit.of(bid.terms, terms),
    )
  })

  expect is_accepted == @model.may_quote(bid.step_id, terms)
  if is_accepted and (terms != bid.terms or not bid.is_confirmed) {
    shipping_days = @model.posting.shipping_days
    @model.bids[at] = Bid {
      ..bid,
      terms,
      shipping_days,
      is_confirmed: true,
      changes: bid.changes + 1,
    }
  }
}

fn World.withdraw(edit self, at: Size) {
  (part, now, bid) = (copy @part, @now(), copy @model.bids[at])
  is_accepted = @accepts(bid.shop, (db, _) => {
    offers.withdraw(fake_user(bid.shop), edit db, now, part, bid.id, Seen.of(bid.terms))
  })

  expect is_accepted == @model.won.is_empty()
  if is_accepted { _ = @model.bids.remove(at) }
}

fn World.change_part(edit self) {
  var posting = copy @model.posting
  match Sim.below(6) {
    0 => posting.work.quantity += 1
    1 => posting.work.steps.reverse()
    2 => posting.work.steps = copy cold_plate().work.steps[Sim.below(3)..]
    3 => posting.deadline = march(2 + Sim.below(12))
    else => posting.shipping_days = Sim.below(4)
  }

  @save_part(posting)
}

fn World.save_part(edit self, posting: Posting) {
  (part, change) = (copy @part, Edit.of(@model.posting, posting))
  is_accepted = @accepts("ann", (db, tx) => {
    _ = parts.revise(fake_user("ann"), edit db, edit tx, part, change)
  })

  expect is_accepted == (@model.won.is_empty() and posting.deadline.day >= @model.day)
  if not is_accepted { return }
  if posting.work != @model.posting.work or posting.shipping_days < @model.posting.shipping_days {
    @model.revision += 1
    for edit bid in @model.bids { bid.is_confirmed = false }
  }

  @model.posting = posting
}

fn World.disable_or_enable(edit self, name: Str) {
  if @model.disabled.has(name) {
    _ = @model.disabled.swap_remove(name)
    @db.disabled.remove(name)
  } else {
    _ = @model.disabled.add(name)
    @db.disabled.put(name, @now())
  }
}

// Someone who is disabled can't sign in, and so does nothing.
fn World.make_a_move(edit self) {
  (shop, roll) = (sim.one_of(shops), Sim.below(20))
  own = @model.bids.filter(bid => bid.shop == shop).filter_map(bid => @model.bids.find(bid))
  match roll {
    0 => @model.day = min(@model.day + 1, 20)
    1 => @disable_or_enable(sim.one_of(["ann", shop] + @model.disabled.keys()))
    2 | 3 => if not @model.disabled.has("ann") { @change_part() }
    _ if @model.disabled.has(shop) => {}
    4 if not own.is_empty() => @withdraw(sim.one_of(own))
    5 | 6 if not own.is_empty() => {
      at = sim.one_of(own)
      @revise(at, @drawn_terms(@model.bids[at].step_id))
    }
    7..=11 => for at in own { @revise(at, copy @model.bids[at].terms) }
    else => @quote(shop)
  }
}

// ## What people are shown

fn World.check_designer(self) {
  (ann, best) = (fake_user("ann"), @model.best_routes())
  shown = comparing.compare(ann, @db, @now(), @part)
  listed = @model.bids.filter(bid => @model.step_ids().has(bid.step_id))
  expect shown.quotes.map(it => (it.id, it.shop, it.terms, it.standing))
    == listed.map(bid => (bid.id, bid.shop, bid.terms, @model.standing(bid)))
  expect shown.routes.map(it => (it.total, it.quotes.last()?.id))
    == best.map(route => (total_of(route), some(last_of(route).id)))
  expect (shown.gap is none) == not best.is_empty()
  @check_gap(shown.gap)
  sheet = parts.sheet(ann, @db, @now(), @part)
  expect sheet.today == march(@model.day) and (sheet.stage is :quoting) == @model.is_on_board()

  // Whatever counts as a revision, no offer stands with less shipping time than it was priced for.
  for i, quote in shown.quotes {
    if quote.standing is :valid | :won {
      expect listed[i].shipping_days <= @model.posting.shipping_days
    }
  }

  won = @model.won.flat_map(id => @model.bids.filter(bid => bid.id == id))
  summed = if won.is_empty() { copy best.min_by(total_of) } else { some(won) }
  expect lists.my_parts(ann, @db, @now()).map(it => (it.total, it.finishes_on, it.offer_count))
    == [(summed.map(total_of), summed.map(route => last_of(route).terms.sends_on), listed.size)]
}

fn World.check_gap(self, gap: comparing.Gap?) {
  var unconfirmed = List<Step>(), unquoted = List<Step>()
  for step in @model.posting.work.steps {
    standings = @model.bids.filter(bid => bid.step_id == step.id).map(bid => @model.standing(bid))
    if standings.has(:valid) { continue }
    if standings.has(:outdated) { unconfirmed.push(step) } else { unquoted.push(step) }
  }

  if unconfirmed.is_empty() and unquoted.is_empty() {
    expect gap is none | some(:too_early(_, _))
  } else {
    expect gap == some(:no_offers(unconfirmed, unquoted))
  }
}

fn World.check_shop(self, shop: Str) {
  (user, own) = (fake_user(shop), @model.bids.filter(bid => bid.shop == shop))
  expect lists.my_offers(user, @db, @now()).map(it => (it.id, it.price, it.standing))
    == own.map(bid => (bid.id, Usd(bid.terms.price), @model.standing(bid)))
  counted = own.count(bid => @model.step_ids().has(bid.step_id))
  expect lists.board(user, @db, @now()).map(it => it.own_offer_count)
    == if @model.is_on_board() { [counted] } else { [] }

  if own.is_empty() and not @model.is_on_board() {
    expect quoting.steps(user, @db, @now(), @part) fails _
    expect quoting.offers_for_removed_steps(user, @db, @now(), @part) fails _
    return
  }

  // Each of its offers is on the part's screen, either under its step or with the removed ones.
  expect quoting.offers_for_removed_steps(user, @db, @now(), @part).map(it => (it.id, it.terms))
    == own.filter(bid => not @model.step_ids().has(bid.step_id)).map(bid => (bid.id, bid.terms))
  steps = quoting.steps(user, @db, @now(), @part)
  expect steps.map(it => it.step.id) == @model.step_ids()
  for position, shown in steps {
    expect shown.offers.map(it => (it.id, it.terms))
      == own.filter(bid => bid.step_id == shown.step.id).map(bid => (bid.id, bid.terms))
    arrivals = @model.open_bids(position - 1)
      .map(bid => bid.terms.sends_on.day + @model.transit(bid.shop, shop))
    departures = @model.open_bids(position + 1)
      .map(bid => bid.terms.needs_on.day - @model.transit(shop, bid.shop))
    expect shown.arrivals == @days_left_of(arrivals)
      and shown.departures == @days_left_of(departures)
  }

  if not @model.won.is_empty() {
    expect handoffs.jobs(user, @db, @now(), @part).map(job => job.terms)
      == @model.won.flat_map(id => own.filter(bid => bid.id == id).map(bid => bid.terms))
  }
}

fn World.days_left_of(self, days: [Int]) -> List<Date> {
  List.filled_by(31, day => day + 1).filter(day => day >= @model.day and days.has(day)).map(march)
}

fn World.play(edit self, moves: Int) {
  for _ in 0..moves {
    @make_a_move()
    if not @model.disabled.has("ann") { @check_designer() }
    for shop in shops {
      if not @model.disabled.has(shop) { @check_shop(shop) }
    }
  }
}

type Few = Int where 0 <= it <= 4

test "the exports agree with a plain model, before and after an award" (delay: Few) {
  set_time_limit(5m)
  var world = new_world()
  for _ in 0..9 { world.quote(sim.one_of(shops)) }
  world.play(20)
  if world.model.disabled.has("ann") { world.disable_or_enable("ann") }

  // Ann chooses a route, and a few things happen before her award arrives.
  shown = comparing.compare(fake_user("ann"), world.db, world.now(), world.part).routes
  if shown.is_empty() { return }
  picks = sim.one_of(shown).quotes.map(it => Pick { offer_id: it.id, revision: it.revision })
  chosen = picks.flat_map(pick => world.model.bids.filter(bid => bid.id == pick.offer_id))
  world.play(delay)

  part = copy world.part
  is_accepted =
    world.accepts("ann", (db, tx) => awards.award(fake_user("ann"), edit db, edit tx, part, picks))
  expect is_accepted == world.model.all_routes().has(chosen)
  if is_accepted { world.model.won = chosen.map(bid => bid.id) }
  world.play(5)
}

test "the exports agree with the model while offers pile up for steps that keep being replaced" {
  set_time_limit(5m)
  var world = new_world()
  for _ in 0..12 {
    var posting = copy world.model.posting
    for edit step in posting.work.steps { step.id += 100 }
    world.save_part(posting)
    for _ in 0..12 {
      world.quote_for(sim.one_of(["bo", "bo", "bo", "cy"]), sim.one_of(world.model.step_ids()))
    }

    if not world.model.bids.is_empty() { world.withdraw(Sim.below(world.model.bids.size)) }
    for shop in shops { world.check_shop(shop) }
  }
}
