import calls { Edit, Seen }
import server/access_test { Customer }
import server/scenarios { TestClient, anonymous }
import server/two_worlds
import ./giving_up
import ./handoffs
import ./helpers/accounts { designer, invited, joined, shop, signed_in }
import ./helpers/requests {
  attach, award_of_first, cancel_part, change_part, quote, requote, sending,
}
import ./helpers/samples { cold_plate, cutting, joining, plating, terms }
import ./helpers/starts { open_market }
import ./main { play }
import ./notices
import ./offers { Terms }
import ./parts
import ./people
import ./posting { Tracking }
import ./profiles
import ./reopening
import ./whereabouts

// This fails if a user can see or change what's another's, or use what's only for staff. It finds
// each export by itself. Whatever the app means to share is listed here.
test "each route keeps users apart" with scenarios {
  set_time_limit(5m)
  access_test.run(play, set_up_users, [
    :shared("/_calls/account/join"),
    :shared("/_calls/reset/*"),

    // Any shop may read an open part, and quote for it.
    :shared("/_calls/lists/board"),
    :shared_input("/_calls/parts/sheet", "id"),
    :shared("GET /drawings/:part_id/:id"),
    :shared_input("/_calls/quoting/steps", "part_id"),
    :shared_input("/_calls/quoting/offers_for_removed_steps", "part_id"),
    :shared_input("/_calls/offers/make", "part_id"),
  ])
}

// The test above lets a `:shared` route send anything. This one plays a scene twice, changing only
// a secret, and fails if any route then sends an outsider something different.
test "only staff can tell what a member's email address is" with scenarios {
  set_time_limit(5m)
  two_worlds.run(play, worlds => {
    (admin, (bo, _)) = (signed_in("admin"), invited("bo"))
    _ = worlds.secretly_either(
      owner: admin,
      outsiders: [bo, anonymous()],
      () => admin.post_call(Server.people.invite("Ann", "ann@example.com", :member)),
      () => admin.post_call(Server.people.invite("Ann", "amy@example.com", :member)),
    )
  })
}

// In one world Di's offer is the cheapest, and in the other it's the dearest. Ed's plating ends on
// a day that only Di's offer connects with, so Ann can award the same route in both.
test "nothing tells a shop, a stranger or an admin what another shop has quoted" with scenarios {
  set_time_limit(10m)
  is_awarded = each(false, true)
  two_worlds.run(play, worlds => {
    market = open_market()
    _ = quote(market.ed, market.part, plating, terms(70, 8, 8))
    offering =
      Server.offers.make(market.part, joining, Seen.of(1), Terms { ..terms(1, 6, 6), note: "low" })
    or_else = Server.offers.make(market.part, joining, Seen.of(1), Terms {
      ..terms(9_000, 6, 6),
      note: "high",
    })

    _ = worlds.secretly_either(
      owner: market.di,
      outsiders: [market.bo, market.cy, market.ed, designer("al"), signed_in("admin"), anonymous()],
      () => market.di.post_call(offering),
      () => market.di.post_call(or_else),
    )

    if is_awarded { market.award_first() }
  })
}

// List what a lower role may use after `except`, so that a route that's added later is refused too.
const only_for_admins = """
  /_calls/people/* except /_calls/people/list /_calls/people/invite /_calls/people/withdraw
  /_calls/people/set_disabled
  """

// This is called for each of two customers, who here are a designer and the shop that they use. If
// the test can't make an export work, it prints a line to add here, and a release waits for that.
fn set_up_users(name: Str) -> Customer {
  (user, signed_out, admin) = (designer(name), joined("old-{name}"), signed_in("admin"))
  expect signed_out.post("/_calls/sign_out", "").status() == 204
  ((clerk, _), (leaver, leaver_id)) =
    (invited("clerk-{name}", :staff), invited("left-{name}", :staff))
  workshop = shop("shop-{name}")
  trade(user, workshop, name)
  Customer {
    people: [user, workshop],
    staff: [copy admin, copy clerk],  // They may see every user's data.
    staff_only: ["/_calls/people/*"],
    refused: [(signed_out, "/_calls/account/my_name"), (clerk, only_for_admins)],
    leavers: [(leaver, admin.new_call(Server.people.set_disabled(leaver_id, true)))],
  }
}

type Fate = open | under_way | reopened

// Leaves one part open with a route, one awarded and under way, and one reopened and canceled.
fn trade(owner: TestClient, workshop: TestClient, name: Str) {
  details = (owner.send(Server.profiles.mine()) else panic("a designer has a profile")).details
  _ = owner.send(Server.profiles.update(Edit.of(details, details)))

  var posting = cold_plate()
  posting.work.title = "{name}'s plate"
  quoted = Terms { ..terms(100, 9, 9), note: "From {name}" }
  for fate in Fate.all {
    part = owner.send(Server.parts.post(posting))
    attach(owner, part, "{name}.step")

    // This leaves an offer for a step that has been removed.
    change_part(owner, part, it => { it.work.steps[0].id = 99 })
    _ = quote(workshop, part, 99, quoted)
    change_part(owner, part, it => { it.work.steps[0].id = cutting })

    ids = [cutting, cutting, joining, plating].map(step => quote(workshop, part, step, quoted))
    requote(workshop, part, ids[1], quoted, quoted)
    workshop.send(Server.offers.withdraw(part, ids[0], Seen.of(quoted)))
    if fate is not :open {
      owner.send(award_of_first(owner, part))
      workshop.send(sending(workshop, part, 0, "{name}'s parcel"))
      correction = Edit<Tracking>.of("{name}'s parcel", "{name}'s crate")
      _ = workshop.send(Server.handoffs.correct_tracking(part, 0, correction))
      workshop.send(Server.giving_up.give_up(part, 2, "{name}'s reason"))
      _ = owner.send(Server.whereabouts.line(part))
    }

    if fate is :reopened {
      owner.send(Server.reopening.reopen(part, [owner.send(Server.handoffs.jobs(part))[2].pick]))
      notice = copy workshop.send(Server.notices.for_board())[0]
      workshop.send(Server.notices.dismiss(part, Seen.of(notice)))
      cancel_part(owner, part)
    }
  }
}
