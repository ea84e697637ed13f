// Where the scenes start. Ann's part is due on March 20, and takes two days to ship.
import server/scenarios { wait }
import ../parts
import ./accounts { designer, shop }
import ./market { go_to, Market }
import ./requests { post_cold_plate, quote }
import ./samples { cold_plate, cutting, joining, plating, terms }

// ## Two routes to choose from

// The rush route ends on the 12th for $880.25, and the slow one on the 18th for $710. Cy's plating
// starts before any joining ends.
//
//   Cutting   bo $300 Mar 2-4     bo $100 Mar 2-8
//   Joining   cy $500 Mar 6-8     di $550 Mar 10-13
//   Plating   ed $80.25 Mar 10-12 ed $60 Mar 15-18     cy $10 Mar 7-9
pub fn open_market() -> Market {
  (ann, bo, cy, di, ed) = (designer("ann"), shop("bo"), shop("cy"), shop("di"), shop("ed"))
  part = post_cold_plate(ann)
  _ = quote(bo, part, cutting, terms(300, 2, 4))
  _ = quote(bo, part, cutting, terms(100, 2, 8))
  _ = quote(cy, part, joining, terms(500, 6, 8))
  _ = quote(di, part, joining, terms(550, 10, 13))
  _ = quote(ed, part, plating, terms(80.25, 10, 12))
  _ = quote(ed, part, plating, terms(60, 15, 18))
  _ = quote(cy, part, plating, terms(10, 7, 9))
  Market { part, ann, bo, cy, di, ed }
}

// Bo cuts it, Cy joins it and Ed plates it.
pub fn rush_awarded() -> Market {
  market = open_market()
  market.award_first()
  market
}

// ## A part with two steps

// It's noon Pacific. The part is only cut and joined, and its one offer is Bo's, to cut it for
// $100 on March 2-4.
pub fn open_small_market() -> Market {
  wait(11h)
  (ann, bo, cy, di, ed) = (designer("ann"), shop("bo"), shop("cy"), shop("di"), shop("ed"))
  var posting = cold_plate()
  posting.work.steps.truncate(2)
  part = ann.send(Server.parts.post(posting))
  _ = quote(bo, part, cutting, terms(100, 2, 4))
  Market { part, ann, bo, cy, di, ed }
}

// Bo cuts on March 2-4, and Cy joins on March 8-10.
pub fn market_with_a_route() -> Market {
  market = open_small_market()
  _ = quote(market.cy, market.part, joining, terms(200, 8, 10))
  market
}

// ## Re-routing

// The first column is a route for $880, which ends on the 12th.
//
//   Cutting   bo $300 Mar 2-4
//   Joining   cy $500 Mar 6-8     di $550 Mar 10-13
//   Plating   ed $80 Mar 10-12    ed $60 Mar 15-18
pub fn quoted_market() -> Market {
  (ann, bo, cy, di, ed) = (designer("ann"), shop("bo"), shop("cy"), shop("di"), shop("ed"))
  part = post_cold_plate(ann)
  _ = quote(bo, part, cutting, terms(300, 2, 4))
  _ = quote(cy, part, joining, terms(500, 6, 8))
  _ = quote(di, part, joining, terms(550, 10, 13))
  _ = quote(ed, part, plating, terms(80, 10, 12))
  _ = quote(ed, part, plating, terms(60, 15, 18))
  Market { part, ann, bo, cy, di, ed }
}

// Ann has awarded the route for $880.
pub fn awarded_market() -> Market {
  market = quoted_market()
  market.award_first()
  market
}

// On March 3, Cy has given up joining, and Ann has reopened the part from there.
pub fn reopened_market() -> Market {
  market = awarded_market()
  go_to(3)
  market.give_up(market.cy, 1)
  market.reopen_from(1)
  market
}

// After Cy has given up, Di and Ed have confirmed their offers.
pub fn confirmed_market() -> Market {
  market = reopened_market()
  market.confirm(market.di, 550)
  market.confirm(market.ed, 80)
  market.confirm(market.ed, 60)
  market
}

// Bo has sent the part on March 4.
pub fn sent_market() -> Market {
  market = awarded_market()
  go_to(4)
  market.mark_sent(market.bo, 0)
  market
}

// From `sent_market`, Cy is late, and Ann reopens the part on March 9.
pub fn reopen_with_cy_late(market: Market) {
  go_to(9)
  market.reopen_from(1)
}

// After that, the shops move their offers to days that they can make.
//
//   Joining   cy $500 Mar 9-11    di $550 Mar 13-14
//   Plating   ed $80 Mar 13-15    ed $90 Mar 16-18
pub fn requote_after_cy_was_late(market: Market) {
  Market { cy, di, ed, .. } = market
  market.change(cy, 500, terms(500, 9, 11))
  market.change(di, 550, terms(550, 13, 14))
  market.change(ed, 80, terms(80, 13, 15))
  market.change(ed, 60, terms(90, 16, 18))
}

// Cy then withdraws, which leaves one route, on which Di joins the part that Cy has.
pub fn leave_only_dis_route(market: Market) {
  requote_after_cy_was_late(market)
  market.withdraw(market.cy, 500)
}

// On March 9, Di has been awarded the joining in place of Cy, who has the part.
pub fn detoured_market() -> Market {
  market = sent_market()
  reopen_with_cy_late(market)
  leave_only_dis_route(market)
  market.award_first()
  market
}
