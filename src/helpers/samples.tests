// The plain values that tests are made of. None of these needs a server.
import time { Date }
import server/private_rows { Private }
import ../chain { Slot }
import ../offer { Bid, Offer, Price }
import ../offers { Terms }
import ../posting { Posting, Step, Work }

// A day in March 2027, which is the month in which every scene starts.
pub fn march(day: Int) -> Date { Date.of(2027, 3, day) else panic("March has no such day") }

pub fn on_march(day: Int) -> Moment {
  time.parse("2027-03-{day.zero_pad(2)}T12:00:00Z") else panic("March has no such day")
}

// These ids are out of order, so that code which took one for a position would be caught.
pub const cutting = 30
pub const joining = 10
pub const plating = 20

// It's due on March 20, and takes two days to ship.
pub fn cold_plate() -> Posting {
  steps: List<Step> = [
    Step { id: cutting, process: :cutting, detail: "Waterjet the base" },
    Step { id: joining, process: :joining, detail: "Braze the fins" },
    Step { id: plating, process: :plating, detail: "Nickel, 5 µm" },
  ]

  work = Work { title: "Cold plate", material: "C110 copper", quantity: 4, notes: "", steps }
  Posting { work, deadline: march(20), shipping_days: 2 }
}

pub fn terms(price: Price, needs_on: Int, sends_on: Int) -> Terms {
  Terms { price, needs_on: march(needs_on), sends_on: march(sends_on), note: "" }
}

pub fn slot(step_id: Int, shop_id: Str, needs_on: Int, sends_on: Int) -> Slot {
  Slot { step_id, shop_id, needs_on: march(needs_on), sends_on: march(sends_on) }
}

pub fn offer_for(booked: Slot) -> Offer {
  Offer {
    slot: booked,
    bid: Private(booked.shop_id, Bid { price: 100, note: "" }),
    part_revision: 1,
  }
}
