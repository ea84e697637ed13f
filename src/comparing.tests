import server/scenarios { wait }
import ./helpers/accounts { designer, signed_in }
import ./helpers/requests { change_part }
import ./helpers/samples { cold_plate, march, plating }
import ./helpers/starts { open_market }
import ./main { play }

with scenarios

test "the routes follow the deadline and the shipping time" {
  play(() => {
    market = open_market()
    rush = "12: 880.25 by bo Co, cy Co, ed Co"
    expect market.routes() == [rush, "18: 710.00 by bo Co, di Co, ed Co"]

    change_part(market.ann, market.part, it => { it.deadline = march(17) })
    expect market.routes() == [rush]

    change_part(market.ann, market.part, it => { it.shipping_days = 3 })
    expect market.compare().gap is some(:too_early(step, date))
      and step.id == plating
      and date == march(13)
  })
}

test "offers for an older revision, or for days that have gone, are on no route" {
  play(() => {
    market = open_market()
    has_lapsed = each(true, false)
    if has_lapsed {
      wait(48h)
    } else {
      change_part(market.ann, market.part, it => { it.work.quantity = 5 })
    }

    expect market.routes().is_empty()
    steps = cold_plate().work.steps
    gap: Gap = if has_lapsed { :no_offers([], [steps[0]]) } else { :no_offers(steps, []) }
    expect market.compare().gap == gap
  })
}

test "a removed step's offers aren't listed" {
  play(() => {
    market = open_market()
    change_part(market.ann, market.part, it => it.work.steps.truncate(2))
    expect market.compare().quotes.size == 4
  })
}

test "nobody but its designer can compare a part's offers" {
  play(() => {
    market = open_market()
    for other in [copy market.bo, designer("al"), signed_in("admin")] {
      expect other.send(Server.comparing.compare(market.part)) fails e and e.kind is :not_found
    }
  })
}
