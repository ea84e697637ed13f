// The folder previous_release/ has the store that the release before re-routing left, after it had
// played `sent_market` from helpers/starts.tests. Never write it again with newer code.
import server/scenarios { kill, start }
import ./comparing
import ./helpers/accounts { set_disabled, signed_in }
import ./helpers/market { go_to, Market }
import ./helpers/requests { addresses_sent_to, on_board }
import ./helpers/samples { march }
import ./helpers/starts { reopen_with_cy_late, reopened_market, requote_after_cy_was_late }
import ./lists
import ./main { play, play_on }
import ./parts
import ./whereabouts

const first_log: [u8] = embed "previous_release/state.0"
const second_log: [u8] = embed "previous_release/state.1"
const end_mark: [u8] = embed "previous_release/state.end"

fn restart() {
  kill()
  start([])
}

test "a part that the previous release awarded is re-routed, across restarts" with scenarios {
  files: [(Str, [u8])] = [
    ("data/state.0", first_log),
    ("data/state.1", second_log),
    ("data/state.end", end_mark),
  ]
  play_on(files, () => {
    go_to(8)
    [ann, bo, cy, di, ed] = ["ann", "bo", "cy", "di", "ed"].map(signed_in) else panic("that's five")
    part = copy ann.send(Server.lists.my_parts())[0].id
    market = Market { part, ann, bo, cy, di, ed }
    expect market.jobs(ann).map(job => "{job.shop.company} {job.terms.price} {job.progress.name}")
      == ["bo Co 300.00 sent", "cy Co 500.00 due", "ed Co 80.00 waiting"]
    expect market.jobs(cy)[0].incoming?.tracking == "UPS 1Z99"
    expect market.troubles() == [none, none, none]
    expect bo.send(Server.whereabouts.line(part)) == :unfinished(1, "cy Co", :due(march(8)))
    expect market.give_up(bo, 0) fails e and e.message == "You've already sent this step."

    reopen_with_cy_late(market)
    restart()
    expect market.earliest_starts([cy, di, bo]) == [9, 13, 13]
    requote_after_cy_was_late(market)
    expect market.routes() == ["15: 880.00 by cy Co, ed Co", "18: 890.00 by cy Co, ed Co"]
    market.withdraw(cy, 500)
    expect market.routes() == ["18: 940.00 by di Co, ed Co"]
    market.award_first()
    restart()
    expect on_board(cy) == [([1], some(:send_back))]
    expect addresses_sent_to(bo, part) == ["ann", "bo"]
    expect addresses_sent_to(di, part) == ["ann", "di", "ed"]
    expect market.mark_sent(cy, 1) fails e and e.kind is :not_found
    market.mark_sent(di, 1)
    market.mark_sent(ed, 2)

    go_to(21)
    expect market.reopen_from(each(0..3)) fails e
      and e.message.starts_with("No step is in trouble.")
  })
}

test "replies keep the names that an earlier release's page reads" with scenarios {
  play(() => {
    Market { part, ann, bo, di, .. } = reopened_market()
    expect ann.post_call(Server.comparing.compare(part)).contains(`"whereabouts":{`)
    expect ann.post_call(Server.lists.my_parts()).contains(`"chain":"Cutting Joining Plating"`)
    expect bo.post_call(Server.lists.board()).contains(`"chain":"Joining Plating"`)

    set_disabled("ann", true)
    expect bo.post_call(Server.parts.sheet(part)).contains(`"stage":"on_hold"`)
    expect di.post_call(Server.lists.my_offers()).contains(`"standing":"on_hold"`)
  })
}
