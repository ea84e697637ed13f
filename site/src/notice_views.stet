// Tells a shop that it has been released, and what to do with the part.
import calls
import locale
import ../../src/notices { Notice }
import ./job_views { Address }
import ./words

pub view PartNotice(part_id: Text) {
  live loaded = Server.notices.for_part(part_id)

  some(some(notice)) = @loaded else return

  <div class="card stack notice">
    <h2>"You've been released"</h2>
    <News notice={notice}/>
    <Address party={notice.designer}/>
  </div>
}

pub view BoardNotices() {
  live notices = Server.notices.for_board()

  for notice in @notices else [] { <BoardNotice notice={notice}/> }
}

view BoardNotice(notice: Notice) {
  live decision = calls.deciding_on(notice)

  <div class="card stack notice">
    <h2><a href="/parts/{notice.part_id}">{notice.title}</a></h2>
    <News notice={notice}/>
    if notice.duty == :send_back { <Address party={notice.designer}/> }
    <div>
      <button
        class="small"
        aria-label="Dismiss the notice for {notice.title}"
        on.click={await Server.notices.dismiss(notice.part_id, @decision.seen)}
      >
        "Dismiss"
      </button>
    </div>
  </div>
}

view News(notice: Notice) {
  live steps = notice.steps.map(it => words.numbered(it.position, it.process))

  <p>"{notice.designer.company} has released you from {locale.list(@steps)}."</p>
  match notice.duty {
    some(:hold) => {
      <p class="alert warning">
        "Hold the part, or keep it when it arrives, until you're told what to do with it."
      </p>
    }
    some(:send_back) => <p class="alert warning">
      "Return the part to the designer, at this address."
    </p>
    none => {}
  }
}
