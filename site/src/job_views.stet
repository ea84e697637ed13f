// An awarded route. The designer follows all of it, and a shop sees its own steps and neighbors.
import icons { Icon }
import time { Date }
import ../../src/handoffs { Job, Neighbor, Parcel, Party }
import ../../src/parts { Sheet }
import ./give_up_views { GiveUpButton, Reasons }
import ./next_shop_watch { next_shop_watch }
import ./send_forms { SendForm }
import ./sheet_views { StepHeading }
import ./trouble_views { TroubleAlert }
import ./words

pub view AwardedRoute(sheet: Sheet) {
  live loaded = Server.handoffs.jobs(sheet.id)

  jobs = @loaded else return

  <TroubleAlert sheet={sheet} jobs={jobs}/>
  <Reasons sheet={sheet}/>

  last = jobs.last() else return
  total = words.price(jobs.sum(job => job.terms.price))

  <section>
    <hgroup>
      if sheet.stage is :awarded | :finished {
        <h2>"The awarded route"</h2>
        <p>"{total} in all, to finish on {words.weekday_and_day(last.terms.sends_on)}."</p>
      } else {
        <h2>"Kept steps"</h2>
        <p>"{total} in all. The later steps have been released."</p>
      }
    </hgroup>
    <div class="step-cards">
      for job in jobs {
        <article class="card job" class.sent={job.outgoing is not none}>
          <StepHeading number={job.position + 1} step={job.step}/>
          <Agreed job={job} today={sheet.today}/>
          if job.previous is :through_designer and job.progress is :due | :late {
            <p class="alert warning">
              "The part comes back to you first. Send it on to this shop, which needs it on {words.day(job.terms.needs_on)}."
            </p>
          }
          <Address party={job.shop}/>
          <Tracking parcel={job.outgoing}/>
        </article>
      }
    </div>
  </section>
}

pub view ShopJobs(sheet: Sheet) {
  live jobs = Server.handoffs.jobs(sheet.id)

  // A job's form goes while it's held, and the job itself may be lost and won back.
  live watch = next_shop_watch(sheet.id, @jobs else [])

  <Reasons sheet={sheet}/>
  for job in @jobs else [] {
    <section>
      <h2>"You won step {job.position + 1}"</h2>
      <div class="handoff">
        <div class="card stack from">
          <NeighborCard neighbor={job.previous} designer={job.designer} is_before={true}/>
          if job.incoming is some(parcel) {
            <p class="status success">"Sent {words.day(parcel.sent_on)}"</p>
          }
          <Tracking parcel={job.incoming}/>
        </div>
        <Icon name={icons.arrow_right} class="arrow"/>
        <div class="card stack job" class.sent={job.outgoing is not none}>
          <StepHeading number={job.position + 1} step={job.step}/>
          <Agreed job={job} today={sheet.today}/>
          if job.is_next_disabled and job.progress is :waiting | :due | :late {
            <p class="alert warning">
              "The next shop's account has been disabled. Ask the designer before you send it."
            </p>
            <Address party={job.designer}/>
          }
          if job.progress is :due | :late | :sent {
            <SendForm part_id={sheet.id} job={job} watch={@watch}/>
          }
          if job.progress is not :sent | :given_up { <GiveUpButton part_id={sheet.id} job={job}/> }
        </div>
        <Icon name={icons.arrow_right} class="arrow"/>
        <div class="card stack to">
          if job.progress is :held {
            <h3>"Hold the part"</h3>
            <p class="alert warning">{words.hold_for_award}</p>
          } else if job.progress is :given_up {
            <h3>"Don't send it"</h3>
            <p>"You've given up this step. If the part reaches you, hold it."</p>
          } else {
            <NeighborCard neighbor={job.next} designer={job.designer} is_before={false}/>
          }
        </div>
      </div>
    </section>
  }
}

// The price and the dates that were agreed, and how the work stands against them.
view Agreed(job: Job, today: Date) {
  <p class="agreed">
    <strong>{words.price(job.terms.price)}</strong>
    " · {words.span(job.terms.needs_on, job.terms.sends_on)}"
  </p>
  if job.outgoing is some(parcel) {
    <p class="status success">
      "{if job.next is :same_shop { "Done" } else { "Sent" }} {words.day(parcel.sent_on)}"
    </p>
  } else if job.progress is :given_up {
    <p class="status danger">"Given up"</p>
  } else if job.progress is :held {
    <p class="status warning">"Held for a new award"</p>
  } else if job.progress is :waiting {
    <p class="status">"Waiting for step {job.position}"</p>
  } else if job.progress is :late {
    <p class="status danger">"{words.days(time.days_between(job.due_on, today))} late"</p>
  } else {
    <p class="status primary">"Due out {words.day(job.due_on)}"</p>
  }
}

view NeighborCard(neighbor: Neighbor, designer: Party, is_before: Bool) {
  match neighbor {
    :designer => {
      <h3>
        if is_before { "You start the part for" } else { "Send it to the designer" }
      </h3>
      <Address party={designer}/>
    }
    :through_designer => {
      <h3>
        if is_before { "It comes from the designer" } else { "It goes on through the designer" }
      </h3>
      <Address party={designer}/>
    }
    :same_shop => {
      <h3>
        if is_before { "You'll have it already" } else { "It stays with you" }
      </h3>
      <p class="muted">"You also won the step {if is_before { "before" } else { "after" }}."</p>
    }
    :released => {
      <h3>"No next shop"</h3>
      <p class="muted">"The step after yours has been released."</p>
    }
    :shop(party, date) => {
      <h3>
        if is_before { "It comes from" } else { "Send it to" }
      </h3>
      <Address party={party}/>
      <p>
        "They {if is_before { "agreed to send" } else { "need" }} it on {words.weekday_and_day(date)}."
      </p>
    }
  }
}

pub view Address(party: Party) {
  <address>
    <strong>{party.company}</strong>
    <span class="prose">{party.address}</span>
    <span class="muted">
      {party.person} if not party.phone.is_blank() { " · {party.phone}" }
    </span>
  </address>
}

view Tracking(parcel: Parcel?) {
  if parcel is some(sent) and not sent.tracking.is_blank() {
    <p class="tracking"><span class="muted">"Tracking: "</span>{sent.tracking}</p>
  }
}
