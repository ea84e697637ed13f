// One part. Its designer and the shops share this address, and each gets their own side of it.
import calls
import icons { Icon }
import widgets/dialog
import ../../src/parts { Sheet }
import ../../src/profiles
import ./designer_desk { DesignerDesk }
import ./drawing_list { DrawingList }
import ./job_views { AwardedRoute, ShopJobs }
import ./layout { Shell }
import ./notice_views { PartNotice }
import ./quote_desk { QuoteDesk }
import ./sheet_views { Facts, StageBadge }
import ./whereabouts_line { WhereaboutsLine }

view PartScreen(id: Text) at "/parts/{id}" in Shell {
  live sheet = await Server.parts.sheet(id)
  live profile = await Server.profiles.mine()
  live is_designer = @profile?.side == :designer
  live may_change = @is_designer and @sheet.stage is :quoting | :overdue
  live was_awarded = @sheet.stage is :awarded | :finished or @sheet.was_reopened

  <title>{@sheet.posting.work.title}</title>
  <header>
    <hgroup>
      <h1>{@sheet.posting.work.title}</h1>
      <p class="row"><StageBadge stage={@sheet.stage}/>"Posted by {@sheet.designer}"</p>
    </hgroup>
    if @may_change { <DesignerButtons sheet={@sheet}/> }
  </header>
  <div class="stack">
    if @was_awarded { <WhereaboutsLine sheet={@sheet}/> }
    <Facts sheet={@sheet}/>
    <DrawingList sheet={@sheet} may_edit={@may_change and not @sheet.was_reopened}/>
  </div>
  if @sheet.was_reopened and not @is_designer { <PartNotice part_id={id}/> }
  if @was_awarded {
    if @is_designer { <AwardedRoute sheet={@sheet}/> } else { <ShopJobs sheet={@sheet}/> }
  }
  if @is_designer {
    <DesignerDesk sheet={@sheet}/>
  } else {
    <QuoteDesk sheet={@sheet}/>
  }
}

view DesignerButtons(sheet: Sheet) {
  live decision = calls.deciding_on(sheet.posting)
  live consequences: Text = if sheet.was_reopened {
    "It leaves the board for good, and every step that hasn't been sent is released."
  } else {
    "It leaves the board for good, and its offers lapse."
  }

  <div class="row">
    <button
      class="ghost"
      on.click={
        is_sure = await dialog.confirm(
          "Cancel this part?",
          detail: @consequences,
          accept: "Cancel it",
          decline: "Keep it",
          is_destructive: true,
        )
        if is_sure { await Server.parts.cancel(sheet.id, @decision.seen) }
      }
    >
      "Cancel part"
    </button>
    <a class="button" href="/parts/{sheet.id}/edit">
      <Icon name={icons.pencil}/>
      if sheet.was_reopened { "Change deadline" } else { "Edit part" }
    </a>
  </div>
}
