// What a released shop is told, on the part's screen and on its board.
import calls { Seen }
import server/backend { Now, User }
import ../share/calendar { day_at }
import ../share/processes { Process }
import ./access
import ./handoffs
import ./handoffs { Party }
import ./posting { Part, Release }
import ./progress
import ./state { State }

pub data ReleasedStep { position: Size, process: Process }

// What the shop that counts as having the part is to do with it.
pub type Duty = hold | send_back

pub data Notice {
  key part_id: Text,
  title: Text,
  designer: Party,
  steps: List<ReleasedStep>,
  duty: Duty?,
}

// This is none unless the shop has been released from a step, and hasn't won it back.
export query for_part(user: User, db: State, now: Now, part_id: Text) -> Notice? {
  access.visible_part(db, user, part_id, day_at(now)).check_was_awarded()
  notice_of(db, user, part_id)
}

export query for_board(user: User, db: State) -> List<Notice> {
  access.released_part_ids(db, user).filter_map(part_id => board_notice(db, user, part_id))
}

// A shop that has won again still has to be told to return the part.
pub fn board_notice(db: State, user: User, part_id: Str) -> Notice? {
  release = try access.own_release(db, user, part_id)
  if release.is_dismissed { return none }
  notice = try notice_of(db, user, part_id)
  if release.has_won_since and notice.duty != :send_back { none } else { notice }
}

export mutation dismiss(user: User, edit db: State, part_id: Text, seen: Seen<Notice>) {
  (some(release), some(notice)) = (
    access.own_release(db, user, part_id),
    notice_of(db, user, part_id),
  ) else fail calls.not_found("There's no such notice.")
  seen.check_unchanged(notice)
  db.releases.put((user.id, part_id), Release { ..release, is_dismissed: true })
}

pub fn notice_of(db: State, user: User, part_id: Str) -> Notice? {
  release = try access.own_release(db, user, part_id)
  first = try release.positions.first()
  part = db.parts.get(part_id) else panic("parts are never removed")
  contact = access.designer_contact(db, user, part_id, first)
  Notice {
    part_id,
    title: part.posting.work.title,
    designer: handoffs.party(db, part.designer_id, contact),
    steps: release.positions.map(position => ReleasedStep {
      position,
      process: part.steps()[position].process,
    }),
    duty: duty_of(db, user.id, part_id, part, release),
  }
}

// Returns aren't tracked, but the part has plainly moved on once its new shop has sent it.
fn duty_of(db: State, shop_id: Str, part_id: Str, part: Part, release: Release) -> Duty? {
  if release.returning is some(position) and not db.dispatches.has((part_id, position)) {
    return :send_back
  }

  has_part =
    part.status is :open and progress.released_shop_with_part(db, part_id, part)?.0 == shop_id
  if has_part { :hold } else { none }
}

// ## What the designer's changes record

pub fn record_release(edit db: State, shop_id: Str, part_id: Str, position: Size) {
  was = db.releases.get((shop_id, part_id)) else Release {}
  positions = (was.positions + [position]).sorted()
  db.releases.put((shop_id, part_id), Release { positions, returning: was.returning })
}

pub fn record_win(edit db: State, shop_id: Str, part_id: Str, position: Size) {
  _ = db.releases.update((shop_id, part_id), release => {
    release.positions.retain(it => it != position)
    if release.returning == position { release.returning = none }
    release.has_won_since = true
  })
}

// Tells the shop that has the part, if one does, to return it.
pub fn ask_for_return(edit db: State, part_id: Str, part: Part) {
  (shop_id, _) = progress.released_shop_with_part(db, part_id, part) else return
  _ = db.releases.update((shop_id, part_id), release => {
    (release.returning, release.is_dismissed) = (part.kept.size, false)
  })
}

// ## What the claims mean

// The shop has a notice that names this step, and is on its board.
pub spec fn is_told(db: State, shop_id: Str, part_id: Str, position: Size) -> Bool {
  db.releases.row((shop_id, part_id)) is some(release)
    and release.positions.has(position)
    and not release.is_dismissed
    and not release.has_won_since
}
