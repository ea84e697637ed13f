// What's saved about a part that a designer has posted.
import calls
import json { Json }
import time { Date }
import server/backend_uploads { SavedFile }
import server/private_rows { Private }
import ../share/limits { max_steps }
import ../share/processes { Process }
import ./chain { ShippingDays }

pub type Title = Text
  where not it.is_blank() and it.char_count() <= 80, "Name the part, in up to 80 characters."

pub type Material = Text
  where not it.is_blank() and it.char_count() <= 80, "Name the material, in up to 80 characters."

pub type Quantity = Int where 1 <= it <= 10_000, "Enter a quantity from 1 to 10,000."
pub type Notes = Text where it.char_count() <= 2_000, "Keep the notes to 2,000 characters."
pub type StepDetail = Text where it.char_count() <= 200, "Keep this to 200 characters."

// A step keeps its id when it's moved, and so keeps its offers.
pub data Step { key id: Int, process: Process, detail: StepDetail }

// With the drawings and the shipping time, this is all that a shop's price depends on.
pub data Work {
  title: Title,
  material: Material,
  quantity: Quantity = 1,
  notes: Notes,
  steps: Steps,
}

pub type Steps = List<Step> where 1 <= it.size <= max_steps, "List from 1 to 8 steps."

pub data Posting { work: Work, deadline: Date, shipping_days: ShippingDays = 2 }

// An offer, as it was when the designer chose it.
pub data Pick { offer_id: Text, revision: Int }

pub type Status = open | canceled | awarded(picks: List<Pick>)

pub data Drawing { id: Text, file: SavedFile }

// `revision` goes up whenever the work or its drawings change, the shipping time is shortened, or
// the part is reopened, which makes its status `open` again.
pub data Part {
  designer_id: Text,
  posting: Posting,
  drawings: List<Drawing> = [],
  revision: Int = 1,
  status: Status = :open,

  // What still holds its first steps, once the later ones have been released. An award takes these
  // into its own picks.
  kept: List<Pick> = [],

  // Who had the first step that was released, the last time that any were.
  displaced_shop_id: Text? = none,
} where kept.size < posting.work.steps.size and (kept.is_empty() or status is not :awarded(_))

pub type Tracking = Text where it.char_count() <= 100, "Keep this to 100 characters."

// A shop's word that it has finished a step and sent the part on.
pub data Dispatch { sent_on: Date, tracking: Tracking }

pub type Reason = Text where it.char_count() <= 300, "Keep the reason to 300 characters."

// A shop's word that it won't do a step after all. The reason's owner is that shop.
pub data GiveUp { position: Size, given_up_on: Date, reason: Private<Reason> }

// That a shop has been released from some of a part's steps.
pub data Release {
  positions: List<Size> = [],  // the steps that it hasn't won back
  returning: Size? = none,     // the step at which it was left with the part, and told to return it
  is_dismissed: Bool = false,
  has_won_since: Bool = false,
}

// How far a part has got, as people are told it. The page calls `designer_disabled` "on hold".
pub type Stage = quoting | designer_disabled | overdue | awarded | finished | canceled

// A tab that was opened on an earlier release reads the replies by this name.
pub Stage is Json { designer_disabled as "on_hold" }

pub fn Part.stage(self, today: Date, steps_sent: Int, is_designer_disabled: Bool) -> Stage {
  match @status {
    :open if is_designer_disabled => :designer_disabled
    :open => if @posting.deadline < today { :overdue } else { :quoting }
    :awarded(picks) => if steps_sent < picks.size { :awarded } else { :finished }
    :canceled => :canceled
  }
}

pub fn Part.steps(self) -> [Step] { @posting.work.steps }

// The offers that hold its steps, in order.
pub fn Part.booked(self) -> [Pick] {
  // The code and the claims both call this, so only this claim would notice a mistake in it.
  claim if @status is :awarded(picks) { result == picks } else { result == @kept }

  if @status is :awarded(picks) { picks } else { @kept }
}

pub fn Part.was_reopened(self) -> Bool { @displaced_shop_id is not none }

// Whether the step after this one has been released, and is waiting for a new award.
pub fn Part.is_next_released(self, position: Int) -> Bool {
  @status is :open and position + 1 == @kept.size
}

// The steps that a route has to cover.
pub fn Part.steps_to_award(self) -> [Step] { @steps()[@kept.size..] }

pub fn Part.keeps(self, step_id: Int) -> Bool {
  claim result == any at, step in @posting.work.steps { at < @kept.size and step.id == step_id }

  @position_of(step_id) is some(position) and position < @kept.size
}

pub fn Part.position_of(self, step_id: Int) -> Size? {
  @steps().find_where(step => step.id == step_id)
}

pub spec fn Part.has_step(self, step_id: Int) -> Bool {
  any step in @posting.work.steps { step.id == step_id }
}

pub fn Part.check_open(self) {
  match @status {
    :open => {}
    :awarded(_) => fail calls.invalid("This part has already been awarded.")
    :canceled => fail calls.invalid("This part has been canceled.")
  }
}

pub fn Part.check_was_awarded(self) {
  if @status is not :awarded(_) and not @was_reopened() {
    fail calls.not_found("This part hasn't been awarded.")
  }
}

// Some of the work may have been done by the time that a part is reopened.
pub fn Part.check_work_may_change(self) {
  @check_open()
  if @was_reopened() {
    fail calls.invalid("Only the deadline of a reopened part can be changed.")
  }
}
