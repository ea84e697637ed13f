// A shop is stopped by its page if that has heard of the new revision, and otherwise by the server.
pub fn new_revision_warning(was_reopened: Bool) -> Text {
  if was_reopened { part_was_reopened } else { part_has_changed }
}

const part_was_reopened =
  "The designer has just reopened this part. Read it again before you quote."

pub const part_has_changed = "The designer has just changed the work or shortened the shipping time. Read the part again before you quote."
