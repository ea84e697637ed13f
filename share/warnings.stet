// The server stops a shop with these, and its page has to know when one has been given.
pub fn new_revision_warning(was_reopened: Bool) -> Text {
  if was_reopened { part_was_reopened } else { part_has_changed }
}

pub fn is_new_revision_warning(message: Str) -> Bool {
  message == part_was_reopened or message == part_has_changed
}

const part_was_reopened =
  "The designer has just reopened this part. Read it again before you quote."

pub const part_has_changed = "The designer has just changed the work or shortened the shipping time. Read the part again before you quote."

pub const next_shop_warning = "The next shop has changed. Check the address, and contact the designer if you've already sent the part."
