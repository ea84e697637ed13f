// A shop is stopped by its page if that has heard of the new revision, and otherwise by the server.
pub const part_has_changed = "The designer has just changed the work or shortened the shipping time. Read the part again before you quote."
