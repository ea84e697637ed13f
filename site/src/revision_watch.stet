// Keeps a shop from quoting for work that changed while the part was on its screen.
import calls { CallError, Seen }
import ../../share/warnings { is_new_revision_warning }
import ../../src/parts { Sheet }

// An offer is sent for the revision that the screen opened at, or last warned of, so the server
// refuses it until the warning has been given. `calls.deciding_on` won't do, since it lets a change
// pass after a while, or with the answer to another save.
pub helper revision_watch(sheet: Sheet) {
  var read = sheet.revision

  // A warning can come before the screen has the revision that it's about.
  // allow(unchecked-edit): a refresh can't take this past `read`.
  pub live seen = Seen.of(min(@read, sheet.revision))

  // Call this with each refusal. It notes whether that's the warning, and fails with it, so that
  // the form shows it.
  pub fn show_refusal(error: CallError) -> never {
    if is_new_revision_warning(error.message) {
      @read = (await Server.parts.sheet(sheet.id)).revision
    }

    fail error
  }
}
