// A part's drawings, which its designer can add to while it's open.
import calls { CallError }
import icons { Icon }
import router
import uploads
import widgets/dialog
import ../../src/drawings
import ../../src/parts { ListedDrawing, Sheet }

const revision_warning = "Shops that have already quoted will have to confirm their offers."

pub view DrawingList(sheet: Sheet, may_edit: Bool) {
  action attach(file: File) {
    overlap if running

    _ = await uploads.send(file, () => await save(file), group: sheet.id)
  }

  // If the designer has gone elsewhere, a failure is shown in a notice, perhaps over another part.
  fn save(file: File) {
    await Server.drawings.add(sheet.id, file) catch error {
      if router.segments() == ["parts", sheet.id] { fail error }
      fail CallError { ..error, message: "For {sheet.posting.work.title}. {error.message}" }
    }
  }

  fn remove(drawing: ListedDrawing) {
    is_sure = await dialog.confirm(
      "Remove {drawing.name}?",
      detail: revision_warning,
      accept: "Remove it",
      is_destructive: true,
    )
    if is_sure { await Server.drawings.remove(sheet.id, drawing.id) }
  }

  if sheet.drawings.is_empty() and not may_edit { return }
  <div class="row">
    for drawing in sheet.drawings {
      <span class="drawing">
        <Icon name={icons.file_box}/>
        <a href="/drawings/{sheet.id}/{drawing.id}" target="_blank" rel="external">
          {drawing.name}
        </a>
        if may_edit {
          <button
            class="ghost icon small"
            aria-label="Remove {drawing.name}"
            on.click={await remove(drawing)}
          >
            <Icon name={icons.x}/>
          </button>
        }
      </span>
    }
    if may_edit {
      <uploads.FileButton on.files={for file in value { attach(file) }}>
        <Icon name={icons.paperclip}/>"Add drawings"
      </uploads.FileButton>
      <small class="muted">"Up to 10 MB each. {revision_warning}"</small>
    }
  </div>
  if may_edit and uploads.queue.any(it => it.group == sheet.id) {
    <uploads.UploadList group={sheet.id}/>
  }
}
