// The drawings and models that go with a part. They're part of the work, so adding or removing one
// makes a revision.
import calls
import server/backend { After, Request, Tx, User }
import server/backend_uploads { SavedFile }
import server/http
import ../share/calendar { day_at }
import ../share/limits { max_drawings }
import ./access
import ./posting { Drawing }
import ./state { database, State }

export mutation add(
  _user: User,
  part_id: Text,
  upload: calls.Upload<10_000_000>,
) -> After<NewDrawing, ()> {
  run in background

  After(NewDrawing { part_id, upload })
}

data NewDrawing { part_id: Text, upload: calls.Upload<10_000_000> }

NewDrawing is backend_uploads.Change {
  fn save(self, user: User, edit db: State, edit tx: Tx, file: SavedFile) {
    var part = access.own_part(db, user, @part_id)
    part.check_work_may_change()
    if part.drawings.size >= max_drawings {
      fail calls.invalid("A part can have up to {max_drawings} drawings.")
    }

    part.drawings.push(Drawing { id: tx.new_id(), file })
    part.revision += 1
    db.parts.put(@part_id, part)
  }
}

// A drawing never changes, so its id says exactly what the designer saw.
export mutation remove(user: User, edit db: State, part_id: Text, id: Text) {
  var part = access.own_part(db, user, part_id)
  part.check_work_may_change()
  position = part.drawings.find_where(drawing => drawing.id == id)
    else fail calls.not_found("That drawing has been removed.")
  _ = part.drawings.remove(position)
  part.revision += 1
  db.parts.put(part_id, part)
}

pub fn send(
  caller: http.SignedIn<Text>,
  edit out: http.Stream,
  request: Request,
  part_id: Str,
  id: Str,
) {
  (folder, today) = (database.upload_folder(), day_at(Clock.now()))
  backend_uploads.send(request, caller, database.state(), folder, edit out, (db, user) => {
    part = access.visible_part(db, user, part_id, today)
    part.drawings.first_where(drawing => drawing.id == id)?.file else fail calls.not_found()
  })
}
