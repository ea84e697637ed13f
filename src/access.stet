// Who may see and do what. Queries and mutations get their rows from these functions, and don't
// test the user themselves.
import calls
import server/private_rows { Private }
import ./posting { Part }
import ./profile { Side }
import ./state { State }

// Returns none if it's someone else's.
pub fn own<T>(user_id: Str, stored: Private<T>) -> read T? {
  from stored
  claim if result is not none { stored.owner == user_id }

  stored.read(private_rows.read_as(user_id))
}

pub fn check_side(db: State, user_id: Str, side: Side) {
  if db.side_of(user_id) != side { fail calls.forbidden("Only a {side.name} can do that.") }
}

// ## Parts

const no_such_part = "There's no such part, or it isn't open to you."

pub fn own_part(db: State, user_id: Str, id: Str) -> Part {
  if db.parts.get(id) is some(part) and part.designer_id == user_id { return part }
  fail calls.not_found(no_such_part)
}

pub fn visible_part(db: State, user_id: Str, id: Str) -> Part {
  part = db.parts.get(id) else fail calls.not_found(no_such_part)
  is_on_board = part.status is :open and db.side_of(user_id) == :shop
  if part.designer_id == user_id or is_on_board { return part }
  fail calls.not_found(no_such_part)
}
