// Who may see and do what. Queries and mutations get their rows from these functions, and don't
// test the user themselves.
import server/private_rows { Private }

// Returns none if it's someone else's.
pub fn own<T>(user_id: Str, stored: Private<T>) -> read T? {
  from stored
  claim if result is not none { stored.owner == user_id }

  stored.read(private_rows.read_as(user_id))
}
