// A person's own profile, which makes them a designer or a shop.
import calls { Edit }
import server/backend { User }
import server/private_rows { Private }
import ../share/processes { Process }
import ./access
import ./profile { Address, Company, Contact, Phone, Profile, Side }
import ./state { State }

pub data Details { company: Company, address: Address, phone: Phone, processes: List<Process> }
pub data OwnProfile { side: Side, details: Details }

// This is none until they've chosen a side.
export query mine(user: User, db: State) -> OwnProfile? { own_profile(db, user) }

export mutation create(user: User, edit db: State, side: Side, details: Details) {
  if db.profiles.has(user.id) { fail calls.invalid("You've already set up your profile.") }
  check_name(db, user.id, side, details.company)
  db.profiles.insert(user.id, to_row(user.id, side, tidied(details)))
}

export mutation update(user: User, edit db: State, change: Edit<Details>) -> Details {
  saved = own_profile(db, user) else fail calls.forbidden("Set up your profile first.")
  details = tidied(change.over(saved.details))
  if details.company != saved.details.company {
    check_name(db, user.id, saved.side, details.company)
  }

  db.profiles.put(user.id, to_row(user.id, saved.side, details))
  details
}

fn check_name(db: State, user_id: Str, side: Side, company: Str) {
  if side is :shop and db.is_name_taken(company, user_id) {
    fail calls.invalid("That name is taken by another shop.", field: "company")
  }
}

fn own_profile(db: State, user: User) -> OwnProfile? {
  Profile { side, company, processes, contact } = try db.profiles.get(user.id)
  Contact { address, phone } = try access.own(user, contact)
  OwnProfile { side, details: Details { company, address, phone, processes } }
}

// Lists each process once, in the usual order.
fn tidied(details: Details) -> Details {
  Details { ..details, processes: Process.all.filter(process => details.processes.has(process)) }
}

fn to_row(user_id: Str, side: Side, details: Details) -> Profile {
  Details { company, address, phone, processes } = details
  Profile { side, company, processes, contact: Private(user_id, Contact { address, phone }) }
}
