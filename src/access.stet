// Who may see and do what. Queries and mutations get their rows from these functions, and don't
// test the user themselves.
import calls
import server/backend { User }
import ./business { Business }
import ./state { Person, State }

// ## One's own rows
// These are all that someone may see until they're admitted.

pub fn own_person(db: State, user: User) -> Person {
  db.people.get(user.id) else panic("every account is saved with a person")
}

pub fn own_business(db: State, user: User) -> Business? { db.businesses.get(user.id) }

// ## What every member may see

// A caller who has been admitted. Only this module can make one, so a query can't skip the check,
// or ask as someone else.
pub check Viewer { pub readonly id: Text }

pub fn viewer(db: State, user: User) -> Viewer {
  claim succeeds == (db.people.get(user.id)?.standing == :admitted)
  claim if succeeds { result.id == user.id }

  if not db.is_member(user.id) {
    fail calls.forbidden("This is for members, and the chair hasn't admitted you.")
  }

  Viewer { id: user.id }
}

pub fn name_of(db: State, _viewer: Viewer, id: Str) -> Text {
  db.people.get(id)?.name else panic("only someone who has never signed in is ever deleted")
}

// The businesses of those who are in the circle now, each with its owner's id.
pub fn businesses(db: State, _viewer: Viewer) -> List<(Text, Business)> {
  db.businesses.all().to_list().filter(((id, _)) => db.is_member(id))
}
