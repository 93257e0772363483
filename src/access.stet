// Who may see and do what. Queries and mutations get their rows from these functions, and don't
// test the user themselves.
import server/backend { User }
import ./state { Person, State }

// This is all that someone may see until they're admitted.
pub fn own_person(db: State, user: User) -> Person {
  db.people.get(user.id) else panic("every account is saved with a person")
}
