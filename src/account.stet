// Joining, signing in, and a user's own account.
import calls { Edit }
import server/backend { Password, Session, User }
import ./access
import ./account_mail
import ./names
import ./roles
import ./state { database, Person, Standing, State, UserName }

pub data Me { name: UserName, standing: Standing, is_chair: Bool, may_rename: Bool }

export query me(user: User, db: State) -> Me {
  Person { name, standing } = access.own_person(db, user)
  Me {
    name,
    standing,
    is_chair: roles.with_rank(user.role) is :chair,
    may_rename: access.may_rename_self(db, user),
  }
}

export mutation rename(user: User, edit db: State, change: Edit<UserName>) -> UserName {
  if not access.may_rename_self(db, user) {
    fail calls.forbidden("Only the chair can change a member's name, from the list of people.")
  }

  var person = access.own_person(db, user)
  person.name = names.checked(change.over(person.name))
  db.people.put(user.id, person)
  person.name
}

// The page calls this twice: the first call mails a code, and the second brings it. Without that, a
// stranger could apply with someone else's address, and be admitted by a chair who goes by it.
export mutation join(
  edit session: Session,
  name: UserName,
  email: Text,
  password: Password,
  code: Text?,
) by anyone {
  safe to repeat

  account_mail.check_can_send()
  new_name = names.checked(name)
  backend.sign_up_with_code(edit session, email, password, code, database, (draft, user) => {
    draft.state.people.insert(user.id, Person { name: new_name, standing: :applied })
  })
}

export mutation sign_in(edit session: Session, email: Text, password: Password) by anyone {
  safe to repeat

  backend.sign_in(edit session, email, password, database)
}

export mutation change_password(
  edit session: Session,
  user: User,
  old_password: Password,
  new_password: Password,
) {
  backend.change_password(edit session, user, old_password, new_password, database, (_, _) => {})
}
