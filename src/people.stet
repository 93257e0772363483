// How the chair decides who is in the circle. One chair can stand another down, but nobody can
// change their own account, so a chair is always left.
//
// Nothing here sets a password or an address, since whoever can do that can sign in as anyone, and
// read what's private to them. People choose their own passwords, by a link that's mailed to them.
import calls { Edit, Seen }
import server/backend { After, Staff, Tx }
import server/members
import server/password_reset
import ./account_mail
import ./business { Business }
import ./names
import ./notices
import ./roles
import ./roles { Role }
import ./state { database, Person, Standing, State, UserName }
import ./access

// If the role went to whoever joined first, a stranger could take over a new server. If no chair
// can sign in, a new ADMIN_EMAIL adds another, who can then remove the old ones.
pub fn add_first_chair() {
  members.add_admin_from_env_with(
    "ADMIN_EMAIL",
    "ADMIN_PASSWORD",
    database,
    Role.chair.rank(),
    (draft, chair) => {
      if draft.tx.role < Role.chair.rank() { panic("this change is made in the chair's role") }
      draft.state.people.insert(chair.id, Person { name: "The chair", standing: :admitted })
    },
  )
}

pub data Account {
  key id: Text,
  name: UserName,
  email: Text,
  role: Role,
  standing: Standing,
  business: Business?,
  is_invited: Bool,
  is_me: Bool,
}

export query list(staff: Staff) -> List<Account> {
  claim never uses access.unlock

  db = database.state()
  database.members().list().items.filter_map(member => {
    // Someone may have joined since `db` was read.
    Person { name, standing } = try db.people.get(member.id)
    some(Account {
      id: member.id,
      name,
      email: member.name,
      role: roles.with_rank(member.role),
      standing,
      business: db.businesses.get(member.id),
      is_invited: member.invited,
      is_me: member.id == staff.id,
    })
  })
}

// What an admission depends on. The page sends back what it showed.
pub data Candidate { name: UserName, standing: Standing }

// This also brings back someone who was turned down or removed.
export mutation admit(staff: Staff, edit db: State, edit tx: Tx, id: Text, seen: Seen<Candidate>) {
  // The rules can't see a request, so they don't know what name the chair was looking at.
  claim if succeeds {
    db.people.row(id) == Person { name: seen.value.name, standing: :admitted }
      and db.people.differs_only_at(old db.people, id)
  }

  person = person_as_seen(db, id, Seen.of(seen.value.standing))
  seen.check_unchanged(
    Candidate { name: person.name, standing: person.standing },
    message: "Their name has changed. Take another look.",
  )

  if person.standing is :admitted { return }
  if person.standing is :removed {
    members.enable(edit tx, id, members.as_staff(staff), database)
  }

  db.people.put(id, Person { ..person, standing: :admitted })
  notices.add(edit tx, :admitted(id))
}

// They can still sign in, and so find out what was decided.
export mutation turn_down(_: Staff, edit db: State, id: Text, seen: Seen<Standing>) {
  person = person_as_seen(db, id, seen)
  if person.standing is not :applied { fail calls.invalid("They aren't waiting to be admitted.") }
  db.people.put(id, Person { ..person, standing: :turned_down })
}

// They're signed out and can't sign in. Their referrals and balances stay.
export mutation remove(staff: Staff, edit db: State, edit tx: Tx, id: Text, seen: Seen<Standing>) {
  person = person_as_seen(db, id, seen)
  if person.standing is not :admitted { fail calls.invalid("They aren't in the circle.") }
  if id == tx.user_id { fail calls.forbidden("Only another chair can remove you.") }
  members.set_role(edit tx, id, Role.member.rank(), members.as_staff(staff), database)
  members.disable(edit tx, id, members.as_staff(staff), database)
  db.people.put(id, Person { ..person, standing: :removed })
}

fn person_with(db: State, id: Str) -> Person {
  db.people.get(id) else fail calls.not_found("That person has no account here.")
}

fn person_as_seen(db: State, id: Str, seen: Seen<Standing>) -> Person {
  person = person_with(db, id)
  seen.check_unchanged(person.standing, message: "That has just been decided. Take another look.")
  person
}

export mutation set_role(staff: Staff, edit db: State, edit tx: Tx, id: Text, role: Role) {
  if not db.is_member(id) {
    fail calls.invalid("Only a member of the circle can chair it.")
  }

  if id == staff.id {
    fail calls.forbidden("Only another chair can stand you down.")
  }

  members.set_role(edit tx, id, role.rank(), members.as_staff(staff), database)
}

// Two people may have the same name, which is for the chair to judge.
export mutation rename(_: Staff, edit db: State, id: Text, change: Edit<UserName>) -> UserName {
  claim if succeeds { db.renamed_only(old db, id, result) }
  claim every shown: UserName {
    every asked: UserName {
      if identical(change, Edit.of(shown, asked)) {
        succeeds == is_valid_rename(old db, id, shown, asked) and (fails or result == asked)
      }
    }
  }

  person = person_with(db, id)
  if not person.standing.was_ever_admitted() {
    fail calls.forbidden("Until they're admitted, only they can change their name.")
  }

  name = names.checked(change.over(person.name))
  db.people.put(id, Person { ..person, name })
  name
}

// The chair gives a past or present member a valid name, from a screen that's up to date.
spec fn is_valid_rename(db: State, id: Text, shown: UserName, asked: UserName) -> Bool {
  db.people.row(id) is some(person)
    and person.standing is :admitted | :removed
    and person.name == shown
    and names.NewName.of(asked) is not none
}

// ## Invitations

// Adds a member, mails them a link and returns their id. Until they've used it, inviting them again
// sends a new one. Checking the mail settings needs a port, which a transaction can't use. So this
// returns `After`, and Invitation's `save` is the transaction.
export mutation invite(_: Staff, name: UserName, email: Text) -> After<Invitation, Text> {
  account_mail.check_can_send()
  After(Invitation { name, email })
}

data Invitation { name: UserName, email: Text }

Invitation is backend.Change {
  fn save(self, staff: Staff, edit db: State, edit tx: Tx) -> Text {
    claim if succeeds {
      db.people.row(result)?.name == @name and db.people.differs_only_at(old db.people, result)
    }

    name = names.checked(@name)
    member = password_reset.invite(edit tx, @email, members.as_staff(staff), database)
    if db.people.get(member.id) is some(earlier) and earlier.standing is not :admitted {
      panic("only an invitation that's still open can be sent again")
    }

    db.people.put(member.id, Person { name, standing: :admitted })
    member.id
  }
}

// Removes someone who hasn't accepted, which ends their link and frees their address.
export mutation cancel_invitation(staff: Staff, edit db: State, edit tx: Tx, id: Text) {
  if id == tx.user_id { fail calls.forbidden("Only another chair can remove you.") }
  members.withdraw_invitation(edit tx, id, members.as_staff(staff), database)
  is_named = db.referrals.count_by(it => it.party, id) > 0
    or db.wins.all().keys().any(pair => pair.0 == id or pair.1 == id)
  if is_named {
    panic("without signing in, nobody can send a referral, or list a trade to get one")
  }

  db.people.remove(id)
}
