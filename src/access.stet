// Who may see and do what. Queries and mutations get their rows from these functions, and don't
// test the user themselves.
import calls
import time
import server/backend { Staff, User }
import server/private_rows { Private }
import ./business { Business }
import ./customer { Customer }
import ./history_rows
import ./lifecycle { Side, Status }
import ./roles
import ./state { Entry, Person, Referral, State }

// ## One's own rows
// These are all that someone may see until they're admitted.

pub fn own_person(db: State, user: User) -> Person {
  db.people.get(user.id) else panic("every account is saved with a person")
}

pub fn own_business(db: State, user: User) -> Business? { db.businesses.get(user.id) }

// Members go by each other's names, so only the chair changes one.
pub fn may_rename_self(db: State, user: User) -> Bool {
  not own_person(db, user).standing.was_ever_admitted()
}

// ## What every member may see

// A caller who has been admitted. Only this module can make one, so a query can't skip the check,
// or ask as someone else.
pub check Viewer { pub readonly id: Text }

pub fn viewer(db: State, user: User) -> Viewer {
  claim succeeds == (db.people.get(user.id)?.standing == :admitted)
  claim if succeeds { result.id == user.id }

  if not db.is_member(user.id) {
    fail calls.forbidden("This is for members, and the chair hasn't admitted you.")
  }

  Viewer { id: user.id }
}

pub fn name_of(db: State, _viewer: Viewer, id: Str) -> Text {
  // The State is always valid, so this has each caller prove that it never reaches the panic.
  proved require if db.is_valid() { db.people.row(id) is not none }

  db.people.get(id)?.name else panic("nobody whom a saved row names is deleted")
}

// The businesses of those who are in the circle now, each with its owner's id.
pub fn businesses(db: State, _viewer: Viewer) -> List<(Text, Business)> {
  claim every id: Text {
    if db.is_member(id) and db.businesses.row(id) is some(theirs) {
      any it in result { it.0 == id and identical(it.1, theirs) }
    }
  }

  claim result.all_distinct(it => it.0)

  db.businesses.all().to_list().filter(((id, _)) => db.is_member(id))
}

pub fn wins(db: State, _viewer: Viewer, sender_id: Str, receiver_id: Str) -> Int {
  db.wins.get((sender_id, receiver_id)) else 0
}

// Each is a sender's id and a receiver's.
pub fn pairs_with_wins(db: State, _viewer: Viewer) -> List<(Text, Text)> {
  claim every ids: (Text, Text) { result.has(ids) == (db.wins.row(ids) is not none) }
  claim result.all_distinct(ids => ids)

  db.wins.all().keys()
}

// ## What only the chair may see

// Each has its id, and the oldest is first.
pub fn unanswered(db: State, _chair: Staff) -> List<(Text, Referral)> {
  db.referrals.all_by(it => it.unanswered_since).to_list()
}

// Each has its id. The earliest due is first, and then the earliest sent.
pub fn late(db: State, _chair: Staff, now: Moment) -> List<(Text, Referral)> {
  claim every it in result { identical(db.referrals.row(it.0), some(it.1)) }
  claim every it in result { it.1.has_run_out(now) }
  claim every id: Text {
    if db.referrals.row(id)?.has_run_out(now) == true {
      any it in result { it.0 == id }
    }
  }

  claim every i in 1..result.size {
    (result[i - 1].1.due_day(), result[i - 1].1.sent_at)
      <= (result[i].1.due_day(), result[i].1.sent_at)
  }

  db.referrals.all_by(it => it.due_and_sent).before(Int(time.date(now).day_number())).to_list()
}

// ## What only a referral's sender and receiver may see

pub fn side_of(viewer: Viewer, theirs: Referral) -> Side {
  if theirs.receiver_id == viewer.id { :receiver } else { :sender }
}

// Those that the viewer has given or received, oldest first.
pub fn referral_ids(db: State, viewer: Viewer) -> List<Text> {
  claim every id: Text { result.has(id) == db.is_party(viewer.id, id) }

  db.referrals.all_with_key(it => it.party, viewer.id).keys()
}

pub fn referrals(db: State, viewer: Viewer) -> List<Referral> {
  db.referrals.all_with_key(it => it.party, viewer.id).values()
}

// An outsider gets the same answer whether or not the referral exists.
pub fn referral(db: State, viewer: Viewer, id: Str) -> Referral {
  if db.referrals.get(id) is some(found)
      and (found.sender_id == viewer.id or found.receiver_id == viewer.id) {
    return found
  }

  fail calls.not_found("That referral isn't in your book.")
}

// Outside the rules, this is the only way into a private row, as main.stet claims.
pub fn unlock<T: Copy + Owned>(db: State, viewer: Viewer, stored: Private<T>) -> T {
  claim succeeds
    == (db.referrals.get(stored.owner) is some(found)
      and (viewer.id == found.sender_id or viewer.id == found.receiver_id))

  _ = referral(db, viewer, stored.owner)
  stored.read(private_rows.read_as(stored.owner)) else panic("it's read as its own owner")
}

pub fn customer(db: State, viewer: Viewer, id: Str) -> Customer {
  _ = referral(db, viewer, id)
  unlock(db, viewer, locked_customer(db, id))
}

fn locked_customer(db: State, id: Str) -> Private<Customer> {
  proved require if db.is_valid() { db.customers.row(id) is not none }

  db.customers.get(id) else panic("a referral is saved with its customer")
}

pub fn history(db: State, viewer: Viewer, id: Str) -> List<Entry> {
  claim if db.is_valid() { succeeds == db.is_party(viewer.id, id) }
  claim if db.is_valid() and succeeds {
    every it in result { db.is_party(it.author_id, id) }
  }

  claim if succeeds { identical(result, history_rows.saved_entries(db, id)) }

  _ = referral(db, viewer, id)
  history_rows.of(db, id).map(((_, stored)) => unlock(db, viewer, stored))
}

pub fn last_entry(db: State, viewer: Viewer, id: Str) -> Entry? {
  _ = referral(db, viewer, id)
  unlock(db, viewer, try history_rows.last_of(db, id))
}

// ## What its sender and the chair may see

// Gives a referral whose receiver the viewer may remind, if it's late. `rank` is the viewer's role.
pub fn referral_for_outcome_reminder(db: State, viewer: Viewer, rank: Int, id: Str) -> Referral {
  if roles.with_rank(rank) is :chair and db.referrals.get(id) is some(found) { return found }

  theirs = referral(db, viewer, id)
  if theirs.sender_id != viewer.id {
    fail calls.forbidden("Only the sender or a chair can send a reminder.")
  }

  theirs
}

// ## What they may do
// Each of these returns why the viewer may not, or none if they may. The queries ask too, so the
// page offers only what the server would allow.

pub fn correction_refusal(viewer: Viewer, theirs: Referral) -> Str? {
  if theirs.sender_id != viewer.id { return "Only the sender can change the customer's details." }
  if theirs.status.is_open() {
    none
  } else {
    "This referral is closed, so its details can't change."
  }
}

const max_put_offs = 3

pub fn put_off_refusal(viewer: Viewer, theirs: Referral) -> Str? {
  if theirs.receiver_id != viewer.id { return "Only the receiver can put the due date off." }
  if theirs.status is not :accepted { return "Only an accepted referral has a due date." }
  if theirs.times_put_off < max_put_offs {
    none
  } else {
    "This referral has been put off three times, which is the most."
  }
}

pub fn move_refusal(db: State, viewer: Viewer, theirs: Referral, to: Status) -> Str? {
  // The rules would all hold if every move were refused, so this says what's always allowed.
  claim if is_their_move(db, viewer.id, theirs, to) { result is none }

  has_receiver_left = not db.is_member(theirs.receiver_id)
  side = side_of(viewer, theirs)
  lifecycle.refusal(side, theirs.status, to, theirs.times_reopened, has_receiver_left)
}

// The moves in NOTES.md, for the claims. They check `lifecycle.refusal`, so this doesn't use it.
pub spec fn is_their_move(db: State, person_id: Text, referral: Referral, to: Status) -> Bool {
  is_receiver = person_id == referral.receiver_id
  is_sender = person_id == referral.sender_id and not is_receiver
  match (referral.status, to) {
    (:unanswered, :accepted | :declined) | (:accepted, :won | :lost) => is_receiver
    (:lost, :won) => is_receiver
    (:lost, :accepted) => is_receiver and referral.times_reopened < 3
    (:unanswered, :withdrawn) => is_sender
    (:accepted, :withdrawn) =>
      is_sender and db.people.row(referral.receiver_id)?.standing == :removed
    else => false
  }
}
