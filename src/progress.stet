// Moving a referral along, and adding notes to it.
import calls { Seen }
import server/backend { Tx, User }
import server/private_rows
import ./access
import ./customer { Customer }
import ./lifecycle { Status }
import ./limits
import ./notices
import ./state { Note, Referral, State, first_due_date }

// What a decision depends on. The page sends back what it showed, so nobody accepts a job that the
// sender has since rewritten.
pub data Terms { status: Status, customer: Customer }

// allow(mass-assignment): the Customer in `seen` is only compared, and is never saved.
export mutation move(
  user: User,
  edit db: State,
  edit tx: Tx,
  id: Text,
  seen: Seen<Terms>,
  to: Status,
  note: Note? = none,
) {
  // The rules would all hold if this refused everything, or saved some other move.
  claim if (old db).is_valid() and is_due_move(old db, user, id, seen, to) { succeeds }
  claim if succeeds {
    db.referrals.row(id)?.status == to and db.referrals.differs_only_at(old db.referrals, id)
  }

  claim if succeeds { db.changed_only(old db, id) }
  claim if succeeds and note is some(text) { has_note(db, id, text) }

  viewer = access.viewer(db, user)
  referral = access.referral(db, viewer, id)
  if access.move_refusal(db, viewer, referral, to) is some(reason) { fail calls.forbidden(reason) }
  seen.check_unchanged(Terms { status: referral.status, customer: access.customer(db, viewer, id) })

  deadline = if to is :accepted { some(first_due_date(tx.now)) } else { referral.deadline }
  db.referrals.put(id, Referral { ..referral, status: to, deadline })
  if to is :won {
    pair = (referral.sender_id, referral.receiver_id)
    db.wins.put(pair, (db.wins.get(pair) else 0) + 1)
  }

  db.record(edit tx, id, :moved(to))
  if note is some(text) { db.record(edit tx, id, :noted(text)) }
  if mail_topic(to) is some(topic) { notices.add(edit tx, :about(id, topic)) }
}

// A member asks for a move that's theirs to make, from a screen that's up to date.
spec fn is_due_move(db: State, user: User, id: Text, seen: Seen<Terms>, to: Status) -> Bool {
  db.people.row(user.id)?.standing == :admitted
    and db.referrals.row(id) is some(referral)
    and is_their_move(db, user.id, referral, to)
    and db.saved_customer(id) is some(customer)
    and identical(seen, Seen.of(Terms { status: referral.status, customer }))
}

spec fn is_their_move(db: State, person_id: Text, referral: Referral, to: Status) -> Bool {
  is_receiver = person_id == referral.receiver_id
  is_sender = person_id == referral.sender_id and not is_receiver
  match (referral.status, to) {
    (:unanswered, :accepted | :declined) | (:accepted, :won | :lost) | (:lost, :won) => is_receiver
    (:unanswered, :withdrawn) => is_sender
    (:accepted, :withdrawn) =>
      is_sender and db.people.row(referral.receiver_id)?.standing == :removed
    else => false
  }
}

// These are the moves that the other side would want a mail about.
table mail_topic(to: Status) -> notices.Topic? {
  :won       => :won
  :declined  => :declined
  :withdrawn => :withdrawn
  else       => none
}

export mutation add_note(user: User, edit db: State, edit tx: Tx, id: Text, note: Note) {
  // The rules would let it go to another of the caller's referrals, and so to another member.
  claim if succeeds { has_note(db, id, note) and db.changed_only(old db, id) }
  claim succeeds
    == (db.people.row(user.id)?.standing == :admitted
      and db.is_party(user.id, id)
      and (old db).history.count_under(id) < 200)

  _ = access.referral(db, access.viewer(db, user), id)
  limits.check_history_has_room(db, id)
  db.record(edit tx, id, :noted(note))
}

spec fn has_note(db: State, id: Text, note: Note) -> Bool {
  any key: (Text, Text) {
    key.0 == id
      and db.history.row(key) is some(row)
      and row.read(private_rows.read_as(id))?.event == :noted(note)
  }
}
