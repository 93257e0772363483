// Moving a referral along, and adding notes to it.
import calls { Seen }
import server/backend { Tx, User }
import ./access
import ./customer { Customer }
import ./lifecycle { Status }
import ./notices
import ./state { Note, Referral, State }

// What a decision depends on. The page sends back what it showed, so nobody accepts a job that the
// sender has since rewritten.
pub data Terms { status: Status, customer: Customer }

// allow(mass-assignment): the Customer in `seen` is only compared, and is never saved.
export mutation move(
  user: User,
  edit db: State,
  edit tx: Tx,
  id: Text,
  seen: Seen<Terms>,
  to: Status,
  note: Note? = none,
) {
  viewer = access.viewer(db, user)
  referral = access.referral(db, viewer, id)
  if access.move_refusal(db, viewer, referral, to) is some(reason) { fail calls.forbidden(reason) }
  seen.check_unchanged(Terms { status: referral.status, customer: access.customer(db, viewer, id) })

  db.referrals.put(id, Referral { ..referral, status: to })
  if to is :won {
    pair = (referral.sender_id, referral.receiver_id)
    db.wins.put(pair, (db.wins.get(pair) else 0) + 1)
  }

  db.record(edit tx, id, :moved(to))
  if note is some(text) { db.record(edit tx, id, :noted(text)) }
  if mail_topic(to) is some(topic) { notices.add(edit tx, :about(id, topic)) }
}

// These are the moves that the other side would want a mail about.
table mail_topic(to: Status) -> notices.Topic? {
  :won       => :won
  :declined  => :declined
  :withdrawn => :withdrawn
  else       => none
}

export mutation add_note(user: User, edit db: State, edit tx: Tx, id: Text, note: Note) {
  _ = access.referral(db, access.viewer(db, user), id)
  db.record(edit tx, id, :noted(note))
}
