// Moving a referral along, putting it off, and adding notes to it.
import calls { Seen }
import time
import server/backend { Tx, User }
import ./access
import ./customer { Customer }
import ./lifecycle { Status }
import ./limits
import ./notices
import ./state { Event, Note, Referral, State, first_due_date }

// What a decision depends on. The page sends back what it showed, so nobody accepts a job that the
// sender has since rewritten. Reopening brings a status back, so the count tells the two apart.
pub data Terms { status: Status, customer: Customer, times_reopened: Int = 0 }

// allow(mass-assignment): the Customer in `seen` is only compared, and is never saved.
export mutation move(
  user: User,
  edit db: State,
  edit tx: Tx,
  id: Text,
  seen: Seen<Terms>,
  to: Status,
  note: Note? = none,
) {
  // The rules would all hold if this refused everything, or saved some other move.
  claim if (old db).is_valid() and is_valid_move(old db, user, id, seen, to) { succeeds }
  claim if succeeds {
    db.referrals.row(id)?.status == to and db.referrals.differs_only_at(old db.referrals, id)
  }

  claim if succeeds { db.changed_only(old db, id) }
  claim if succeeds and note is some(text) { db.has_event(id, :noted(text)) }
  claim if succeeds and to is :accepted and (old db).referrals.row(id)?.status == :lost {
    db.has_event(id, :reopened)
  }

  // Nobody gains a credit or more time by losing a referral and reopening it.
  claim if succeeds and to is not :won { identical(db.wins, old db.wins) }
  claim if succeeds and (old db).referrals.row(id) is some(was) and was.status is not :unanswered {
    db.referrals.row(id) is some(changed)
      and changed.due_day() == was.due_day()
      and changed.times_put_off == was.times_put_off
  }

  // Nothing is moved from a screen that has missed a move.
  claim every shown: Terms {
    if succeeds and identical(seen, Seen.of(shown)) {
      (old db).referrals.row(id) is some(was)
        and was.status == shown.status
        and was.times_reopened == shown.times_reopened
    }
  }

  viewer = access.viewer(db, user)
  referral = access.referral(db, viewer, id)
  if access.move_refusal(db, viewer, referral, to) is some(reason) { fail calls.forbidden(reason) }
  seen.check_unchanged(Terms {
    status: referral.status,
    customer: access.customer(db, viewer, id),
    times_reopened: referral.times_reopened,
  })

  is_reopening = lifecycle.is_reopening(referral.status, to)
  event: Event = if is_reopening { :reopened } else { :moved(to) }
  times_reopened = referral.times_reopened + if is_reopening { 1 } else { 0 }

  // If reopening gave a new date, a receiver could put the outcome off for ever.
  deadline = if event is :moved(:accepted) {
    some(first_due_date(tx.now))
  } else {
    referral.deadline
  }

  db.referrals.put(id, Referral { ..referral, status: to, deadline, times_reopened })
  if to is :won {
    pair = (referral.sender_id, referral.receiver_id)
    db.wins.put(pair, (db.wins.get(pair) else 0) + 1)
  }

  db.record(edit tx, id, event)
  if note is some(text) { db.record(edit tx, id, :noted(text)) }
  if mail_topic(event) is some(topic) { notices.add(edit tx, :about(id, topic)) }
}

// A member asks for a move that's theirs to make, from a screen that's up to date.
spec fn is_valid_move(db: State, user: User, id: Text, seen: Seen<Terms>, to: Status) -> Bool {
  db.people.row(user.id)?.standing == :admitted
    and db.referrals.row(id) is some(referral)
    and access.is_their_move(db, user.id, referral, to)
    and db.saved_customer(id) is some(customer)
    and identical(seen, Seen.of(Terms {
      status: referral.status,
      customer,
      times_reopened: referral.times_reopened,
    }))
}

// These are the moves that the other side would want a mail about.
table mail_topic(event: Event) -> notices.Topic? {
  :moved(:won)       => :won
  :moved(:declined)  => :declined
  :moved(:withdrawn) => :withdrawn
  :reopened          => :reopened
  else               => none
}

const max_days_ahead = 90

// `seen` is the due date that the page showed.
export mutation put_off(
  user: User,
  edit db: State,
  edit tx: Tx,
  id: Text,
  seen: Seen<time.Date>,
  date: time.Date,
) {
  // The rules can't see a request, and would all hold if this refused everything.
  claim every shown: time.Date {
    if identical(seen, Seen.of(shown)) {
      succeeds == is_valid_put_off(old db, user, id, shown, date, time.date((old tx).now))
    }
  }

  claim if succeeds {
    db.referrals.row(id)?.deadline == date and db.has_event(id, :put_off(date))
  }

  claim if succeeds {
    db.changed_only(old db, id)
      and db.referrals.row(id)?.status == (old db).referrals.row(id)?.status
      and identical(db.wins, old db.wins)
  }

  viewer = access.viewer(db, user)
  referral = access.referral(db, viewer, id)
  if access.put_off_refusal(viewer, referral) is some(reason) { fail calls.forbidden(reason) }
  due = referral.due_date() else panic("an accepted referral has a due date")
  seen.check_unchanged(due, message: "The due date has changed. Take another look.")
  check_new_date(date, due, today: time.date(tx.now))

  times_put_off = referral.times_put_off + 1
  db.referrals.put(id, Referral { ..referral, deadline: date, times_put_off })
  db.record(edit tx, id, :put_off(date))
}

fn check_new_date(date: time.Date, due: time.Date, today: time.Date) {
  claim succeeds
    == (due.day_number() < date.day_number()
      and today.day_number() <= date.day_number() <= today.day_number() + 90)

  if date < today {
    fail calls.invalid("Choose a date that isn't in the past.", field: "date")
  }

  if date <= due {
    fail calls.invalid("Choose a date after the present one.", field: "date")
  }

  if time.days_between(today, date) > max_days_ahead {
    fail calls.invalid("Choose a date at most {max_days_ahead} days from today.", field: "date")
  }
}

spec fn is_valid_put_off(
  db: State,
  user: User,
  id: Text,
  shown: time.Date,
  date: time.Date,
  today: time.Date,
) -> Bool {
  db.people.row(user.id)?.standing == :admitted
    and db.referrals.row(id) is some(referral)
    and referral.receiver_id == user.id
    and referral.times_put_off < 3
    and referral.due_date() == shown
    and time.days_between(shown, date) > 0
    and 0 <= time.days_between(today, date) <= 90
}

export mutation add_note(user: User, edit db: State, edit tx: Tx, id: Text, note: Note) {
  // The rules would let it go to another of the caller's referrals, and so to another member.
  claim if succeeds {
    db.has_event(id, :noted(note)) and db.changed_only(old db, id)
  }

  claim succeeds
    == (db.people.row(user.id)?.standing == :admitted
      and db.is_party(user.id, id)
      and (old db).history.count_under(id) < 200)

  _ = access.referral(db, access.viewer(db, user), id)
  limits.check_history_has_room(db, id)
  db.record(edit tx, id, :noted(note))
}
