// Chasing the accepted referrals whose outcome is late.
import calls
import fields
import time
import server/backend { After, Now, Staff, Tx, User }
import server/jobs
import ./access
import ./account_mail
import ./notices
import ./roles { Role }
import ./state { database, Referral, State }
import ./unanswered { Reminding }

// ## The chair's list

// This has nothing about the customer.
pub data LateReferral {
  key id: Text,
  sender: Text,
  receiver: Text,
  trade: Text,
  due: time.Date,
  times_put_off: Int,
  reminding: Reminding,
}

pub LateReferral is fields.Fields

export query list(staff: Staff, db: State, now: Now) -> List<LateReferral> {
  claim succeeds == (db.people.row(User.of_staff(staff).id)?.standing == :admitted)
  claim if succeeds {
    every id: Text {
      (any it in result { it.id == id }) == (db.referrals.row(id)?.has_run_out(now) == true)
    }
  }

  claim if succeeds {
    every it in result {
      db.referrals.row(it.id) is some(saved)
        and saved.due_day() == it.due.day_number()
        and saved.times_put_off == it.times_put_off
    }
  }

  claim if succeeds {
    every i in 1..result.size { result[i - 1].due <= result[i].due }
  }

  viewer = access.viewer(db, User.of_staff(staff))
  access.late(db, staff, now).map(((id, referral)) => LateReferral {
    id,
    sender: access.name_of(db, viewer, referral.sender_id),
    receiver: access.name_of(db, viewer, referral.receiver_id),
    trade: referral.trade,
    due: referral.due_date() else panic("a late referral has a due date"),
    times_put_off: referral.times_put_off,
    reminding: reminding_for(db, id, referral, now),
  })
}

// ## Reminders

const time_between_reminders = 168h

pub fn reminding_for(db: State, id: Str, referral: Referral, now: Moment) -> Reminding {
  if not db.is_member(referral.receiver_id) { return :receiver_left }
  if db.late_reminders.get(id) is some(last) and now - last < time_between_reminders {
    :too_soon
  } else {
    :possible
  }
}

// Checking the mail settings needs a port, so Reminder's `save` is the transaction.
export mutation remind(_: User, id: Text) -> After<Reminder, ()> {
  account_mail.check_can_send()
  After(Reminder { id })
}

data Reminder { id: Text }

Reminder is backend.Change {
  fn save(self, user: User, edit db: State, edit tx: Tx) {
    // The rules would all hold if this refused everything, or mailed without saving the time.
    claim succeeds == is_valid_reminder(old db, user, (old tx).role, @id, (old tx).now)
    claim if succeeds { db.late_reminders.row(@id) == (old tx).now }
    claim identical(db, State { ..old db, late_reminders: db.late_reminders })

    viewer = access.viewer(db, user)
    referral = access.referral_to_chase(db, viewer, tx.role, @id)
    if not referral.is_late(tx.now) { fail calls.invalid("That referral isn't late.") }
    match reminding_for(db, @id, referral, tx.now) {
      :receiver_left => fail calls.invalid("They've left the circle, so they can't be reminded.")
      :too_soon => fail calls.invalid("They've already been reminded in the last week.")
      :possible => {}
    }

    due = referral.due_date() else panic("a late referral has a due date")
    db.late_reminders.put(@id, tx.now)
    notices.add(edit tx, :late(@id, due, asker_id: viewer.id))
  }
}

spec fn is_valid_reminder(db: State, user: User, rank: Int, id: Text, now: Moment) -> Bool {
  db.people.row(user.id)?.standing == :admitted
    and db.referrals.row(id) is some(referral)
    and (referral.sender_id == user.id or rank >= Role.chair.rank())
    and db.people.row(referral.receiver_id)?.standing == :admitted
    and referral.has_run_out(now)
    and (if db.late_reminders.row(id) is some(last) { now - last >= 168h } else { true })
}

// ## The book's own mail

// This runs until the server stops. At a start, it catches up with the dates that have gone by.
pub fn watch_due_dates() {
  jobs.when_due(database, db => db.referrals.times(it => it.goes_late), mark_missed)
}

// The date is marked even if the receiver has been removed, so admitting them again sends nothing.
fn mark_missed(edit db: State, edit tx: Tx, id: Str) {
  claim identical(db, State { ..old db, referrals: db.referrals })
  claim db.referrals.differs_only_at(old db.referrals, id)
  claim if (old db).referrals.row(id) is some(was) {
    db.referrals.row(id) is some(now) and now == Referral { ..was, last_missed: now.last_missed }
  }

  referral = db.referrals.get(id) else panic("a referral is never deleted")
  due = referral.due_date() else panic("only an accepted referral goes late")

  // The clock may just have been set back. A step that changes nothing is tried again.
  if not referral.is_late(tx.now) { return }
  db.referrals.put(id, Referral { ..referral, last_missed: due })
  if db.is_member(referral.receiver_id) { notices.add(edit tx, :late(id, due, asker_id: none)) }
}
