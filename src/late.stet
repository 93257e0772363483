// The accepted referrals whose outcome is late.
import fields
import time
import server/backend { After, Now, Staff, Tx, User }
import server/jobs
import ./access
import ./account_mail
import ./notices
import ./reminders { OutcomeReminder, Reminding }
import ./state { database, Referral, State }

// ## The chair's list

// This has nothing about the customer.
pub data LateReferral {
  key id: Text,
  sender: Text,
  receiver: Text,
  trade: Text,
  due: time.Date,
  times_put_off: Int,
  reminding: Reminding,
}

pub LateReferral is fields.Fields

export query list(staff: Staff, db: State, now: Now) -> List<LateReferral> {
  claim succeeds == (db.people.row(User.of_staff(staff).id)?.standing == :admitted)
  claim if succeeds {
    every id: Text {
      (any it in result { it.id == id }) == (db.referrals.row(id)?.has_run_out(now) == true)
    }
  }

  claim if succeeds {
    every it in result {
      db.referrals.row(it.id) is some(saved)
        and saved.due_day() == it.due.day_number()
        and saved.times_put_off == it.times_put_off
    }
  }

  claim if succeeds {
    every i in 1..result.size { result[i - 1].due <= result[i].due }
  }

  viewer = access.viewer(db, User.of_staff(staff))
  access.late(db, staff, now).map(((id, referral)) => LateReferral {
    id,
    sender: access.name_of(db, viewer, referral.sender_id),
    receiver: access.name_of(db, viewer, referral.receiver_id),
    trade: referral.trade,
    due: referral.due_date() else panic("a late referral has a due date"),
    times_put_off: referral.times_put_off,
    reminding: reminders.reminding_for(db, :outcome, id, referral, now),
  })
}

// ## The reminder about an outcome

// Checking the mail settings needs a port, so OutcomeReminder's `save` is the transaction.
export mutation remind(_: User, id: Text) -> After<OutcomeReminder, ()> {
  account_mail.check_can_send()
  After(OutcomeReminder { id })
}

// ## The book's own mail

// This runs until the server stops. At a start, it catches up with the dates that have gone by.
pub fn watch_due_dates() {
  jobs.when_due(database, db => db.referrals.times(it => it.goes_late), mark_missed)
}

// The date is marked even if the receiver has been removed, so admitting them again sends nothing.
fn mark_missed(edit db: State, edit tx: Tx, id: Str) {
  claim identical(db, State { ..old db, referrals: db.referrals })
  claim db.referrals.differs_only_at(old db.referrals, id)
  claim if (old db).referrals.row(id) is some(was) {
    db.referrals.row(id) is some(changed)
      and changed == Referral { ..was, last_missed: changed.last_missed }
  }

  referral = db.referrals.get(id) else panic("a referral is never deleted")
  due = referral.due_date() else panic("only an accepted referral goes late")

  // The clock may just have been set back. A step that changes nothing is tried again.
  if not referral.is_late(tx.now) { return }
  db.referrals.put(id, Referral { ..referral, last_missed: due })
  if db.is_member(referral.receiver_id) { notices.add(edit tx, :late(id, due, asker_id: none)) }
}
