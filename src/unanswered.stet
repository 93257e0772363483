// The referrals that nobody has answered, as the chair sees them.
import calls
import fields
import server/backend { After, Now, Staff, Tx, User }
import ./access
import ./account_mail
import ./notices
import ./state { Referral, State }

// Whether the chair can send a reminder, and if not, why.
pub type Reminding = possible | too_soon | receiver_left

// This has nothing about the customer.
pub data Waiting {
  key id: Text,
  sender: Text,
  receiver: Text,
  trade: Text,
  sent_at: Moment,
  is_overdue: Bool,
  reminding: Reminding,
}

pub Waiting is fields.Fields

const time_to_answer = 72h
const time_between_reminders = 24h

// The one that has waited longest is first.
export query list(staff: Staff, db: State, now: Now) -> List<Waiting> {
  claim succeeds == (db.people.row(User.of_staff(staff).id)?.standing == :admitted)
  claim if succeeds {
    every id: Text {
      (any it in result { it.id == id }) == (db.referrals.row(id)?.status == :unanswered)
    }
  }

  claim if succeeds {
    every i in 1..result.size { result[i - 1].sent_at <= result[i].sent_at }
  }

  viewer = access.viewer(db, User.of_staff(staff))
  access.unanswered(db, staff).map(((id, referral)) => Waiting {
    id,
    sender: access.name_of(db, viewer, referral.sender_id),
    receiver: access.name_of(db, viewer, referral.receiver_id),
    trade: referral.trade,
    sent_at: referral.sent_at,
    is_overdue: now - referral.sent_at >= time_to_answer,
    reminding: reminding_for(db, id, referral, now),
  })
}

fn reminding_for(db: State, id: Str, referral: Referral, now: Moment) -> Reminding {
  if not db.is_member(referral.receiver_id) { return :receiver_left }
  if db.reminders.get(id) is some(last) and now - last < time_between_reminders {
    :too_soon
  } else {
    :possible
  }
}

// Checking the mail settings needs a port, so Reminder's `save` is the transaction.
export mutation remind(_: Staff, id: Text) -> After<Reminder, ()> {
  account_mail.check_can_send()
  After(Reminder { id })
}

data Reminder { id: Text }

Reminder is backend.Change {
  fn save(self, staff: Staff, edit db: State, edit tx: Tx) {
    waiting = access.unanswered(db, staff)
    (_, referral) = waiting.first_where(((id, _)) => id == @id)
      else fail calls.invalid("That referral is no longer waiting for an answer.")

    match reminding_for(db, @id, referral, tx.now) {
      :receiver_left =>
        fail calls.invalid("They've left the circle, so its sender should withdraw it.")
      :too_soon => fail calls.invalid("They've already been reminded in the last day.")
      :possible => {}
    }

    db.reminders.put(@id, tx.now)
    notices.add(edit tx, :about(@id, :reminder))
  }
}
