// The referrals that nobody has answered, as the chair sees them.
import fields
import server/backend { After, Now, Staff, User }
import ./access
import ./account_mail
import ./reminders { AnswerReminder, Reminding }
import ./state { State }

// This has nothing about the customer.
pub data Waiting {
  key id: Text,
  sender: Text,
  receiver: Text,
  trade: Text,
  sent_at: Moment,
  is_overdue: Bool,
  reminding: Reminding,
}

pub Waiting is fields.Fields

const time_to_answer = 72h

// The one that has waited longest is first.
export query list(staff: Staff, db: State, now: Now) -> List<Waiting> {
  claim succeeds == (db.people.row(User.of_staff(staff).id)?.standing == :admitted)
  claim if succeeds {
    every id: Text {
      (any it in result { it.id == id }) == (db.referrals.row(id)?.status == :unanswered)
    }
  }

  claim if succeeds {
    every i in 1..result.size { result[i - 1].sent_at <= result[i].sent_at }
  }

  viewer = access.viewer(db, User.of_staff(staff))
  access.unanswered(db, staff).map(((id, referral)) => Waiting {
    id,
    sender: access.name_of(db, viewer, referral.sender_id),
    receiver: access.name_of(db, viewer, referral.receiver_id),
    trade: referral.trade,
    sent_at: referral.sent_at,
    is_overdue: now - referral.sent_at >= time_to_answer,
    reminding: reminders.reminding_for(db, :answer, id, referral, now),
  })
}

// Checking the mail settings needs a port, so AnswerReminder's `save` is the transaction.
export mutation remind(_: Staff, id: Text) -> After<AnswerReminder, ()> {
  account_mail.check_can_send()
  After(AnswerReminder { id })
}
