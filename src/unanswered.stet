// The referrals that nobody has answered, as the chair sees them.
import fields
import server/backend { Now, Staff, User }
import ./access
import ./state { State }

// This has nothing about the customer.
pub data Waiting {
  key id: Text,
  sender: Text,
  receiver: Text,
  trade: Text,
  sent_at: Moment,
  is_overdue: Bool,
}

pub Waiting is fields.Fields

const time_to_answer = 72h

// The one that has waited longest is first.
export query list(staff: Staff, db: State, now: Now) -> List<Waiting> {
  viewer = access.viewer(db, User.of_staff(staff))
  access.unanswered(db, staff).map(((id, referral)) => Waiting {
    id,
    sender: access.name_of(db, viewer, referral.sender_id),
    receiver: access.name_of(db, viewer, referral.receiver_id),
    trade: referral.trade,
    sent_at: referral.sent_at,
    is_overdue: now - referral.sent_at >= time_to_answer,
  })
}
