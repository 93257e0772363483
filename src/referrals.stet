// Reading the referrals that a member has given and received.
import server/backend { User }
import ./access
import ./access { Side, Viewer }
import ./customer { Customer }
import ./state { State, Status }

// `partner` is the name of the member on the other side.
pub data Summary {
  key id: Text,
  side: Side,
  partner: Text,
  trade: Text,
  status: Status,
  sent_at: Moment,
  customer: Customer,
}

// Gives the newest first.
export query mine(user: User, db: State) -> List<Summary> {
  viewer = access.viewer(db, user)
  access.referral_ids(db, viewer).reversed().map(id => summarize(db, viewer, id))
}

export query one(user: User, db: State, id: Text) -> Summary {
  summarize(db, access.viewer(db, user), id)
}

fn summarize(db: State, viewer: Viewer, id: Str) -> Summary {
  referral = access.referral(db, viewer, id)
  side = access.side_of(viewer, referral)
  partner_id = if side is :sender { referral.receiver_id } else { referral.sender_id }
  Summary {
    id,
    side,
    partner: access.name_of(db, viewer, partner_id),
    trade: referral.trade,
    status: referral.status,
    sent_at: referral.sent_at,
    customer: access.customer(db, viewer, id),
  }
}
