// Reading the referrals that a member has given and received.
import time
import server/backend { Now, User }
import ./access
import ./access { Viewer }
import ./business { Trade }
import ./customer { Customer }
import ./history_rows { saved_entries }
import ./lifecycle { Side, Status }
import ./reminders { Reminding }
import ./state { Entry, Event, State }

// When an accepted referral's outcome is due.
pub data Due { date: time.Date, is_late: Bool, times_put_off: Int = 0 }

// `partner` is the name of the member on the other side.
pub data Summary {
  key id: Text,
  side: Side,
  partner: Text,
  has_partner_left: Bool,
  trade: Trade,
  status: Status,
  times_reopened: Int,
  sent_at: Moment,
  due: Due?,
  customer: Customer,
}

export query mine(user: User, db: State, now: Now) -> List<Summary> {
  claim if db.is_valid() { succeeds == (db.people.row(user.id)?.standing == :admitted) }

  book_of(db, access.viewer(db, user), now)
}

// Gives the oldest first.
pub fn book_of(db: State, viewer: Viewer, now: Moment) -> List<Summary> {
  claim if db.is_valid() { succeeds }
  claim if succeeds {
    every it in result { db.is_party(viewer.id, it.id) }
  }

  claim if succeeds {
    every id: Text {
      if db.is_party(viewer.id, id) {
        any it in result { it.id == id }
      }
    }
  }

  access.referral_ids(db, viewer).map(id => summarize(db, viewer, id, now))
}

pub data HistoryLine { author: Text, at: Moment, event: Event }

pub fn HistoryLine.new(db: State, viewer: Viewer, entry: Entry) -> HistoryLine {
  proved require if db.is_valid() { db.people.row(entry.author_id) is not none }

  HistoryLine {
    author: access.name_of(db, viewer, entry.author_id),
    at: entry.at,
    event: entry.event,
  }
}

fn history_of(db: State, viewer: Viewer, id: Str) -> List<HistoryLine> {
  claim if db.is_valid() { succeeds == db.is_party(viewer.id, id) }
  claim if succeeds {
    identical(result, saved_entries(db, id).map(it => line_for(db, it)))
  }

  access.history(db, viewer, id).map(entry => HistoryLine(db, viewer, entry))
}

spec fn line_for(db: State, entry: Entry) -> HistoryLine {
  HistoryLine {
    author: db.people.row(entry.author_id)?.name else "",
    at: entry.at,
    event: entry.event,
  }
}

// `moves` has the statuses that the viewer may move it to. `reminding` is for the reminder about
// its outcome, and only its sender has that, while it's late.
pub data Dossier {
  summary: Summary,
  history: List<HistoryLine>,
  moves: List<Status>,
  may_correct: Bool,
  may_put_off: Bool,
  reminding: Reminding?,
}

export query one(user: User, db: State, now: Now, id: Text) -> Dossier {
  claim if db.is_valid() {
    succeeds == (db.people.row(user.id)?.standing == :admitted and db.is_party(user.id, id))
  }

  viewer = access.viewer(db, user)
  referral = access.referral(db, viewer, id)
  is_late_for_sender = access.side_of(viewer, referral) is :sender and referral.is_late(now)
  Dossier {
    summary: summarize(db, viewer, id, now),
    history: history_of(db, viewer, id),
    moves: Status.all.filter(to => access.move_refusal(db, viewer, referral, to) is none),
    may_correct: access.correction_refusal(viewer, referral) is none,
    may_put_off: access.put_off_refusal(viewer, referral) is none,
    reminding: if is_late_for_sender {
      reminders.reminding_for(db, :outcome, id, referral, now)
    } else {
      none
    },
  }
}

fn summarize(db: State, viewer: Viewer, id: Str, now: Moment) -> Summary {
  referral = access.referral(db, viewer, id)
  side = access.side_of(viewer, referral)
  partner_id = if side is :sender { referral.receiver_id } else { referral.sender_id }
  Summary {
    id,
    side,
    partner: access.name_of(db, viewer, partner_id),
    has_partner_left: not db.is_member(partner_id),
    trade: referral.trade,
    status: referral.status,
    times_reopened: referral.times_reopened,
    sent_at: referral.sent_at,
    due: referral.due_date().map(date => Due {
      date,
      is_late: referral.is_late(now),
      times_put_off: referral.times_put_off,
    }),
    customer: access.customer(db, viewer, id),
  }
}
