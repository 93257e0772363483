// The two kinds of reminder that someone can have mailed to a referral's receiver.
//
//                             To answer            About the outcome
//     While the referral is   unanswered           late
//     It's asked for by       a chair              the sender or a chair
//     At most once in         24 hours             168 hours
//     The call is             unanswered.remind    late.remind
//     Its time is saved in    State.reminders      State.late_reminders
//
// The book's own mail about a missed date isn't a reminder, and is in late.stet.
import calls
import server/backend { Staff, Tx, User }
import ./access
import ./notices
import ./roles { Role }
import ./state { Referral, State }

// ## What they share

pub table Kind | time_between: Duration | too_soon_refusal: Str                             | receiver_left_refusal: Str {
  answer       | 24h                    | "They've already been reminded in the last day."  | "They've left the circle, so its sender should withdraw it."
  outcome      | 168h                   | "They've already been reminded in the last week." | "They've left the circle, so they can't be reminded."
}

// Whether a reminder can be sent, and if not, why.
pub type Reminding = possible | too_soon | receiver_left

pub fn reminding_for(db: State, kind: Kind, id: Str, referral: Referral, now: Moment) -> Reminding {
  if not db.is_member(referral.receiver_id) { return :receiver_left }
  last_sent = match kind {
    :answer => db.reminders.get(id)
    :outcome => db.late_reminders.get(id)
  }

  if last_sent is some(last) and now - last < kind.time_between { :too_soon } else { :possible }
}

fn check_possible(db: State, kind: Kind, id: Str, referral: Referral, now: Moment) {
  match reminding_for(db, kind, id, referral, now) {
    :receiver_left => fail calls.invalid(kind.receiver_left_refusal)
    :too_soon => fail calls.invalid(kind.too_soon_refusal)
    :possible => {}
  }
}

// ## A reminder to answer

pub data AnswerReminder { id: Text }

pub AnswerReminder is backend.Change {
  fn save(self, staff: Staff, edit db: State, edit tx: Tx) {
    waiting = access.unanswered(db, staff)
    (_, referral) = waiting.first_where(((id, _)) => id == @id)
      else fail calls.invalid("That referral is no longer waiting for an answer.")
    check_possible(db, :answer, @id, referral, tx.now)

    db.reminders.put(@id, tx.now)
    notices.add(edit tx, :about(@id, :reminder))
  }
}

// ## A reminder about the outcome

pub data OutcomeReminder { id: Text }

pub OutcomeReminder is backend.Change {
  fn save(self, user: User, edit db: State, edit tx: Tx) {
    // The rules would all hold if this refused everything, or mailed without saving the time.
    claim succeeds == is_valid_outcome_reminder(old db, user, (old tx).role, @id, (old tx).now)
    claim if succeeds { db.late_reminders.row(@id) == (old tx).now }
    claim identical(db, State { ..old db, late_reminders: db.late_reminders })

    viewer = access.viewer(db, user)
    referral = access.referral_for_outcome_reminder(db, viewer, tx.role, @id)
    if not referral.is_late(tx.now) { fail calls.invalid("That referral isn't late.") }
    check_possible(db, :outcome, @id, referral, tx.now)

    due = referral.due_date() else panic("a late referral has a due date")
    db.late_reminders.put(@id, tx.now)
    notices.add(edit tx, :late(@id, due, asker_id: viewer.id))
  }
}

spec fn is_valid_outcome_reminder(db: State, user: User, rank: Int, id: Text, now: Moment) -> Bool {
  db.people.row(user.id)?.standing == :admitted
    and db.referrals.row(id) is some(referral)
    and (referral.sender_id == user.id or rank >= Role.chair.rank())
    and db.people.row(referral.receiver_id)?.standing == :admitted
    and referral.has_run_out(now)
    and (if db.late_reminders.row(id) is some(last) { now - last >= 168h } else { true })
}
