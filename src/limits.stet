// Nothing is deleted, so these keep one member from making another's book too large to show. Each
// is far beyond what anyone would type.
import calls
import time
import ./history_rows
import ./state { Referral, State }

const max_daily_referrals = 50
const max_history_entries = 200

pub fn check_may_send(db: State, new: Referral) {
  today = (new.sender_id, new.receiver_id, time.date(new.sent_at))
  if db.referrals.count_by(it => it.pair_and_day, today) >= max_daily_referrals {
    fail calls.invalid(
      "You've sent them {max_daily_referrals} referrals in a day. Try again in 24 hours."
    )
  }
}

// A move or a new due date doesn't ask, so nobody can block one by filling the history.
pub fn check_history_has_room(db: State, referral_id: Str) {
  claim succeeds == (db.history.count_under(referral_id) < max_history_entries)

  // `count_under` would be quicker, but privacy.stet couldn't then prove that this refusal doesn't
  // depend on other referrals' histories. A proof only knows which rows are counted from a walk.
  if history_rows.of(db, referral_id).size >= max_history_entries {
    fail calls.invalid("This referral's history is full, so it takes no more notes or corrections.")
  }
}
