// Chasing the accepted referrals whose outcome is late.
import server/backend { Tx }
import server/jobs
import ./notices
import ./state { database, Referral, State }

// This runs until the server stops. At a start, it catches up with the dates that have gone by.
pub fn watch_due_dates() {
  jobs.when_due(database, db => db.referrals.times(it => it.goes_late), mark_missed)
}

// The date is marked even if the receiver has been removed, so admitting them again sends nothing.
fn mark_missed(edit db: State, edit tx: Tx, id: Str) {
  referral = db.referrals.get(id) else panic("a referral is never deleted")
  due = referral.due_date() else panic("only an accepted referral goes late")

  // The clock may just have been set back. A step that changes nothing is tried again.
  if not referral.is_late(tx.now) { return }
  db.referrals.put(id, Referral { ..referral, last_missed: due })
  if db.is_member(referral.receiver_id) { notices.add(edit tx, :late(id, due)) }
}
