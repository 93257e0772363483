// The tests behind `State.rules`. Each compares the State before and after a change that `actor`
// made. They share no helpers with the mutations, so one mistake can't get into both.
import ./state { Referral, State }

// This is all that someone other than the chair may do to the list of people.
pub fn only_applies_or_renames(before: State, after: State, actor: Str) -> Bool {
  after.people.all_changes(before.people, (id, old_person, new_person) => {
    id == actor and new_person?.standing == (old_person?.standing else :applied)
  })
}

pub fn only_describes_own_business(before: State, after: State, actor: Str) -> Bool {
  after.businesses.all_changes(before.businesses, (id, _, _) => id == actor)
}

pub fn only_sends_as_self(before: State, after: State, actor: Str) -> Bool {
  after.referrals.all_changes(before.referrals, (_, old_referral, new_referral) => {
    (none, some(sent)) = (old_referral, new_referral) else return true
    sent.sender_id == actor
      and sent.receiver_id != actor
      and sent.status is :unanswered
      and before.people.get(sent.sender_id)?.standing == :admitted
      and before.people.get(sent.receiver_id)?.standing == :admitted
  })
}

pub fn keeps_referrals(before: State, after: State) -> Bool {
  after.referrals.all_changes(before.referrals, (_, old_referral, new_referral) => {
    was = old_referral else return true
    new_referral is some(now) and now == Referral { ..was, status: now.status }
  })
}

// A row with another owner would be shown to that referral's pair, so this tests the owner too.
pub fn only_sender_writes_customer(before: State, after: State, actor: Str) -> Bool {
  after.customers.all_changes(before.customers, (id, _, new_row) => {
    new_row?.owner == id and after.referrals.get(id)?.sender_id == actor
  })
}

pub fn only_right_side_moves(before: State, after: State, actor: Str) -> Bool {
  after.referrals.all_changes(before.referrals, (_, old_referral, new_referral) => {
    (some(was), some(now)) = (old_referral, new_referral) else return true
    if now.status == was.status { return true }
    if now.status is :withdrawn { actor == was.sender_id } else { actor == was.receiver_id }
  })
}

pub fn moves_in_order(before: State, after: State) -> Bool {
  after.referrals.all_changes(before.referrals, (_, old_referral, new_referral) => {
    (some(was), some(now)) = (old_referral, new_referral) else return true
    now.status == was.status or match was.status {
      :unanswered => now.status is :accepted | :declined | :withdrawn
      :accepted => now.status is :won | :lost | :withdrawn
      :lost => now.status is :won
      :won | :declined | :withdrawn => false
    }
  })
}

pub fn only_pair_adds_history(before: State, after: State, actor: Str) -> Bool {
  after.history.all_changes(before.history, (key, old_row, new_row) => {
    referral = after.referrals.get(key.0) else return false
    old_row is none
      and new_row?.owner == key.0
      and (actor == referral.sender_id or actor == referral.receiver_id)
  })
}

pub fn wins_add_up(before: State, after: State) -> Bool {
  after.referrals.totals_match(
    before.referrals,
    key: referral => (referral.sender_id, referral.receiver_id),
    amount: referral => if referral.status is :won { 1 } else { 0 },
    totals: after.wins,
    totals_before: before.wins,
    total: count => count,
  )
}

pub fn sends_no_reminder(before: State, after: State) -> Bool {
  after.reminders.all_changes(before.reminders, (_, _, _) => false)
}
