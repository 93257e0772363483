// The tests behind `State.rules`. Each compares the State before and after a change that `actor`
// made. They share no helpers with the mutations, so one mistake can't get into both.
//
// A row is `was` before the change and `changed` after it, and `now` is always the time.
import time
import server/members
import server/private_rows
import ./customer { NewEmail }
import ./names { NewName }
import ./state { Referral, State }

// ## The circle

fn is_admitted(db: State, id: Str) -> Bool { db.people.get(id)?.standing == :admitted }

// This is all that someone other than the chair may do to the list of people.
pub fn only_applies_or_renames(before: State, after: State, actor: Str) -> Bool {
  after.people.all_changes(before.people, (id, old_person, new_person) => {
    id == actor and new_person?.standing == (old_person?.standing else :applied)
  })
}

// Only a chair could, and the circle might then have none.
pub fn keeps_actor_in_circle(before: State, after: State, actor: Str) -> Bool {
  is_admitted(after, actor) or not is_admitted(before, actor)
}

// Members pick a receiver by name, and the chair admits an applicant by it.
pub fn only_right_person_renames(before: State, after: State, actor: Str, is_chair: Bool) -> Bool {
  after.people.all_changes(before.people, (id, old_person, new_person) => {
    (some(was), some(changed)) = (old_person, new_person) else return true
    changed.name == was.name or match was.standing {
      :admitted | :removed => is_chair
      :applied | :turned_down => id == actor
    }
  })
}

// They could then rename themselves, in all of their referrals and balances.
pub fn makes_no_member_an_applicant(before: State, after: State) -> Bool {
  after.people.all_changes(before.people, (_, old_person, new_person) => {
    (some(was), some(changed)) = (old_person, new_person) else return true
    was.standing is :applied | :turned_down or changed.standing is :admitted | :removed
  })
}

pub fn gives_only_plain_names(before: State, after: State) -> Bool {
  after.people.all_new_values(before.people, it => it.name, name => NewName.of(name) is not none)
}

pub fn keeps_people_with_accounts(before: State, after: State, accounts: members.Members) -> Bool {
  after.people.all_changes(before.people, (id, _, new_person) => {
    new_person is not none or accounts.get(id) is none
  })
}

pub fn only_describes_own_business(before: State, after: State, actor: Str) -> Bool {
  after.businesses.all_changes(before.businesses, (id, _, _) => id == actor)
}

// ## Referrals and their customers

pub fn only_sends_as_self(before: State, after: State, actor: Str) -> Bool {
  after.referrals.all_changes(before.referrals, (_, old_referral, new_referral) => {
    (none, some(sent)) = (old_referral, new_referral) else return true
    sent.sender_id == actor
      and sent.receiver_id != actor
      and sent.status is :unanswered
      and is_admitted(before, sent.sender_id)
      and is_admitted(before, sent.receiver_id)
  })
}

// Someone who has been removed is still named by their referrals, so being a party isn't enough.
pub fn only_members_touch_referrals(before: State, after: State, actor: Str) -> Bool {
  is_admitted(before, actor)
    or (after.referrals.all_changes(
      before.referrals,
      (_, was, changed) => is_only_marked(was, changed),
    )
      and after.customers.all_changes(before.customers, (_, _, _) => false)
      and after.history.all_changes(before.history, (_, _, _) => false))
}

// The book's note to itself that a date has gone by isn't a change that anyone sees.
fn is_only_marked(old_referral: Referral?, new_referral: Referral?) -> Bool {
  (some(was), some(changed)) = (old_referral, new_referral) else return false
  changed == Referral { ..was, last_missed: changed.last_missed }
}

pub fn keeps_referrals(before: State, after: State) -> Bool {
  after.referrals.all_changes(before.referrals, (_, old_referral, new_referral) => {
    was = old_referral else return true
    new_referral is some(changed)
      and changed == Referral {
        ..was,
        status: changed.status,
        deadline: changed.deadline,
        times_put_off: changed.times_put_off,
        last_missed: changed.last_missed,
        times_reopened: changed.times_reopened,
      }
  })
}

// A row with another owner would be shown to that referral's pair, so this tests the owner too.
pub fn only_sender_writes_customer(before: State, after: State, actor: Str) -> Bool {
  after.customers.all_changes(before.customers, (id, _, new_row) => {
    new_row?.owner == id and after.referrals.get(id)?.sender_id == actor
  })
}

pub fn keeps_closed_customers(before: State, after: State) -> Bool {
  after.customers.all_changes(before.customers, (id, _, _) => {
    was = before.referrals.get(id) else return true
    was.status is :unanswered | :accepted
  })
}

// This looks inside private rows, so main.stet lets only `State.rules` call it.
pub fn saves_only_usable_addresses(before: State, after: State) -> Bool {
  after.customers.all_changes(before.customers, (id, _, new_row) => {
    row = new_row else return true
    row.read(private_rows.read_as(id)) is some(details) and NewEmail.of(details.email) is not none
  })
}

// ## Moves

pub fn only_right_side_moves(before: State, after: State, actor: Str) -> Bool {
  after.referrals.all_changes(before.referrals, (_, old_referral, new_referral) => {
    (some(was), some(changed)) = (old_referral, new_referral) else return true
    if changed.status == was.status { return true }
    if changed.status is :withdrawn { actor == was.sender_id } else { actor == was.receiver_id }
  })
}

pub fn moves_in_order(before: State, after: State) -> Bool {
  after.referrals.all_changes(before.referrals, (_, old_referral, new_referral) => {
    (some(was), some(changed)) = (old_referral, new_referral) else return true
    changed.status == was.status or match was.status {
      :unanswered => changed.status is :accepted | :declined | :withdrawn
      :accepted if changed.status is :withdrawn => not is_admitted(before, was.receiver_id)
      :accepted => changed.status is :won | :lost
      :lost => changed.status is :won | :accepted
      :won | :declined | :withdrawn => false
    }
  })
}

// The count is what tells a screen from before a reopening from one that's up to date.
pub fn counts_reopenings(before: State, after: State) -> Bool {
  after.referrals.all_changes(before.referrals, (_, old_referral, new_referral) => {
    changed = new_referral else return true
    was = old_referral else return changed.times_reopened == 0
    added = if was.status is :lost and changed.status is :accepted { 1 } else { 0 }
    changed.times_reopened == was.times_reopened + added
  })
}

// An older book may have a referral that has had more.
pub fn limits_reopenings(before: State, after: State) -> Bool {
  after.referrals.all_changes(before.referrals, (_, old_referral, new_referral) => {
    (some(was), some(changed)) = (old_referral, new_referral) else return true
    was.status is not :lost or changed.status is not :accepted or was.times_reopened < 3
  })
}

// ## Due dates

pub fn gives_thirty_days(before: State, after: State, now: Moment) -> Bool {
  after.referrals.all_changes(before.referrals, (_, old_referral, new_referral) => {
    if old_referral?.status is some(:accepted | :lost) { return true }
    if new_referral?.status != :accepted { return true }
    new_referral?.deadline is some(due) and time.days_between(time.date(now), due) == 30
  })
}

// Otherwise losing and reopening would get round the limits on putting a date off.
pub fn keeps_dates_of_lost(before: State, after: State) -> Bool {
  after.referrals.all_changes(before.referrals, (_, old_referral, new_referral) => {
    old_referral?.status != :lost or new_referral?.deadline == old_referral?.deadline
  })
}

// The day by which it has to have an outcome, if it's accepted.
fn due_day(referral: Referral) -> Int {
  if referral.deadline is some(date) { return date.day_number() }
  time.date(referral.sent_at).day_number() + 30
}

// The count goes up with each new date, and in no other way.
pub fn only_receiver_puts_off(before: State, after: State, actor: Str) -> Bool {
  after.referrals.all_changes(before.referrals, (_, old_referral, new_referral) => {
    changed = new_referral else return true
    was = old_referral else return changed.times_put_off == 0
    if was.status is not :accepted or changed.deadline == was.deadline {
      return changed.times_put_off == was.times_put_off
    }

    actor == was.receiver_id
      and changed.status is :accepted
      and was.times_put_off < 3
      and changed.times_put_off == was.times_put_off + 1
  })
}

pub fn puts_off_within_range(before: State, after: State, now: Moment) -> Bool {
  after.referrals.all_changes(before.referrals, (_, old_referral, new_referral) => {
    (some(was), some(changed)) = (old_referral, new_referral) else return true
    if was.status is not :accepted or changed.deadline == was.deadline { return true }
    today = time.date(now).day_number()
    due_day(was) < due_day(changed) and today <= due_day(changed) <= today + 90
  })
}

// An early mark would stop the book's mail, and one that was cleared would repeat it. A change that
// the book makes by itself has no actor.
pub fn marks_only_missed_dates(before: State, after: State, actor: Str, now: Moment) -> Bool {
  after.referrals.all_changes(before.referrals, (_, old_referral, new_referral) => {
    if new_referral?.last_missed == old_referral?.last_missed { return true }
    actor.is_empty()
      and old_referral is some(was)
      and is_late(was, now)
      and new_referral?.last_missed?.day_number() == due_day(was)
  })
}

fn is_late(referral: Referral, now: Moment) -> Bool {
  referral.status is :accepted and due_day(referral) < time.date(now).day_number()
}

// ## Histories

pub fn only_pair_adds_history(before: State, after: State, actor: Str) -> Bool {
  after.history.all_changes(before.history, (key, old_row, new_row) => {
    referral = after.referrals.get(key.0) else return false
    old_row is none
      and new_row?.owner == key.0
      and (actor == referral.sender_id or actor == referral.receiver_id)
  })
}

// This looks inside private rows, so main.stet lets only `State.rules` call it.
pub fn entries_are_true(before: State, after: State, actor: Str, now: Moment) -> Bool {
  after.history.all_changes(before.history, (key, _, new_row) => {
    row = new_row else return true
    entry = row.read(private_rows.read_as(key.0)) else return false
    entry.author_id == actor and entry.at == now and match entry.event {
      :moved(to) => after.referrals.get(key.0)?.status == to
        and before.referrals.get(key.0)?.status != to
        and not was_reopened(before, after, key.0)
      :reopened => was_reopened(before, after, key.0)
      :corrected => after.referrals.get(key.0)?.sender_id == actor
      :noted(_) => true
      :put_off(date) =>
        after.referrals.get(key.0)?.deadline == date and was_put_off(before, after, key.0)
    }
  })
}

fn was_reopened(before: State, after: State, id: Str) -> Bool {
  before.referrals.get(id)?.status == :lost and after.referrals.get(id)?.status == :accepted
}

fn was_put_off(before: State, after: State, id: Str) -> Bool {
  (some(was), some(changed)) = (before.referrals.get(id), after.referrals.get(id)) else return false
  changed.times_put_off > was.times_put_off
}

pub fn records_changes(before: State, after: State) -> Bool {
  after.referrals.all_changes(before.referrals, (id, was, changed) => {
    is_only_marked(was, changed) or has_new_entry(before, after, id)
  })
    and after.customers.all_changes(
      before.customers,
      (id, _, _) => has_new_entry(before, after, id),
    )
}

fn has_new_entry(before: State, after: State, id: Str) -> Bool {
  after.history.count_under(id) > before.history.count_under(id)
}

// ## Limits

// A false date would get round the limit.
pub fn sends_few_a_day(before: State, after: State, now: Moment) -> Bool {
  after.referrals.all_changes(before.referrals, (_, old_referral, new_referral) => {
    (none, some(sent)) = (old_referral, new_referral) else return true
    today = (sent.sender_id, sent.receiver_id, time.date(now))
    sent.sent_at == now and after.referrals.count_by(it => it.pair_and_day, today) <= 50
  })
}

// This limits each change, and `raises_no_ceiling` limits them all together. Only this one stops a
// change from adding entries in bulk: with a new referral, which has no ceiling yet, to a history
// that's far from full, or with a move such as a decline, which gives up the room for later moves.
pub fn keeps_histories_short(before: State, after: State) -> Bool {
  after.history.all_changes(before.history, (key, _, _) => {
    (earlier, size) = (before.history.count_under(key.0), after.history.count_under(key.0))
    has_moved = after.referrals.get(key.0)?.status != before.referrals.get(key.0)?.status
    if has_moved { return size <= earlier + 2 }
    size <= earlier + 1 and (earlier < 200 or was_put_off(before, after, key.0))
  })
}

// The rule above would let moves add to a full history for ever. Under this one, whatever takes a
// history past 200 entries has to use up something that its referral has only so much of. So no
// series of changes, by any call, makes a history longer than its ceiling.
pub fn raises_no_ceiling(before: State, after: State) -> Bool {
  after.history.all_changes(before.history, (key, _, _) => keeps_ceiling(before, after, key.0))
    and after.referrals.all_changes(
      before.referrals,
      (id, _, _) => keeps_ceiling(before, after, id),
    )
}

fn keeps_ceiling(before: State, after: State, id: Str) -> Bool {
  (some(was), some(changed)) = (before.referrals.get(id), after.referrals.get(id)) else return true
  ceiling(changed, after.history.count_under(id)) <= ceiling(was, before.history.count_under(id))
}

// The most entries that a history of this size can come to have. Notes and corrections fill it to
// 200. Each move that's left can then add two, itself and its note, and each new date adds one.
// For a new referral that's 200 + 2 * 9 + 3, which is 221.
fn ceiling(referral: Referral, size: Size) -> Int {
  // A referral has three of each, though an older book may have had more reopenings.
  reopenings_left = max(3 - referral.times_reopened, 0)
  new_dates_left = max(3 - referral.times_put_off, 0)

  // The longest way is to be accepted, lost and won. A reopening adds itself and another loss.
  moves_left = match referral.status {
    :unanswered => 3 + 2 * reopenings_left
    :accepted => 2 + 2 * reopenings_left
    :lost => 1 + 2 * reopenings_left
    :won | :declined | :withdrawn => 0
  }

  max(size, 200) + 2 * moves_left + new_dates_left
}

// ## Reminders

pub fn sends_no_answer_reminder(before: State, after: State) -> Bool {
  after.reminders.all_changes(before.reminders, (_, _, _) => false)
}

pub fn limits_who_reminds_of_outcome(
  before: State,
  after: State,
  actor: Str,
  is_chair: Bool,
  now: Moment,
) -> Bool {
  after.late_reminders.all_changes(before.late_reminders, (id, _, _) => {
    referral = before.referrals.get(id) else return false
    is_admitted(before, actor)
      and (is_chair or actor == referral.sender_id)
      and is_admitted(before, referral.receiver_id)
      and is_late(referral, now)
  })
}

// A false time, or a row that was deleted, would get round the limit.
pub fn reminds_of_outcome_once_a_week(before: State, after: State, now: Moment) -> Bool {
  after.late_reminders.all_changes(before.late_reminders, (_, old_time, new_time) => {
    if old_time is some(last) and now - last < 168h { return false }
    new_time == now
  })
}

// ## Invariants
// These are true of the rows themselves, whoever saved them. Those that `State.is_valid` rests on
// are `inline`, so that its proof can see what they've tested.

pub fn wins_add_up(before: State, after: State) -> Bool {
  after.referrals.totals_match(
    before.referrals,
    key: referral => (referral.sender_id, referral.receiver_id),
    amount: referral => if referral.status is :won { 1 } else { 0 },
    totals: after.wins,
    totals_before: before.wins,
    total: count => count,
  )
}

pub inline fn referrals_have_customers(before: State, after: State) -> Bool {
  after.referrals.all_changes(before.referrals, (id, old_referral, _) => {
    old_referral is not none or after.customers.get(id)?.owner == id
  })
    and after.customers.all_changes(before.customers, (id, _, new_row) => {
      new_row?.owner == id and after.referrals.has(id)
    })
}

pub inline fn names_only_known_people(before: State, after: State) -> Bool {
  State { people, referrals, wins, .. } = after
  referrals.all_new_values(before.referrals, it => it.sender_id, id => people.has(id))
    and referrals.all_new_values(before.referrals, it => it.receiver_id, id => people.has(id))
    and wins.all_changes(before.wins, (pair, _, _) => people.has(pair.0) and people.has(pair.1))
}

pub inline fn keeps_named_people(before: State, after: State) -> Bool {
  after.people.all_changes(before.people, (id, _, new_person) => {
    if new_person is not none { return true }
    after.referrals.count_by(it => it.party, id) == 0
      and after.wins.all().keys().all(pair => pair.0 != id and pair.1 != id)
  })
}

// This looks inside private rows, so main.stet lets only `State.invariants` call it.
pub inline fn entries_belong_to_pair(before: State, after: State) -> Bool {
  after.history.all_changes(before.history, (key, _, new_row) => {
    row = new_row else return true
    row.read(private_rows.read_as(key.0)) is some(entry)
      and after.referrals.get(key.0) is some(referral)
      and (entry.author_id == referral.sender_id or entry.author_id == referral.receiver_id)
  })
}
