// What the server saves. Rows are held in memory, and each change is synced to a log on disk before
// the reply is sent.
part state_rules, state_vocabulary

import time
import server/members
import server/private_rows { Private }
import server/saved_state
import server/store
import ./business { Business, Trade }
import ./customer { Customer }
import ./lifecycle { Status }
import ./roles { Role }
import ./rules

// A form shows the message that follows each `where`.
pub type UserName = Text
  where not it.is_blank() and it.char_count() <= 100, "Enter a name of up to 100 characters."

pub type Standing = applied | admitted | turned_down | removed

pub fn Standing.was_ever_admitted(self) -> Bool { self is :admitted | :removed }

// Others are shown a person's name, and never the address that they sign in with.
pub data Person { name: UserName, standing: Standing }

// This says nothing about the customer, who is in a table of their own.
pub data Referral {
  sender_id: Text,
  receiver_id: Text,
  trade: Trade,
  sent_at: Moment,
  status: Status,

  // Read this with `due_date`. Acceptance sets it, but didn't in older books.
  deadline: time.Date? = none,
  times_put_off: Size = 0,

  // The latest due date that the book has seen go by, whether or not it could mail the receiver.
  last_missed: time.Date? = none,

  times_reopened: Size = 0,
}

const days_for_outcome = 30

pub fn first_due_date(since: Moment) -> time.Date {
  claim result.day_number() == time.date(since).day_number() + 30

  time.date(since).plus_days(days_for_outcome) else panic("the clock is before the year 9999")
}

// The last day for recording its outcome, in UTC.
pub fn Referral.due_date(self) -> time.Date? {
  claim (result is not none) == (@status is :accepted)
  claim if result is some(due) { due.day_number() == @due_day() }

  if @status is not :accepted { return none }
  @deadline else first_due_date(@sent_at)
}

pub fn Referral.is_late(self, now: Moment) -> Bool {
  claim result == @has_run_out(now)

  @due_date() is some(due) and due < time.date(now)
}

pub data ReferralIndexes {
  party: store.Index<Text>,
  unanswered_since: store.Index<Moment>,
  pair_and_day: store.Index<(Text, Text, time.Date)>,
  due_and_sent: store.Index<(Int, Moment)>,  // The Int is the due date's day number.
  goes_late: store.Due,
}

pub ReferralIndexes is store.Indexes<Text, Referral> {
  fn add_keys(edit self, _id: Text, referral: Referral) {
    @party.add(referral.sender_id)
    @party.add(referral.receiver_id)
    @pair_and_day.add((referral.sender_id, referral.receiver_id, time.date(referral.sent_at)))
    if referral.status is :unanswered { @unanswered_since.add(referral.sent_at) }
    if referral.due_date() is some(due) {
      @due_and_sent.add((due.day_number(), referral.sent_at))
      if referral.last_missed != due { @goes_late.add(due.start_of_day() + 24h) }
    }
  }
}

pub type Note = Text
  where not it.is_blank() and it.char_count() <= 2_000, "Write a note of up to 2,000 characters."

// A referral's first event is its move to `unanswered`. A move from lost to accepted is `reopened`.
pub type Event = moved(Status) | corrected | noted(Note) | put_off(time.Date) | reopened

pub data Entry { author_id: Text, at: Moment, event: Event }

pub type State {
  pub people: store.Table<Text, Person> = store.Table(),        // by account id
  pub businesses: store.Table<Text, Business> = store.Table(),  // by their owner's id
  pub referrals: store.Table<Text, Referral, store.InMemory, ReferralIndexes> = store.Table(),

  // When each referral last had each kind of reminder, by its id. These names are saved.
  pub reminders: store.Table<Text, Moment> = store.Table(),       // to answer
  pub late_reminders: store.Table<Text, Moment> = store.Table(),  // about its outcome

  // How many of a sender's referrals to a receiver have been won, by their ids in that order.
  pub wins: store.Table<(Text, Text), Size> = store.Table(),

  // A private row's owner is its referral's id, and only `access.unlock` can look inside one.
  pub customers: store.Table<Text, Private<Customer>> = store.Table(),     // by referral id
  pub history: store.Table<(Text, Text), Private<Entry>> = store.Table(),  // by that and its own
}

pub State is store.Tables

pub const database = saved_state.Database<State>.new()

// Users sign in with an email address that they've shown is theirs. Their session is in a cookie.
pub const store_options: saved_state.Options = saved_state.Options {
  members: members.Options {
    token_transport: :cookie,
    names: :confirmed_emails,
    top_role: Role.chair.rank(),  // This lets a new chair stand the old one down.
  },
}

pub fn State.is_member(self, id: Str) -> Bool { @people.get(id)?.standing == :admitted }

// Adds to a referral's history, in the name of whoever is making the change.
pub fn State.record(edit self, edit tx: saved_state.Tx, referral_id: Str, event: Event) {
  claim @has_event(referral_id, event)

  entry = Entry { author_id: tx.user_id, at: tx.now, event }
  spec given = entry
  row = Private(referral_id, entry)

  // The proofs of the rules on histories need this, since an event can hold a date.
  prove identical(row.read(private_rows.read_as(referral_id)), some(given))
  @history.insert((referral_id, tx.new_id()), row)
}
